// Why grouping each supply's first feeds by their labels finds the supplies that are joined.
part of joined_supplies

// Of the feeds before `end`, these are the first with each label and supply.
spec fn are_first_feeds(pieces: [Piece], labels: [Size], feeds: [Feed], end: Int) -> Bool {
  labels.size == pieces.size
    and end <= pieces.size
    and are_as_drawn(pieces, feeds)
    and (every feed in feeds {
      feed.piece < end
        and every earlier in 0..feed.piece { not are_alike(pieces, labels, earlier, feed.piece) }
    })
    and every piece in 0..end {
      if supply_at(pieces, piece) is not none {
        any feed in feeds {
          feed.piece <= piece and are_alike(pieces, labels, feed.piece, piece)
        }
      }
    }
}

spec fn are_alike(pieces: [Piece], labels: [Size], one: Int, other: Int) -> Bool {
  share_label(labels, one, other) and supply_at(pieces, one) == supply_at(pieces, other)
}

spec fn share_label(labels: [Size], one: Int, other: Int) -> Bool {
  0 <= one < labels.size and 0 <= other < labels.size and labels[one] == labels[other]
}

// Every feed is in a group, which has just the feeds with its label.
spec fn are_grouped(labels: [Size], feeds: [Feed], groups: [Group]) -> Bool {
  (every group in groups { has_one_label(labels, feeds, group) }) and every feed in feeds {
    any group in groups { share_label(labels, group[0].piece, feed.piece) }
  }
}

spec fn has_one_label(labels: [Size], feeds: [Feed], group: [Feed]) -> Bool {
  group.size > 0
    and are_rising(group)
    and (every feed in group {
      feeds.has(feed) and share_label(labels, group[0].piece, feed.piece)
    })
    and every feed in feeds {
      if share_label(labels, group[0].piece, feed.piece) { group.has(feed) }
    }
}

proof fn stretches_are_groups(
  pieces: [Piece],
  power: [List<Size>],
  labels: [Size],
  feeds: [Feed],
  groups: [Group],
) {
  require stretches.are_labels(power, labels), are_first_feeds(pieces, labels, feeds, pieces.size)
  require are_grouped(labels, feeds, groups)

  claim every group in groups { is_group(pieces, power, group) }

  claim every one in 0..pieces.size {
    every other in 0..pieces.size {
      if clash(pieces, power, one, other) {
        any group in groups {
          group.size >= 2 and are_connected(power, group[0].piece, one)
        }
      }
    }
  } by {
    // Each of the two supplies has a first feed on this stretch, and its group has both.
    if feeds.first_where(feed => are_alike(pieces, labels, feed.piece, one)) is some(first)
        and feeds.first_where(feed => are_alike(pieces, labels, feed.piece, other)) is some(second)
        and groups.first_where(each => share_label(labels, each[0].piece, first.piece))
          is some(found) {
      prove found.has(first) and found.has(second) and first != second
      prove found.size >= 2 and are_connected(power, found[0].piece, one)
    }
  }
}
