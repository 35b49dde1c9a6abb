// Divides the power wiring into stretches, each of which is connected and touches no other.
part proofs/stretches

import graph { UnionFind }
import ./sketch { Piece }
import ./wiring { Links }

// A stretch that has a feed. Its pieces are in reading order.
pub data Stretch { first_feed: Size, pieces: List<Size> }

// The length of a way. `any steps: Int` would stop at 64 bits, and a proof that joins two ways
// couldn't show that their lengths' sum fits. An Int in a spec type has no such limit.
pub spec data Steps { count: Int }

pub spec fn are_connected(power: [List<Size>], one: Int, other: Int) -> Bool {
  any steps: Steps { wiring.is_wired(power, one, other, steps.count) }
}

pub spec fn is_feed(pieces: [Piece], piece: Int) -> Bool {
  0 <= piece < pieces.size and pieces[piece].part is :feed(_)
}

// The piece is a feed, and no other on its stretch is earlier in the drawing.
pub spec fn is_first_feed(pieces: [Piece], power: [List<Size>], feed: Int) -> Bool {
  is_feed(pieces, feed) and every earlier in 0..feed {
    not (is_feed(pieces, earlier) and are_connected(power, feed, earlier))
  }
}

// It names its first feed, and has just the pieces that are connected to that.
pub spec fn is_stretch(pieces: [Piece], power: [List<Size>], stretch: Stretch) -> Bool {
  is_first_feed(pieces, power, stretch.first_feed)
    and stretch.pieces
      == range_list(0, pieces.size).filter(piece => are_connected(power, stretch.first_feed, piece))
}

// Every feed is on one of these stretches, which are in the reading order of their first feeds.
pub spec fn are_stretches(pieces: [Piece], power: [List<Size>], listed: [Stretch]) -> Bool {
  (every stretch in listed { is_stretch(pieces, power, stretch) })
    and (every later in 0..listed.size {
      every earlier in 0..later { listed[earlier].first_feed < listed[later].first_feed }
    })
    and every feed in 0..pieces.size {
      if is_feed(pieces, feed) {
        any stretch in listed { are_connected(power, stretch.first_feed, feed) }
      }
    }
}

// Lists the stretches that have a feed.
pub fn find(pieces: [Piece], power: Links) -> List<Stretch> {
  proved require wiring.are_links(pieces, :power, power)

  claim are_stretches(pieces, power, result)

  labels = label(pieces, power)
  var listed = List<Stretch>(), index_by_label: List<Size?> = List.filled(labels.size, none)

  // A stretch is listed when its first feed is met.
  for index, piece in pieces {
    invariant are_indexed(labels, listed, index_by_label)
    invariant every earlier in 0..index {
      if is_feed(pieces, earlier) {
        any stretch in listed { labels[stretch.first_feed] == labels[earlier] }
      }
    }

    invariant every stretch in listed {
      stretch.first_feed < index
        and is_first_feed(pieces, power, stretch.first_feed)
        and stretch.pieces.size == 0
    }

    if piece.part is not :feed(_) or index_by_label[labels[index]] is not none { continue }
    index_by_label[labels[index]] = listed.size
    listed.push(Stretch { first_feed: index, pieces: [] })
  }

  // Its pieces take a second pass, since they may stand before that feed.
  spec unfilled = listed
  for piece, each in labels {
    invariant listed.size == unfilled.size
    invariant every index, stretch in listed {
      stretch.first_feed == unfilled[index].first_feed
        and stretch.pieces == range_list(0, piece)
          .filter(earlier => are_connected(power, stretch.first_feed, earlier))
    }

    if index_by_label[each] is some(index) { listed[index].pieces.push(piece) }
  }

  listed
}

// Two pieces have the same label just when the wiring connects them.
spec fn are_labels(power: [List<Size>], labels: [Size]) -> Bool {
  labels.size == power.size and every one in 0..power.size {
    every other in 0..power.size {
      (labels[one] == labels[other]) == are_connected(power, one, other)
    }
  }
}

// Labels each piece with the first piece of its stretch.
fn label(pieces: [Piece], power: Links) -> List<Size> {
  proved require wiring.are_links(pieces, :power, power)

  claim are_labels(power, result)

  proof wiring.links_are_mutual(pieces, power)
  var sets = UnionFind.new()
  for piece, neighbors in power {
    for done, neighbor in neighbors {
      invariant merge_only_connected(power, roots(sets, power.size))
      invariant are_merged(power[..piece], roots(sets, power.size))
      invariant every earlier in neighbors[..done] {
        is_merged(roots(sets, power.size), piece, earlier)
      }

      spec before = roots(sets, power.size)
      _ = sets.union(piece, neighbor)
      proof merged_are_connected(power, before, roots(sets, power.size), piece, neighbor)
    }
  }

  labels = sets.labels(pieces.size)
  proof merged_are_labels(power, labels)
  labels
}
