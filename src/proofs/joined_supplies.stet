// Why a stretch's group has two or more feeds if the stretch joins supplies.
part of joined_supplies

spec fn are_in_reading_order(members: [Size]) -> Bool {
  every later in 0..members.size {
    every earlier in 0..later { members[earlier] < members[later] }
  }
}

// Of the feeds among `members`, these are each supply's first.
spec fn are_first_of_supplies(pieces: [Piece], members: [Size], feeds: [Feed]) -> Bool {
  are_as_drawn(pieces, feeds)
    and (every feed in feeds {
      members.has(feed.piece) and every piece in members {
        if supply_at(pieces, piece) == feed.supply { feed.piece <= piece }
      }
    })
    and every piece in members {
      if supply_at(pieces, piece) is some(name) {
        any feed in feeds { feed.supply == name }
      }
    }
}

// The feed's stretch joins supplies.
spec fn has_clash(pieces: [Piece], power: [List<Size>], feed: Int) -> Bool {
  any one in 0..pieces.size {
    any other in 0..pieces.size {
      are_connected(power, feed, one) and clash(pieces, power, one, other)
    }
  }
}

proof fn stretch_is_group(pieces: [Piece], power: [List<Size>], stretch: Stretch, group: [Feed]) {
  require power.size == pieces.size, stretches.is_stretch(pieces, power, stretch)
  require wiring.are_mutual(power), are_first_of_supplies(pieces, stretch.pieces, group)

  claim is_group(pieces, power, group) and group[0].piece == stretch.first_feed
  claim if has_clash(pieces, power, stretch.first_feed) { group.size >= 2 }

  stretches.connect(power, stretch.first_feed, stretch.first_feed, stretches.Steps { count: 0 })
  prove every piece: Size {
    stretch.pieces.has(piece)
      == (piece < pieces.size and are_connected(power, stretch.first_feed, piece))
  }

  // Any piece of the stretch is connected to just what its first feed is.
  prove every one in 0..pieces.size {
    every other in 0..pieces.size {
      if are_connected(power, stretch.first_feed, other) {
        are_connected(power, one, other) == are_connected(power, stretch.first_feed, one)
      }
    }
  } by {
    if are_connected(power, one, other) {
      stretches.connect_back(power, one, other)
      stretches.connect_through(power, stretch.first_feed, other, one)
    }
  }

  prove group.size > 0 and group[0].piece == stretch.first_feed
}
