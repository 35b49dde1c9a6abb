// Finds the supplies whose outputs are wired together.
part proofs/joined_supplies

import ./power_circuit { PowerCircuit }
import ./sketch { Piece }
import ./source { Place }
import ./stretches { Stretch, are_connected }
import ./wiring

pub data Feed { piece: Size, place: Place, supply: Char }

// The first feed of each supply on one stretch of power wiring, in reading order.
pub type Group = List<Feed>

// There's one group for each stretch that has feeds of two or more supplies, and no others. They're
// in the reading order of their first feeds.
pub spec fn are_groups(pieces: [Piece], power: [List<Size>], groups: [Group]) -> Bool {
  (every group in groups { group.size >= 2 and is_group(pieces, power, group) })
    and are_in_order(groups)
    and every one in 0..pieces.size {
      every other in 0..pieces.size {
        if clash(pieces, power, one, other) {
          any group in groups { are_connected(power, group[0].piece, one) }
        }
      }
    }
}

// These pieces are feeds of different supplies, and power wiring connects them.
pub spec fn clash(pieces: [Piece], power: [List<Size>], one: Int, other: Int) -> Bool {
  supply_at(pieces, one) is some(name)
    and supply_at(pieces, other) is some(other_name)
    and name != other_name
    and are_connected(power, one, other)
}

spec fn supply_at(pieces: [Piece], piece: Int) -> Char? {
  if 0 <= piece < pieces.size and pieces[piece].part is :feed(supply) { supply.name } else { none }
}

spec fn is_group(pieces: [Piece], power: [List<Size>], group: [Feed]) -> Bool {
  group.size > 0 and are_as_drawn(pieces, group) and every piece in 0..pieces.size {
    (any feed in group { feed.piece == piece })
      == (are_connected(power, group[0].piece, piece) and is_first_of_supply(pieces, power, piece))
  }
}

// Each feed has its own place and supply, and they're in reading order.
spec fn are_as_drawn(pieces: [Piece], feeds: [Feed]) -> Bool {
  are_rising(feeds) and every feed in feeds {
    supply_at(pieces, feed.piece) == feed.supply and pieces[feed.piece].place == feed.place
  }
}

spec fn are_rising(feeds: [Feed]) -> Bool {
  every later in 0..feeds.size {
    every earlier in 0..later { feeds[earlier].piece < feeds[later].piece }
  }
}

// The piece is a feed, and isn't connected to an earlier one of the same supply.
spec fn is_first_of_supply(pieces: [Piece], power: [List<Size>], piece: Int) -> Bool {
  supply_at(pieces, piece) is some(name) and every earlier in 0..piece {
    not (supply_at(pieces, earlier) == name and are_connected(power, earlier, piece))
  }
}

spec fn are_in_order(groups: [Group]) -> Bool {
  (every group in groups { group.size > 0 }) and every later in 0..groups.size {
    every earlier in 0..later { groups[earlier][0].piece < groups[later][0].piece }
  }
}

pub fn find(pieces: [Piece], circuit: PowerCircuit) -> List<Group> {
  proved require circuit.pieces == pieces

  claim are_groups(pieces, circuit.links, result)

  var groups = List<Group>()
  for done, stretch in circuit.stretches {
    // A group begins with its stretch's first feed, so the groups keep the stretches' order.
    invariant are_in_order(groups)
    invariant every group in groups {
      every later in done..circuit.stretches.size {
        group[0].piece < circuit.stretches[later].first_feed
      }
    }

    invariant every earlier in circuit.stretches[..done] {
      if has_clash(pieces, circuit.links, earlier.first_feed) {
        any group in groups { group[0].piece == earlier.first_feed }
      }
    }

    group = group_of(pieces, stretch)
    proof stretch_is_group(pieces, circuit.links, stretch, group)
    if group.size >= 2 { groups.push(group) }
  }

  groups
}

fn group_of(pieces: [Piece], stretch: Stretch) -> Group {
  proved require are_in_reading_order(stretch.pieces)

  claim are_first_of_supplies(pieces, stretch.pieces, result)

  var group = List<Feed>(), seen = Set<Char>()
  for piece in stretch.pieces {
    invariant every name: Char {
      seen.has(name) == any feed in group { feed.supply == name }
    }

    :feed(supply) = pieces[piece].part else continue
    if seen.has(supply.name) { continue }
    seen.add(supply.name)
    group.push(Feed { piece, place: pieces[piece].place, supply: supply.name })
  }

  group
}
