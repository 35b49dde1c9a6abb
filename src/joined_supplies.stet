// Finds the supplies whose outputs are wired together.
part proofs/joined_supplies

import ./power_circuit { PowerCircuit }
import ./sketch { Piece }
import ./source { Place }
import ./stretches { are_connected }

pub data Feed { piece: Size, place: Place, supply: Char }

// The first feed of each supply on one stretch of power wiring, in reading order.
pub type Group = List<Feed>

// There's one group for each stretch that has feeds of two or more supplies, and no others. They're
// in the reading order of their first feeds.
pub spec fn are_groups(pieces: [Piece], power: [List<Size>], groups: [Group]) -> Bool {
  (every group in groups { group.size >= 2 and is_group(pieces, power, group) })
    and are_in_order(groups)
    and every one in 0..pieces.size {
      every other in 0..pieces.size {
        if clash(pieces, power, one, other) {
          any group in groups { are_connected(power, group[0].piece, one) }
        }
      }
    }
}

// These pieces are feeds of different supplies, and power wiring connects them.
pub spec fn clash(pieces: [Piece], power: [List<Size>], one: Int, other: Int) -> Bool {
  supply_at(pieces, one) is some(name)
    and supply_at(pieces, other) is some(other_name)
    and name != other_name
    and are_connected(power, one, other)
}

spec fn supply_at(pieces: [Piece], piece: Int) -> Char? {
  if 0 <= piece < pieces.size and pieces[piece].part is :feed(supply) { supply.name } else { none }
}

spec fn is_group(pieces: [Piece], power: [List<Size>], group: [Feed]) -> Bool {
  group.size > 0 and are_as_drawn(pieces, group) and every piece in 0..pieces.size {
    (any feed in group { feed.piece == piece })
      == (are_connected(power, group[0].piece, piece) and is_first_feed(pieces, power, piece))
  }
}

// Each feed has its own place and supply, and they're in reading order.
spec fn are_as_drawn(pieces: [Piece], feeds: [Feed]) -> Bool {
  are_rising(feeds) and every feed in feeds {
    supply_at(pieces, feed.piece) == feed.supply and pieces[feed.piece].place == feed.place
  }
}

spec fn are_rising(feeds: [Feed]) -> Bool {
  every later in 0..feeds.size {
    every earlier in 0..later { feeds[earlier].piece < feeds[later].piece }
  }
}

// The piece is a feed, and isn't connected to an earlier one of the same supply.
spec fn is_first_feed(pieces: [Piece], power: [List<Size>], piece: Int) -> Bool {
  supply_at(pieces, piece) is some(name) and every earlier in 0..piece {
    not (supply_at(pieces, earlier) == name and are_connected(power, earlier, piece))
  }
}

spec fn are_in_order(groups: [Group]) -> Bool {
  (every group in groups { group.size > 0 }) and every later in 0..groups.size {
    every earlier in 0..later { groups[earlier][0].piece < groups[later][0].piece }
  }
}

pub fn find(pieces: [Piece], circuit: PowerCircuit) -> List<Group> {
  proved require circuit.pieces == pieces

  claim are_groups(pieces, circuit.links, result)

  feeds = first_feeds(pieces, circuit.labels)
  groups = by_stretch(feeds, circuit.labels)
  proof stretches_are_groups(pieces, circuit.links, circuit.labels, feeds, groups)
  groups.filter(group => group.size >= 2)
}

// This is `group_by` written out, since the order of its groups takes an invariant to prove.
fn by_stretch(feeds: [Feed], labels: [Size]) -> List<Group> {
  proved require are_rising(feeds), every feed in feeds { feed.piece < labels.size }

  claim are_grouped(labels, feeds, result)
  claim are_in_order(result)

  var groups = Map<Size, Group>()
  for done, feed in feeds {
    invariant every label, group in groups {
      group.size > 0 and group == feeds[..done].filter(each => labels[each.piece] == label)
    }

    invariant every earlier in feeds[..done] { groups.has(labels[earlier.piece]) }
    invariant are_in_order(groups.values())

    prove every _, group in groups { group[0].piece < feed.piece }
    groups.get_or_insert(labels[feed.piece], []).push(feed)
  }

  groups.values()
}

// Lists each supply's first feed on each stretch.
fn first_feeds(pieces: [Piece], labels: [Size]) -> List<Feed> {
  require labels.size == pieces.size

  claim are_first_feeds(pieces, labels, result, pieces.size)

  var feeds = List<Feed>(), seen = Set<(Size, Char)>()
  for index, piece in pieces {
    invariant are_first_feeds(pieces, labels, feeds, index)
    invariant every feed in feeds { seen.has((labels[feed.piece], feed.supply)) }
    invariant every (label, name) in seen {
      any feed in feeds { labels[feed.piece] == label and feed.supply == name }
    }

    :feed(supply) = piece.part else continue
    if seen.has((labels[index], supply.name)) { continue }
    seen.add((labels[index], supply.name))
    feeds.push(Feed { piece: index, place: piece.place, supply: supply.name })
  }

  feeds
}
