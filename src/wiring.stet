// Works out which pieces of a drawing are joined. The signal and the power are separate circuits,
// though most pieces carry both.
part proofs/wiring

import ./legend { Circuit, Part, Shape, carries }
import ./sketch { Piece }
import ./source { Direction, Place }

// For each piece, the pieces that it's joined to in one circuit.
pub type Links = List<List<Size>>

// The piece that has a contact on each side of a place.
type Contacts = Map<(Place, Direction), Size>

// README.md's rule for when two pieces are joined. It shares nothing with the code below, so that a
// slip in either breaks the proof.
pub spec fn are_joined(one: Piece, other: Piece, circuit: Circuit) -> Bool {
  across = other.place.column - one.place.column
  down = other.place.line - one.place.line
  if not (conducts(one.part, circuit) and conducts(other.part, circuit)) { return false }
  if down == 0 and (across == 1 or across == -1) {
    runs(one.part, :horizontal) and runs(other.part, :horizontal)
  } else if across == 0 and (down == 1 or down == -1) {
    runs(one.part, :vertical) and runs(other.part, :vertical)
  } else {
    false
  }
}

spec fn conducts(part: Part, circuit: Circuit) -> Bool {
  match part {
    :lamp(_) | :feed(_) | :arrow(_) | :wire(_, :both) => true
    :controller(_) | :wire(_, :signal_only) => circuit is :signal
    :wire(_, :power_only) => circuit is :power
  }
}

spec fn runs(part: Part, way: Shape) -> Bool {
  if part is :wire(shape, _) { shape == way or shape is :joint } else { true }
}

// Each piece lists just the pieces that it's joined to, once each.
pub spec fn are_links(pieces: [Piece], circuit: Circuit, joined: [List<Size>]) -> Bool {
  joined.size == pieces.size and every piece in 0..pieces.size {
    every other: Size {
      joined[piece].count_of(other)
        == Int(other < pieces.size and are_joined(pieces[piece], pieces[other], circuit))
    }
  }
}

pub spec fn are_mutual(power: [List<Size>]) -> Bool {
  every piece in 0..power.size {
    every neighbor in power[piece] {
      neighbor < power.size and any back in power[neighbor] { back == piece }
    }
  }
}

pub proof fn links_are_mutual(pieces: [Piece], power: [List<Size>]) {
  require are_links(pieces, :power, power)

  claim are_mutual(power)

  // A listed neighbor is joined to the piece, and being joined goes both ways.
  prove every piece in 0..power.size {
    every neighbor in power[piece] {
      neighbor < power.size and any back in power[neighbor] { back == piece }
    }
  }
}

// There's a way from one piece to the other in exactly this many steps.
pub spec fn is_wired(power: [List<Size>], from: Int, to: Int, steps: Int) -> Bool {
  if steps <= 0 { return steps == 0 and from == to }
  any previous in 0..power.size {
    (any neighbor in power[previous] { neighbor == to })
      and is_wired(power, from, previous, steps - 1)
  }
}

table has_contact(part: Part, side: Direction) -> Bool {
  :wire(:horizontal, _) | :up or :down    => false
  :wire(:vertical, _)   | :left or :right => false
  _                     | _               => true
}

// Two neighbors are joined if both carry the circuit, and each has a contact that faces the other.
pub fn links(pieces: [Piece], circuit: Circuit) -> Links {
  proved require sketch.are_apart(pieces)

  claim are_links(pieces, circuit, result)

  var joined = List.filled(pieces.size, List<Size>())
  var open_contacts = Contacts()
  for index, piece in pieces {
    invariant is_on_track(pieces, circuit, joined, open_contacts, (index, 0))

    if not carries(piece.part, circuit) { continue }
    for sides_done, side in Direction.all {
      invariant is_on_track(pieces, circuit, joined, open_contacts, (index, sides_done))

      if not has_contact(piece.part, side) { continue }
      facing = (piece.place.toward(side), side.opposite())
      if open_contacts.swap_remove(facing) is some(neighbor) {
        joined[index].push(neighbor)
        joined[neighbor].push(index)
      } else {
        open_contacts[(piece.place, side)] = index
      }
    }
  }

  joined
}
