// Works out which pieces of a drawing are joined. The signal and the power are separate circuits,
// though most pieces carry both.
import ./legend { Part }
import ./sketch { Piece }
import ./source { Direction, Place }

pub type Circuit = signal | power

// For each piece, the pieces that it's joined to in one circuit.
pub type Links = List<List<Size>>

table carries(part: Part, circuit: Circuit) -> Bool {
  :wire(_, :power_only)  | :signal => false
  :wire(_, :signal_only) | :power  => false
  :controller(_)         | :power  => false
  _                      | _       => true
}

table has_contact(part: Part, side: Direction) -> Bool {
  :wire(:horizontal, _) | :up or :down    => false
  :wire(:vertical, _)   | :left or :right => false
  _                     | _               => true
}

// Two neighbors are joined if both carry the circuit, and each has a contact that faces the other.
pub fn links(pieces: [Piece], circuit: Circuit) -> Links {
  var joined = List.filled(pieces.size, List<Size>())
  var open_contacts = Map<(Place, Direction), Size>()
  for index, piece in pieces {
    if not carries(piece.part, circuit) { continue }
    for side in Direction.all {
      if not has_contact(piece.part, side) { continue }
      facing = (piece.place.toward(side), side.opposite())
      if open_contacts.swap_remove(facing) is some(neighbor) {
        joined[index].push(neighbor)
        joined[neighbor].push(index)
      } else {
        open_contacts[(piece.place, side)] = index
      }
    }
  }

  joined
}
