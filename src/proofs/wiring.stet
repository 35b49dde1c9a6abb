// What's true partway through `links`.
part of wiring

// How many pieces are done, and how many sides of the next one.
type Progress = (Int, Int)

spec fn is_on_track(
  pieces: [Piece],
  circuit: Circuit,
  joined: [List<Size>],
  open: Contacts,
  done: Progress,
) -> Bool {
  are_visited_contacts(pieces, circuit, open, done)
    and are_waiting(pieces, circuit, open, done)
    and are_linked_so_far(pieces, circuit, joined, done)
}

// Each open contact belongs to its piece, and has been visited.
spec fn are_visited_contacts(
  pieces: [Piece],
  circuit: Circuit,
  open: Contacts,
  done: Progress,
) -> Bool {
  every (place, side), piece in open {
    piece < pieces.size
      and pieces[piece].place == place
      and carries(pieces[piece].part, circuit)
      and has_contact(pieces[piece].part, side)
      and is_visited(piece, side, done)
  }
}

// A join that has been seen from only one end has an open contact there.
spec fn are_waiting(pieces: [Piece], circuit: Circuit, open: Contacts, done: Progress) -> Bool {
  every one, from in pieces {
    every other, to in pieces {
      if are_joined(from, to, circuit)
          and has_faced(pieces, one, other, done)
          and not has_faced(pieces, other, one, done) {
        open.get((from.place, side_of(from.place, to.place))) is some(owner) and owner == one
      }
    }
  }
}

// The links are the joins that have been seen from both ends.
spec fn are_linked_so_far(
  pieces: [Piece],
  circuit: Circuit,
  joined: [List<Size>],
  done: Progress,
) -> Bool {
  joined.size == pieces.size and every piece in 0..pieces.size {
    every other: Size {
      joined[piece].count_of(other) == Int(
        other < pieces.size
          and are_joined(pieces[piece], pieces[other], circuit)
          and has_faced(pieces, piece, other, done)
          and has_faced(pieces, other, piece, done)
      )
    }
  }
}

spec fn has_faced(pieces: [Piece], from: Int, to: Int, done: Progress) -> Bool {
  0 <= from < pieces.size
    and 0 <= to < pieces.size
    and is_visited(from, side_of(pieces[from].place, pieces[to].place), done)
}

spec fn is_visited(piece: Int, side: Direction, done: Progress) -> Bool {
  piece < done.0 or (piece == done.0 and Int(side) < done.1)
}

// Returns the side of a place that its neighbor is on.
spec fn side_of(place: Place, neighbor: Place) -> Direction {
  if neighbor.line == place.line {
    if neighbor.column < place.column { :left } else { :right }
  } else {
    if neighbor.line < place.line { :up } else { :down }
  }
}
