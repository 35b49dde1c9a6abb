// Refuses the arrows that say nothing about a strip's direction. Those that the signal runs
// against, or leaves by a side, were refused as its route was followed.
import ./routes { Route }
import ./sketch { Piece }
import ./source { Mistake }

const unreached_message =
  "no controller's signal reaches this arrow (draw it in line with its strip)"

const aside_message = "this arrow ends a chain, so it must point the way that the signal runs"

// The piece is an arrow that no signal reaches, or that ends a chain and turns aside.
spec fn is_idle(pieces: [Piece], chains: [Route], piece: Int) -> Bool {
  0 <= piece < pieces.size
    and pieces[piece].part is :arrow(_)
    and (routes.visits(chains, piece) == 0
      or any chain in chains { ends_aside(pieces, chain, piece) })
}

// The chain ends at this arrow, which doesn't point the way of the chain's last step.
spec fn ends_aside(pieces: [Piece], chain: [Size], arrow: Int) -> Bool {
  [.., from, end] = chain else return false
  if not (end == arrow and from < pieces.size and end < pieces.size) { return false }
  across = pieces[end].place.column - pieces[from].place.column
  down = pieces[end].place.line - pieces[from].place.line
  pieces[end].part is :arrow(_) and not routes.points_along(pieces[end], across, down)
}

pub spec fn all_mark_signal(pieces: [Piece], chains: [Route]) -> Bool {
  every piece in 0..pieces.size { not is_idle(pieces, chains, piece) }
}

pub fn check(pieces: [Piece], chains: [Route]) {
  proved require every chain in chains {
    every piece in chain { piece < pieces.size }
  }

  claim succeeds == all_mark_signal(pieces, chains)

  // The mistake is at the first such arrow in reading order.
  claim if fails Mistake { place, .. } {
    any first in 0..pieces.size {
      place == pieces[first].place
        and is_idle(pieces, chains, first)
        and every earlier in 0..first { not is_idle(pieces, chains, earlier) }
    }
  }

  var is_reached = List.filled(pieces.size, false), turned_aside = Set<Size>()
  for done, chain in chains {
    invariant every piece, reached in is_reached {
      reached == (routes.visits(chains[..done], piece) > 0)
    }

    invariant every piece in 0..pieces.size {
      turned_aside.has(piece)
        == any earlier in chains[..done] { ends_aside(pieces, earlier, piece) }
    }

    for piece in chain { is_reached[piece] = true }
    if chain is [.., from, end] and turns_aside(pieces[from], pieces[end]) { turned_aside.add(end) }
  }

  for index, piece in pieces {
    if piece.part is not :arrow(_) { continue }
    if not is_reached[index] {
      fail Mistake { place: piece.place, message: unreached_message }
    }

    if turned_aside.has(index) { fail Mistake { place: piece.place, message: aside_message } }
  }
}

fn turns_aside(from: Piece, to: Piece) -> Bool {
  to.part is :arrow(direction) and from.place.toward(direction) != to.place
}
