// Why following the signal one step at a time finds the chains, and fails only if there are none.
part of routes

// No signal wiring leads out of what has been reached.
spec fn is_closed(pieces: [Piece], is_reached: [Bool]) -> Bool {
  every one in 0..is_reached.size {
    every other in 0..is_reached.size {
      if is_joined(pieces, one, other) and is_reached[one] { is_reached[other] }
    }
  }
}

// This is the controller's chain, and none of it has been reached.
spec fn is_ahead(pieces: [Piece], chain: [Size], controller: Int, is_reached: [Bool]) -> Bool {
  is_chain(pieces, chain)
    and chain[0] == controller
    and every piece in chain { piece < is_reached.size and not is_reached[piece] }
}

// These are the neighbors that haven't been reached, once each.
spec fn are_onward(pieces: [Piece], here: Int, is_reached: [Bool], onward: [Size]) -> Bool {
  is_reached.size == pieces.size and every other: Size {
    onward.count_of(other) == Int(is_joined(pieces, here, other) and not is_reached[other])
  }
}

spec fn is_next(chain: [Size], step: Int, onward: [Size]) -> Bool {
  if 0 <= step < chain.size {
    onward.size == 1 and onward[0] == chain[step]
  } else {
    onward.size == 0
  }
}

// Of the neighbors at a route's end, only the one that it came from has been reached. So skipping
// those that have been reached can't hide a loop, or a way into another chain.
proof fn only_way_back(pieces: [Piece], route: [Size], before: [Bool], after: [Bool]) {
  require follows_wiring(pieces, route)
  require every step in 0..route.size - 1 { has_no_branch(pieces, route, step) }
  require before.size == pieces.size, is_closed(pieces, before), marks(route, before, after)

  claim every other in 0..pieces.size {
    if is_joined(pieces, route[route.size - 1], other) and after[other] {
      route.size > 1 and route[route.size - 2] == other
    }
  }

  here = route[route.size - 1]
  prove not before[here]
  prove every other in 0..pieces.size {
    if is_joined(pieces, here, other) and after[other] {
      route.size > 1 and route[route.size - 2] == other
    }
  } by {
    // The neighbor isn't on an earlier chain, so it's on this route, where it had no branch.
    prove not before[other]
  }
}

// A chain has no branch, so marking it leaves no way out of what has been reached.
proof fn stays_closed(pieces: [Piece], chain: [Size], before: [Bool], after: [Bool]) {
  require is_chain(pieces, chain), is_closed(pieces, before), marks(chain, before, after)

  claim is_closed(pieces, after)

  prove every one in 0..after.size {
    every other in 0..after.size {
      if is_joined(pieces, one, other) and after[one] { after[other] }
    }
  } by {
    if chain.find_where(visited => visited == one) is some(step) {
      prove has_no_branch(pieces, chain, step)
    }
  }
}

// Partway along a chain, the only way onward is the chain's next piece.
proof fn chain_goes_onward(
  pieces: [Piece],
  chain: [Size],
  route: [Size],
  before: [Bool],
  after: [Bool],
  onward: [Size],
) {
  require route.size > 0, route.is_prefix_of(chain), is_ahead(pieces, chain, route[0], before)
  require marks(route, before, after), are_onward(pieces, route[route.size - 1], after, onward)

  claim is_next(chain, route.size, onward)

  prove every piece in route { piece < after.size and after[piece] }
  prove every other in onward { route.size < chain.size and other == chain[route.size] } by {
    prove onward.count_of(other) > 0
  }

  if route.size < chain.size {
    next = chain[route.size]
    prove onward.count_of(next) == 1
  }
}

// Once some of the chains have been followed, the next one starts at the next controller.
proof fn next_is_ahead(
  pieces: [Piece],
  chains: [Route],
  routes: [Route],
  controller: Int,
  is_reached: [Bool],
) {
  require are_chains(pieces, chains), routes.is_prefix_of(chains)
  require 0 <= controller < pieces.size, pieces[controller].part is :controller(_)
  require routes.map(route => start_of(route)) == controller_pieces(pieces, controller)
  require is_reached.size == pieces.size
  require every piece, reached in is_reached { visits(routes, piece) == Int(reached) }

  claim routes.size < chains.size and is_ahead(pieces, chains[routes.size], controller, is_reached)

  controllers_grow(pieces, controller + 1, pieces.size)
  chain = chains[routes.size]
  prove every piece in chain { not is_reached[piece] } by {
    prove visits(chains, piece) == visits(routes, piece) + visits(chains[routes.size..], piece)

    // This chain has the piece's only visit, so no earlier route has reached it.
    prove chain.count(visited => visited == piece) >= 1
  }
}

proof fn controllers_grow(pieces: [Piece], end: Int, later_end: Int) {
  require 0 <= end <= later_end

  claim controller_pieces(pieces, end).is_prefix_of(controller_pieces(pieces, later_end))

  if end < later_end { controllers_grow(pieces, end, later_end - 1) }
}
