// Follows the signal from each controller to the end of its chain.
part proofs/routes

import ./sketch { Piece }
import ./source { Mistake }
import ./wiring { Links }

// The pieces that one signal passes through, in order, starting with its controller.
pub type Route = List<Size>

// These are the chains of a correctly wired drawing. Each controller has one, in reading order. No
// two share a piece, and no lamp is left out.
pub spec fn are_chains(pieces: [Piece], routes: [Route]) -> Bool {
  routes.map(route => start_of(route)) == controller_pieces(pieces, pieces.size)
    and (every route in routes { is_chain(pieces, route) })
    and every index, piece in pieces {
      if piece.part is :lamp(_) { visits(routes, index) == 1 } else { visits(routes, index) <= 1 }
    }
}

// No controller has two chains, and the chains are in reading order.
pub proof fn starts_rise(pieces: [Piece], routes: [Route]) {
  require are_chains(pieces, routes)

  claim every later in 0..routes.size {
    every earlier in 0..later { routes[earlier][0] < routes[later][0] }
  }
}

spec fn start_of(route: [Size]) -> Int {
  if route.size > 0 { route[0] } else { -1 }
}

spec fn controller_pieces(pieces: [Piece], end: Int) -> [Int] {
  range_list(0, end)
    .filter(piece => 0 <= piece < pieces.size and pieces[piece].part is :controller(_))
}

// The signal never splits on this route, and has nowhere to go from its end.
pub spec fn is_chain(pieces: [Piece], route: [Size]) -> Bool {
  follows_wiring(pieces, route)
    and every step in 0..route.size { has_no_branch(pieces, route, step) }
}

// The route starts at a controller and meets no other, and never comes back to a piece.
spec fn follows_wiring(pieces: [Piece], route: [Size]) -> Bool {
  route.size > 0
    and (every piece in route { piece < pieces.size })
    and pieces[route[0]].part is :controller(_)
    and every step in 1..route.size {
      is_joined(pieces, route[step - 1], route[step])
        and obeys_arrows(pieces[route[step - 1]], pieces[route[step]])
        and pieces[route[step]].part is not :controller(_)
        and every earlier in 0..step { route[earlier] != route[step] }
    }
}

// The piece at this step is joined only to those just before and after it.
spec fn has_no_branch(pieces: [Piece], route: [Size], step: Int) -> Bool {
  0 <= step < route.size and every other in 0..pieces.size {
    if is_joined(pieces, route[step], other) {
      (step > 0 and route[step - 1] == other)
        or (step + 1 < route.size and route[step + 1] == other)
    }
  }
}

spec fn is_joined(pieces: [Piece], one: Int, other: Int) -> Bool {
  0 <= one < pieces.size
    and 0 <= other < pieces.size
    and wiring.are_joined(pieces[one], pieces[other], :signal)
}

// The signal leaves an arrow by its tip, and never enters one there.
spec fn obeys_arrows(from: Piece, to: Piece) -> Bool {
  (if from.part is :arrow(_) { points_at(from, to) } else { true }) and not points_at(to, from)
}

spec fn points_at(arrow: Piece, other: Piece) -> Bool {
  points_along(arrow, other.place.column - arrow.place.column, other.place.line - arrow.place.line)
}

pub spec fn points_along(arrow: Piece, across: Int, down: Int) -> Bool {
  match arrow.part {
    :arrow(:left) => across == -1 and down == 0
    :arrow(:right) => across == 1 and down == 0
    :arrow(:up) => across == 0 and down == -1
    :arrow(:down) => across == 0 and down == 1
    else => false
  }
}

// Returns a route for each controller, in reading order.
pub fn follow_all(pieces: [Piece], signal: Links) -> List<Route> {
  require signal.size == pieces.size
  proved require wiring.are_links(pieces, :signal, signal)

  claim if succeeds { are_chains(pieces, result) }

  // A correctly wired drawing is never refused, and there's only one way to read it.
  claim every chains: List<Route> {
    if are_chains(pieces, chains) { succeeds and result == chains }
  }

  claim terminates

  var routes = List<Route>(), is_reached = List.filled(pieces.size, false)
  for index, piece in pieces {
    invariant is_reached.size == pieces.size
    invariant every route in routes { is_chain(pieces, route) }
    invariant is_closed(pieces, is_reached)
    invariant routes.map(route => start_of(route)) == controller_pieces(pieces, index)
    invariant every chains: List<Route> {
      if are_chains(pieces, chains) { routes.is_prefix_of(chains) }
    }

    invariant every other, reached in is_reached { visits(routes, other) == Int(reached) }
    invariant every later in index..pieces.size {
      if pieces[later].part is :controller(_) { not is_reached[later] }
    }

    if piece.part is not :controller(_) { continue }
    prove every chains: List<Route> {
      if are_chains(pieces, chains) {
        routes.size < chains.size and is_ahead(pieces, chains[routes.size], index, is_reached)
      }
    } by {
      next_is_ahead(pieces, chains, routes, index, is_reached)
    }

    routes.push(follow(pieces, signal, index, edit is_reached))
  }

  for index, piece in pieces {
    if piece.part is :lamp(_) and not is_reached[index] {
      fail Mistake { place: piece.place, message: "no controller's signal reaches this lamp" }
    }
  }

  routes
}

pub spec fn visits(routes: [Route], piece: Int) -> Int {
  routes.sum(route => route.count(visited => visited == piece))
}

const fork_message = "the signal splits here (draw a branch that's only for power with = or :)"

// A loop needs no test of its own, since the signal splits where it first meets one.
fn follow(pieces: [Piece], signal: Links, controller: Size, edit is_reached: [Bool]) -> Route {
  require signal.size == pieces.size, is_reached.size == pieces.size
  require controller < pieces.size, pieces[controller].part is :controller(_)
  require not is_reached[controller]
  proved require wiring.are_links(pieces, :signal, signal), is_closed(pieces, is_reached)

  claim if succeeds { is_chain(pieces, result) and result[0] == controller }
  claim every chain: Route {
    if is_ahead(pieces, chain, controller, old is_reached) { succeeds and result == chain }
  }

  claim if succeeds { is_closed(pieces, is_reached) } by {
    stays_closed(pieces, result, old is_reached, is_reached)
  }

  claim if succeeds { marks(result, old is_reached, is_reached) }
  claim every other, piece in pieces {
    if piece.part is :controller(_) and other != controller {
      is_reached[other] == (old is_reached)[other]
    }
  }

  var route: Route = [controller], here = controller
  is_reached[controller] = true
  loop {
    decreases is_reached.count(reached => not reached)
    invariant follows_wiring(pieces, route)
      and route[0] == controller
      and route[route.size - 1] == here

    // Only the route's last piece has yet to be checked for a branch.
    invariant every step in 0..route.size - 1 { has_no_branch(pieces, route, step) }
    invariant every chain: Route {
      if is_ahead(pieces, chain, controller, old is_reached) { route.is_prefix_of(chain) }
    }

    onward = signal[here].filter(neighbor => not is_reached[neighbor])
    prove are_onward(pieces, here, is_reached, onward)
    prove every chain: Route {
      if is_ahead(pieces, chain, controller, old is_reached) { is_next(chain, route.size, onward) }
    } by {
      chain_goes_onward(pieces, chain, route, old is_reached, is_reached, onward)
    }

    proof only_way_back(pieces, route, old is_reached, is_reached)
    if onward.size > 1 {
      fail Mistake { place: pieces[here].place, message: fork_message }
    }

    [next] = onward else return route
    check_step(pieces[here], pieces[next])
    is_reached[next] = true
    route.push(next)
    here = next
  }
}

// The route visits each newly marked piece once, and no others.
spec fn marks(route: [Size], before: [Bool], after: [Bool]) -> Bool {
  before.size == after.size and every piece in 0..after.size {
    route.count(visited => visited == piece) == Int(after[piece]) - Int(before[piece])
  }
}

fn check_step(from: Piece, to: Piece) {
  claim succeeds == (obeys_arrows(from, to) and to.part is not :controller(_))

  against = "the signal enters this strip against its arrow"
  if from.part is :arrow(direction) and from.place.toward(direction) != to.place {
    is_backward = to.place.toward(direction) == from.place
    message = if is_backward { against } else { "this arrow points across its strip" }
    fail Mistake { place: from.place, message }
  }

  if to.part is :arrow(direction) and to.place.toward(direction) == from.place {
    fail Mistake { place: to.place, message: against }
  }

  if to.part is :controller(_) {
    fail Mistake { place: to.place, message: "another controller's signal runs into this one" }
  }
}
