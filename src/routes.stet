// Follows the signal from each controller to the end of its chain.
import ./sketch { Piece }
import ./source { Mistake }
import ./wiring { Links }

// The pieces that one signal passes through, in order, starting with its controller.
pub type Route = List<Size>

pub spec fn follows_wiring(pieces: [Piece], signal: [List<Size>], route: [Size]) -> Bool {
  route.size > 0
    and (every piece in route { piece < pieces.size and piece < signal.size })
    and pieces[route[0]].part is :controller(_)
    and every step in 1..route.size {
      signal[route[step - 1]].has(route[step])
        and obeys_arrows(pieces[route[step - 1]], pieces[route[step]])
    }
}

// The signal leaves an arrow by its tip, and never enters one there.
spec fn obeys_arrows(from: Piece, to: Piece) -> Bool {
  (if from.part is :arrow(_) { points_at(from, to) } else { true }) and not points_at(to, from)
}

spec fn points_at(arrow: Piece, other: Piece) -> Bool {
  across = other.place.column - arrow.place.column
  down = other.place.line - arrow.place.line
  match arrow.part {
    :arrow(:left) => across == -1 and down == 0
    :arrow(:right) => across == 1 and down == 0
    :arrow(:up) => across == 0 and down == -1
    :arrow(:down) => across == 0 and down == 1
    else => false
  }
}

// Returns a route for each controller, in reading order.
pub fn follow_all(pieces: [Piece], signal: Links) -> List<Route> {
  require signal.size == pieces.size

  claim if succeeds {
    every route in result { follows_wiring(pieces, signal, route) }
  }

  // No lamp is left out, or visited twice.
  claim if succeeds {
    every index, piece in pieces {
      if piece.part is :lamp(_) { visits(result, index) == 1 }
    }
  }

  var routes = List<Route>(), is_reached = List.filled(pieces.size, false)
  for index, piece in pieces {
    invariant is_reached.size == pieces.size
    invariant every route in routes { follows_wiring(pieces, signal, route) }
    invariant every other, reached in is_reached { visits(routes, other) == Int(reached) }
    invariant every later in index..pieces.size {
      if pieces[later].part is :controller(_) { not is_reached[later] }
    }

    if piece.part is :controller(_) { routes.push(follow(pieces, signal, index, edit is_reached)) }
  }

  for index, piece in pieces {
    if piece.part is :lamp(_) and not is_reached[index] {
      fail Mistake { place: piece.place, message: "no controller's signal reaches this lamp" }
    }
  }

  routes
}

pub spec fn visits(routes: [Route], piece: Int) -> Int {
  routes.sum(route => route.count(visited => visited == piece))
}

const fork_message = "the signal splits here (draw a branch that's only for power with = or :)"

// A loop needs no test of its own, since the signal splits where it first meets one.
fn follow(pieces: [Piece], signal: Links, controller: Size, edit is_reached: [Bool]) -> Route {
  require signal.size == pieces.size, is_reached.size == pieces.size
  require controller < pieces.size, pieces[controller].part is :controller(_)
  require not is_reached[controller]

  claim if succeeds { follows_wiring(pieces, signal, result) }
  claim if succeeds { marks(result, old is_reached, is_reached) }
  claim every other, piece in pieces {
    if piece.part is :controller(_) and other != controller {
      is_reached[other] == (old is_reached)[other]
    }
  }

  var route: Route = [controller], here = controller
  is_reached[controller] = true
  loop {
    invariant follows_wiring(pieces, signal, route) and route[route.size - 1] == here

    onward = signal[here].filter(neighbor => not is_reached[neighbor])
    if onward.size > 1 {
      fail Mistake { place: pieces[here].place, message: fork_message }
    }

    [next] = onward else return route
    check_step(pieces[here], pieces[next])
    is_reached[next] = true
    route.push(next)
    here = next
  }
}

// The route visits each newly marked piece once, and no others.
spec fn marks(route: [Size], before: [Bool], after: [Bool]) -> Bool {
  before.size == after.size and every piece in 0..after.size {
    route.count(visited => visited == piece) == Int(after[piece]) - Int(before[piece])
  }
}

fn check_step(from: Piece, to: Piece) {
  claim succeeds == (obeys_arrows(from, to) and to.part is not :controller(_))

  against = "the signal enters this strip against its arrow"
  if from.part is :arrow(direction) and from.place.toward(direction) != to.place {
    is_backward = to.place.toward(direction) == from.place
    message = if is_backward { against } else { "this arrow points across its strip" }
    fail Mistake { place: from.place, message }
  }

  if to.part is :arrow(direction) and to.place.toward(direction) == from.place {
    fail Mistake { place: to.place, message: against }
  }

  if to.part is :controller(_) {
    fail Mistake { place: to.place, message: "another controller's signal runs into this one" }
  }
}
