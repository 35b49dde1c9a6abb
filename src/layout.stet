// Gives every lamp its number and its position.
part proofs/layout

import ./arrows
import ./grid { Grid, Position }
import ./legend { Controller, LampType }
import ./routes { Route }
import ./sketch { Piece, Sketch }
import ./source { Place }
import ./wiring

pub data Lamp {
  piece: Size,
  kind: LampType,
  controller: Char,
  number: Int,
  place: Place,
  position: Position,
}

// The lamps are in wiring order.
pub data Chain { controller: Controller, route: Route, lamps: List<Lamp> }

pub type Layout {
  pub readonly chains: List<Chain>,
  pub readonly grid: Grid,
  pub readonly pieces: ProofOnly<List<Piece>>,
}
  claim sketch.are_apart(@pieces) and sketch.has_each_controller_once(@pieces)
  claim routes.are_chains(@pieces, @chains.map(chain => chain.route))
  claim arrows.all_mark_signal(@pieces, @chains.map(chain => chain.route))
  claim every chain in @chains {
    is_numbered(@pieces, chain) and are_placed(@grid, chain.lamps)
  }
  claim @grid.is_around(lamp_places(@pieces))

pub spec fn are_placed(lamp_grid: Grid, lamps: [Lamp]) -> Bool {
  every lamp in lamps { lamp_grid.locates(lamp.place, lamp.position) }
}

spec fn lamp_places(pieces: [Piece]) -> [Place] {
  pieces.filter(piece => piece.part is :lamp(_)).map(piece => piece.place)
}

// The chain has just the lamps on its route, in that order, and they count up from its controller's
// first number.
spec fn is_numbered(pieces: [Piece], chain: Chain) -> Bool {
  chain.route.size > 0
    and (every piece in chain.route { piece < pieces.size })
    and pieces[chain.route[0]].part == :controller(chain.controller)
    and chain.lamps.map(lamp => lamp.piece) == chain.route.filter(piece => is_lamp(pieces, piece))
    and every index, lamp in chain.lamps { lamp.number == chain.controller.first_number + index }
    and every lamp in chain.lamps {
      lamp.controller == chain.controller.name and is_as_drawn(pieces, lamp)
    }
}

spec fn is_as_drawn(pieces: [Piece], lamp: Lamp) -> Bool {
  lamp.piece < pieces.size
    and pieces[lamp.piece].place == lamp.place
    and pieces[lamp.piece].part == :lamp(lamp.kind)
}

spec fn is_lamp(pieces: [Piece], piece: Size) -> Bool {
  piece < pieces.size and pieces[piece].part is :lamp(_)
}

pub fn Layout.of(drawn: Sketch) -> Layout {
  claim if succeeds { result.pieces == drawn.pieces }

  // A sketch that's wired correctly is accepted.
  claim every chains: List<Route> {
    if routes.are_chains(drawn.pieces, chains) and arrows.all_mark_signal(drawn.pieces, chains) {
      succeeds
    }
  }

  // A step from a place could only overflow in a file of 2^63 characters.
  claim never panics except [Place.toward]

  pieces = drawn.pieces
  lamp_grid = Grid.around(pieces.filter(piece => piece.part is :lamp(_)).map(piece => piece.place))
  followed = routes.follow_all(pieces, wiring.links(pieces, :signal))
  arrows.check(pieces, followed)
  chains = followed.map(route => number_lamps(pieces, route, lamp_grid))
  Layout { chains, grid: lamp_grid, pieces: proof_only(pieces) }
}

// Lists all the lamps in wiring order, one chain after another.
pub fn Layout.lamps(self) -> List<Lamp> {
  claim result == lamps_of(@chains)
  claim are_all_lamps(@pieces, result)
  claim are_placed(@grid, result)

  // No two lamps answer to the same number, or would be given the same spot in a picture.
  claim every later in 0..result.size {
    every earlier in 0..later { are_distinct(result[earlier], result[later]) }
  }

  proof lists_each_once(@pieces, @chains)
  proof none_clash(self)
  @chains.flat_map(chain => chain.lamps)
}

spec fn lamps_of(chains: [Chain]) -> [Lamp] { chains.flat_map(chain => chain.lamps) }

// These are the lamps that were drawn, once each.
pub spec fn are_all_lamps(pieces: [Piece], lamps: [Lamp]) -> Bool {
  (every lamp in lamps { is_as_drawn(pieces, lamp) }) and every index, piece in pieces {
    lamps.count(lamp => lamp.piece == index) == Int(piece.part is :lamp(_))
  }
}

spec fn are_distinct(one: Lamp, other: Lamp) -> Bool {
  one.position != other.position
    and (one.controller != other.controller or one.number != other.number)
}

fn number_lamps(pieces: [Piece], route: Route, lamp_grid: Grid) -> Chain {
  proved require lamp_grid.is_around(lamp_places(pieces))

  claim is_numbered(pieces, result) and result.route == route
  claim are_placed(lamp_grid, result.lamps)

  :controller(controller) = pieces[route[0]].part else panic("a route starts at its controller")
  var lamps = List<Lamp>()
  for piece in route {
    :lamp(kind) = pieces[piece].part else continue
    place = pieces[piece].place
    number = controller.first_number + lamps.size
    position = lamp_grid.position(place)
    lamps.push(Lamp { piece, kind, controller: controller.name, number, place, position })
  }

  Chain { controller, route, lamps }
}
