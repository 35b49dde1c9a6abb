// Why joining the chains lists each lamp once, with a number and a position of its own.
part of layout

// A lamp is listed as often as the routes visit it.
proof fn lists_each_once(pieces: [Piece], chains: [Chain]) {
  require every chain in chains { is_numbered(pieces, chain) }

  claim every index, piece in pieces {
    lamps_of(chains).count(lamp => lamp.piece == index)
      == if piece.part is :lamp(_) {
        routes.visits(chains.map(chain => chain.route), index)
      } else {
        0
      }
  }

  if chains.last() is some(last) {
    earlier = chains[..chains.size - 1]
    lists_each_once(pieces, earlier)
    prove every index, piece in pieces {
      last.lamps.count(lamp => lamp.piece == index)
        == if piece.part is :lamp(_) { last.route.count(visited => visited == index) } else { 0 }
    } by {
      count_lamps(pieces, last.route, index)
    }
  }
}

proof fn count_lamps(pieces: [Piece], route: [Size], index: Int) {
  require 0 <= index < pieces.size

  claim route.filter(piece => is_lamp(pieces, piece)).count(visited => visited == index)
    == if pieces[index].part is :lamp(_) { route.count(visited => visited == index) } else { 0 }
}

// Two entries are different pieces, so they have different places, and so different positions.
proof fn none_clash(plan: Layout) {
  require are_all_lamps(plan.pieces, lamps_of(plan.chains))

  spec lamps = lamps_of(plan.chains)
  claim are_placed(plan.grid, lamps)
  claim every later in 0..lamps.size {
    every earlier in 0..later { are_distinct(lamps[earlier], lamps[later]) }
  }

  prove are_placed(plan.grid, lamps)
  prove every later in 0..lamps.size {
    every earlier in 0..later { are_distinct(lamps[earlier], lamps[later]) }
  } by {
    counted_twice(lamps, earlier, later)
    number_names_one_lamp(plan, lamps[earlier], lamps[later])
  }
}

proof fn counted_twice(lamps: [Lamp], earlier: Int, later: Int) {
  require 0 <= earlier < later < lamps.size

  claim if lamps[earlier].piece == lamps[later].piece {
    lamps.count(lamp => lamp.piece == lamps[later].piece) >= 2
  }
}

proof fn number_names_one_lamp(plan: Layout, one: Lamp, other: Lamp) {
  require lamps_of(plan.chains).has(one), lamps_of(plan.chains).has(other)

  claim if one.controller == other.controller and one.number == other.number { one == other }

  followed = plan.chains.map(chain => chain.route)
  routes.starts_rise(plan.pieces, followed)
}
