// The way that power takes from each piece's nearest feed to that piece, and the current on it.
part proofs/ways

import big
import ./layout { Lamp }
import ./nearest { Reach }
import ./power_circuit { PowerCircuit, are_traced }
import ./sketch { Piece }
import ./wiring { Links }

// A piece's way is the way to its previous piece, and then itself. So a feed's ways form a tree.
pub type Ways {
  pub readonly nearest: List<Reach?>,
  previous: List<Size?>,  // none for a feed, or a piece that's wired to none
  inward: List<Size>,     // all the pieces, each before its previous one
}
  claim lead_to_feeds(@nearest, @previous)
  claim is_inward(@previous, @inward)

// Lists the pieces from a feed to this one. There are none if it's unpowered.
pub spec fn Ways.way(self, piece: Size) -> [Size] {
  decreases steps_to(@nearest, piece)
  claim every each in result {
    each < @nearest.size and steps_to(@nearest, each) <= steps_to(@nearest, piece)
  }

  if piece >= @nearest.size or @nearest[piece] is none { return [] }
  if @previous[piece] is some(back) { @way(back) + [piece] } else { [piece] }
}

// A piece carries the ratings of all the lamps whose ways include it.
pub spec fn Ways.carried(self, lamps: [Lamp], piece: Size) -> Int {
  lamps.sum(lamp => if @way(lamp.piece).has(piece) { lamp.kind.rating } else { 0 })
}

// The way runs from the feed to the piece, is as short as it can be, and settles ties by the rule.
pub spec fn is_way(power: [List<Size>], reach: Reach, piece: Size, way: [Size]) -> Bool {
  way.size == reach.steps + 1
    and way[0] == reach.feed
    and way[reach.steps] == piece
    and (every later in 0..way.size {
      every earlier in 0..later { way[earlier] != way[later] }
    })
    and every steps in 0..reach.steps {
      is_first_at(power, reach.feed, steps, way[steps + 1], way[steps])
    }
}

// Of a piece's neighbors that are wired to the feed in this many steps, `back` is the first.
spec fn is_first_at(power: [List<Size>], feed: Size, steps: Int, piece: Size, back: Size) -> Bool {
  piece < power.size
    and power[piece].has(back)
    and wiring.is_wired(power, feed, back, steps)
    and every neighbor in power[piece] {
      if wiring.is_wired(power, feed, neighbor, steps) { back <= neighbor }
    }
}

pub spec fn Ways.follow(self, power: [List<Size>]) -> Bool {
  every piece in 0..@nearest.size {
    if @nearest[piece] is some(reach) { is_way(power, reach, piece, @way(piece)) }
  }
}

pub fn Ways.of(circuit: PowerCircuit) -> Ways {
  claim result.nearest == circuit.nearest
  claim result.follow(circuit.links)

  power = circuit.links
  reaches = circuit.nearest
  previous = List.filled_by(reaches.size, piece => step_back(power, reaches, piece))
  var inward = List.filled_by(reaches.size, piece => Size(piece))
  spec unsorted = inward
  inward.sort_by_int(piece => -(reaches[piece]?.steps else 0))
  proof sorted_is_inward(reaches, previous, unsorted, inward)
  paths = Ways { nearest: reaches, previous, inward }
  prove every piece in 0..reaches.size {
    if reaches[piece] is some(reach) { is_way(power, reach, piece, paths.way(piece)) }
  } by {
    steps_make_way(circuit.pieces, power, paths, piece)
  }

  paths
}

// A neighbor that's one step nearer to a piece's feed has that same feed as its nearest.
fn step_back(power: Links, reaches: [Reach?], piece: Size) -> Size? {
  require piece < power.size

  claim is_step_back(power, reaches, piece, result)

  reach = try reaches[piece]
  if reach.steps == 0 { return none }
  nearer = Reach { ..reach, steps: reach.steps - 1 }
  power[piece].filter(neighbor => reaches[neighbor] == nearer).min()
}

// Returns the microamps that each piece carries.
pub fn Ways.currents(self, lamps: [Lamp]) -> List<i128> {
  claim result.size == @nearest.size
  claim every piece in 0..result.size { result[piece] == @carried(lamps, piece) }

  var microamps = List.filled(@nearest.size, i128(0))
  for done, lamp in lamps {
    invariant every each in 0..microamps.size {
      microamps[each] == @gathered(lamps[..done], [], each)
    }

    if @nearest[lamp.piece] is not none { microamps[lamp.piece] += lamp.kind.rating }
  }

  for done, piece in @inward {
    invariant every each in 0..microamps.size {
      microamps[each] == @gathered(lamps, @inward[..done], each)
    }

    prove every each in 0..microamps.size {
      @gathered(lamps, @inward[..done + 1], each)
        == @gathered(lamps, @inward[..done], each)
          + if @previous[piece] == each { @gathered(lamps, @inward[..done], piece) } else { 0 }
    } by {
      one_more_passes(self, lamps, done, each)
    }

    if @previous[piece] is some(back) { microamps[back] += microamps[piece] }
  }

  prove every each in 0..microamps.size {
    @gathered(lamps, @inward, each) == @carried(lamps, each)
  } by {
    all_is_gathered(self, lamps, each)
  }

  microamps
}

pub spec fn Ways.total(self, amounts: [big.Integer], piece: Size) -> Int {
  @way(piece).sum(each => if each < amounts.size { amounts[each].value() } else { 0 })
}

// Given an amount for each piece, adds up those on each powered piece's way.
pub fn Ways.totals(self, take amounts: List<big.Integer>) -> List<big.Integer> {
  require amounts.size == @nearest.size

  claim result.size == @nearest.size
  claim every piece in 0..result.size {
    if @nearest[piece] is not none { result[piece].value() == @total(old amounts, piece) }
  }

  for left, piece in reverse @inward {
    invariant amounts.size == @nearest.size
    invariant every index in 0..left { amounts[@inward[index]] == (old amounts)[@inward[index]] }
    invariant every index in left..@inward.size {
      @nearest[@inward[index]] is none
        or amounts[@inward[index]].value() == @total(old amounts, @inward[index])
    }

    if @previous[piece] is some(back) { amounts[piece] = amounts[piece].add(amounts[back]) }
  }

  amounts
}
