// The way that power takes from each piece's nearest feed to that piece, and the current on it.
import big
import ./layout { Lamp }
import ./nearest { Reach }
import ./wiring { Links }

// A piece's way is the way to its previous piece, and then itself. So a feed's ways form a tree.
pub type Ways {
  pub readonly nearest: List<Reach?>,
  previous: List<Size?>,  // none for a feed, or a piece that's wired to none
  inward: List<Size>,     // all the pieces, each before its previous one
}

pub fn Ways.of(power: Links, found: [Reach?]) -> Ways {
  previous = List.filled_by(found.size, piece => step_back(power, found, piece))
  var inward = List.filled_by(found.size, piece => Size(piece))
  inward.sort_by_int(piece => -(found[piece]?.steps else 0))
  Ways { nearest: found, previous, inward }
}

// A neighbor that's one step nearer to a piece's feed has that same feed as its nearest.
fn step_back(power: Links, found: [Reach?], piece: Size) -> Size? {
  reach = try found[piece]
  if reach.steps == 0 { return none }
  nearer = Reach { ..reach, steps: reach.steps - 1 }
  power[piece].filter(neighbor => found[neighbor] == nearer).min()
}

// Returns the microamps that each piece carries.
pub fn Ways.currents(self, lamps: [Lamp]) -> List<i128> {
  var microamps = List.filled(@nearest.size, i128(0))
  for lamp in lamps {
    if @nearest[lamp.piece] is not none { microamps[lamp.piece] += lamp.kind.rating }
  }

  for piece in @inward {
    if @previous[piece] is some(back) { microamps[back] += microamps[piece] }
  }

  microamps
}

// Given an amount for each piece, adds up those on each piece's way.
pub fn Ways.totals(self, take amounts: List<big.Integer>) -> List<big.Integer> {
  for piece in reverse @inward {
    if @previous[piece] is some(back) { amounts[piece] = amounts[piece].add(amounts[back]) }
  }

  amounts
}
