// Works out the current in each piece and the voltage at each lamp. It's an estimate, since it has
// each lamp draw from just one feed, by one way.
part proofs/estimate

import big
import ./layout { Lamp }
import ./legend { Part }
import ./settings { Range, Settings }
import ./sketch { Sketch }
import ./source { Mistake }
import ./units { Picovolts }
import ./ways { Ways }

// A powered lamp's supply voltage, how much of it is lost on the way, and what the lamp works on.
// Enough lamps of the largest rating would overflow 128 bits.
pub data Reading { supplied: Picovolts, lost: big.Integer, range: Range } where not lost.negative

// Each list has an item for each piece.
pub data Estimate { microamps: List<i128>, readings: List<Reading?> }

spec fn resistance_at(drawn: Sketch, piece: Size) -> Int {
  if piece < drawn.pieces.size { drawn.settings(piece).resistance else 0 } else { 0 }
}

// Resistance times current, for each piece on the way.
spec fn loss_by_piece(drawn: Sketch, lamps: [Lamp], paths: Ways, way: [Size]) -> Int {
  way.sum(piece => resistance_at(drawn, piece) * paths.carried(lamps, piece))
}

// Each lamp's rating, through each piece that it shares with the way.
spec fn loss_by_lamp(drawn: Sketch, lamps: [Lamp], paths: Ways, way: [Size]) -> Int {
  lamps.sum(lamp => lamp.kind.rating * shared_resistance(drawn, way, paths.way(lamp.piece)))
}

spec fn shared_resistance(drawn: Sketch, way: [Size], other: [Size]) -> Int {
  way.sum(piece => if other.has(piece) { resistance_at(drawn, piece) } else { 0 })
}

spec fn lacks_setting(drawn: Sketch, piece: Size) -> Bool {
  piece < drawn.pieces.size and match drawn.pieces[piece].part {
    :feed(_) => drawn.settings(piece).voltage is none
    :lamp(_) => drawn.settings(piece).range is none or drawn.settings(piece).resistance is none
    else => false
  }
}

pub fn Estimate.of(drawn: Sketch, lamps: [Lamp], paths: Ways) -> Estimate {
  require paths.nearest.size == drawn.pieces.size

  claim fails == any piece in 0..drawn.pieces.size { lacks_setting(drawn, piece) }
  claim if succeeds {
    result.microamps.size == drawn.pieces.size and result.readings.size == drawn.pieces.size
  }

  claim if succeeds {
    every piece, microamps in result.microamps { microamps == paths.carried(lamps, piece) }
  }

  // Just the powered lamps have readings.
  claim if succeeds {
    every piece, reading in result.readings {
      (reading is not none)
        == (drawn.pieces[piece].part is :lamp(_) and paths.nearest[piece] is not none)
    }
  }

  claim if succeeds {
    every piece, each in result.readings {
      if each is some(reading) and paths.nearest[piece] is some(reach) {
        drawn.settings(reach.feed).voltage == reading.supplied
          and drawn.settings(piece).range == reading.range
          and reading.lost.value() == loss_by_piece(drawn, lamps, paths, paths.way(piece))
          and reading.lost.value() == loss_by_lamp(drawn, lamps, paths, paths.way(piece))
      }
    }
  }

  check_declared(drawn)
  microamps = paths.currents(lamps)
  across = List.filled_by(drawn.pieces.size, piece => {
    big.Integer.from_i128(microamps[piece]).mul_int(drawn.settings(piece).resistance else 0)
  })

  prove every piece in 0..drawn.pieces.size {
    paths.total(across, piece) == loss_by_piece(drawn, lamps, paths, paths.way(piece))
      and paths.total(across, piece) == loss_by_lamp(drawn, lamps, paths, paths.way(piece))
  } by {
    total_is_loss(drawn, lamps, paths, across, piece)
    losses_agree(drawn, lamps, paths, paths.way(piece))
  }

  lost = paths.totals(across)
  readings =
    List.filled_by(drawn.pieces.size, piece => reading_at(drawn, paths, piece, lost[piece]))
  Estimate { microamps, readings }
}

fn reading_at(drawn: Sketch, paths: Ways, piece: Size, lost: big.Integer) -> Reading? {
  if drawn.pieces[piece].part is not :lamp(_) { return none }
  reach = try paths.nearest[piece]
  supplied = drawn.settings(reach.feed).voltage else panic("every feed was checked for volts")
  range = drawn.settings(piece).range else panic("every lamp was checked for volts")
  Reading { supplied, lost, range }
}

// Refuses the first lamp or feed that lacks a setting that the sums need.
fn check_declared(drawn: Sketch) {
  claim fails == any piece in 0..drawn.pieces.size { lacks_setting(drawn, piece) }
  claim if fails Mistake { place, .. } {
    any first in 0..drawn.pieces.size {
      place == drawn.pieces[first].place
        and lacks_setting(drawn, first)
        and every earlier in 0..first { not lacks_setting(drawn, earlier) }
    }
  }

  for index, piece in drawn.pieces {
    (keyword, example) = first_missing(piece.part, drawn.settings(index)) else continue
    line = "{keyword} {piece.symbol} {example}"
    message = "'{piece.symbol}' has no {keyword}, so add a line like '{line}'"
    fail Mistake { place: piece.place, message }
  }
}

fn first_missing(part: Part, given: Settings) -> (Str, Str)? {
  match part {
    :feed(_) if given.voltage is none => ("volts", "5V")
    :lamp(_) if given.range is none => ("volts", "4.5V 5.5V")
    :lamp(_) if given.resistance is none => ("resistance", "15mohm")
    else => none
  }
}

pub fn Reading.voltage(self) -> big.Integer {
  claim result.value() == @supplied - @lost.value()

  big.Integer.from_int(@supplied).sub(@lost)
}

pub fn Reading.is_low(self) -> Bool {
  claim result == (@supplied - @lost.value() < @range.least)

  @voltage().compare(big.Integer.from_int(@range.least)) < 0
}

pub fn Reading.is_high(self) -> Bool { @supplied > @range.most }
