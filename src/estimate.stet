// Works out the current in each piece and the voltage at each lamp. It's an estimate, since it has
// each lamp draw from just one feed, by one way.
import big
import ./layout { Lamp }
import ./legend { Part }
import ./properties { Range, Settings }
import ./sketch { Sketch }
import ./source { Mistake }
import ./units { Picovolts }
import ./ways { Ways }

// A powered lamp's supply voltage, how much of it is lost on the way, and what the lamp works on.
// Enough lamps of the largest rating would overflow 128 bits.
pub data Reading { supplied: Picovolts, lost: big.Integer, range: Range }

// Each list has an item for each piece.
pub data Estimate { microamps: List<i128>, readings: List<Reading?> }

pub fn Estimate.of(drawn: Sketch, lamps: [Lamp], paths: Ways) -> Estimate {
  check_declared(drawn)
  microamps = paths.currents(lamps)
  lost = paths.totals(List.filled_by(drawn.pieces.size, piece => {
    big.Integer.from_i128(microamps[piece]).mul_int(drawn.settings(piece).resistance else 0)
  }))

  readings =
    List.filled_by(drawn.pieces.size, piece => reading_at(drawn, paths, piece, lost[piece]))
  Estimate { microamps, readings }
}

fn reading_at(drawn: Sketch, paths: Ways, piece: Size, lost: big.Integer) -> Reading? {
  if drawn.pieces[piece].part is not :lamp(_) { return none }
  reach = try paths.nearest[piece]
  supplied = drawn.settings(reach.feed).voltage else panic("every feed was checked for volts")
  range = drawn.settings(piece).range else panic("every lamp was checked for volts")
  Reading { supplied, lost, range }
}

// Refuses the first lamp or feed that lacks a setting that the sums need.
fn check_declared(drawn: Sketch) {
  for index, piece in drawn.pieces {
    (keyword, example) = first_missing(piece.part, drawn.settings(index)) else continue
    line = "{keyword} {piece.symbol} {example}"
    message = "'{piece.symbol}' has no {keyword}, so add a line like '{line}'"
    fail Mistake { place: piece.place, message }
  }
}

fn first_missing(part: Part, given: Settings) -> (Str, Str)? {
  match part {
    :feed(_) if given.voltage is none => ("volts", "5V")
    :lamp(_) if given.range is none => ("volts", "4.5V 5.5V")
    :lamp(_) if given.resistance is none => ("resistance", "15mohm")
    else => none
  }
}

pub fn Reading.voltage(self) -> big.Integer { big.Integer.from_int(@supplied).sub(@lost) }
pub fn Reading.is_low(self) -> Bool { @lost.sub_int(@supplied - @range.least).sign() > 0 }
pub fn Reading.is_high(self) -> Bool { @supplied > @range.most }
