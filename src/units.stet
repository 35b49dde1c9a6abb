// Currents, voltages and resistances. They're kept in whole microamps, picovolts and micro-ohms, so
// that totals are exact, and a resistance times a current is an exact voltage.
import big

// What a lamp draws, a supply can give or a character may carry, in microamps.
pub type Rating = Int where it >= 0

pub type Picovolts = Int where it >= 0
pub type Microohms = Int where it >= 0

// A number from 0 to 10000 with at most three decimals, times 1000.
pub type Thousandths = Int where 0 <= it <= 10_000_000

type ThreePlaces = Decimal(3)
type SixPlaces = Decimal(6)

const picovolts_per_millivolt = 1_000_000_000

// The resistance of a meter of copper cable, out and back, whose cores are 1 mm2 each.
const copper_microohms = 35_000

// A Decimal's `read` takes a sign, an exponent and more zeros at the end. A current may have those,
// so "+60mA" and "1e0A" pass. Every other quantity goes through `parse_plain`, which refuses "+5V".
pub fn parse_current(text: Str) -> Rating? {
  if text.strip_suffix("mA") is some(milliamps) {
    return Rating.of((try ThreePlaces.read(milliamps)).units)
  }

  Rating.of((try SixPlaces.read(try text.strip_suffix("A"))).units)
}

// Reads plain digits with at most three decimals, and then their unit, as in "1.5mm2".
pub fn parse_plain(text: Str, unit: Str) -> Thousandths? {
  digits = try text.strip_suffix(unit)
  if not digits.bytes.all(byte => byte.is_digit() or byte == '.') { return none }
  if digits.cut('.').1 is some(decimals) and decimals.size > 3 { return none }
  Thousandths.of((try ThreePlaces.read(digits)).units)
}

pub fn parse_voltage(text: Str) -> Picovolts? {
  (try parse_plain(text, "V")) * picovolts_per_millivolt
}

pub fn parse_resistance(text: Str) -> Microohms? {
  if parse_plain(text, "mohm") is some(microohms) { return microohms }
  (try parse_plain(text, "ohm")) * 1000
}

// The length is in meters and the area in mm2. The result is rounded up.
pub fn cable_resistance(length: Thousandths, area: Thousandths) -> Microohms {
  require area > 0

  (copper_microohms * length).ceil_div(area)
}

// Shows a current in amps. It has three places, or more if that's what it takes not to round.
pub fn current_text(microamps: i128) -> Text {
  require microamps >= 0

  fraction = Int(microamps % 1_000_000)
  places = if fraction % 1000 == 0 { (fraction / 1000).zero_pad(3) } else { fraction.zero_pad(6) }
  "{microamps / 1_000_000}.{places} A"
}

// Shows a voltage rounded down to the millivolt, or as zero if it's negative.
pub fn voltage_text(picovolts: big.Integer) -> Text {
  if picovolts.negative { return "0.000 V" }
  exact = picovolts.to_int() else panic("a lamp gets no more than its supply's voltage")
  millivolts = exact / picovolts_per_millivolt
  "{millivolts / 1000}.{(millivolts % 1000).zero_pad(3)} V"
}
