// Voltages and resistances. They're kept in whole picovolts and micro-ohms, so that a resistance
// times a current in microamps is an exact voltage.
import big

pub type Picovolts = Int where it >= 0
pub type Microohms = Int where it >= 0

// A number from 0 to 10000 with at most three decimals, times 1000.
pub type Thousandths = Int where 0 <= it <= 10_000_000

type Number = Decimal(3)

const picovolts_per_millivolt = 1_000_000_000

// The resistance of a meter of copper cable, out and back, whose cores are 1 mm2 each.
const copper_microohms = 35_000

// Reads a number and its unit, such as "1.5mm2".
pub fn parse(text: Str, unit: Str) -> Thousandths? {
  digits = try text.strip_suffix(unit)

  // Number.read would also take a sign, an exponent or more zeros at the end.
  if not digits.bytes.all(byte => byte.is_digit() or byte == '.') { return none }
  if digits.cut('.').1 is some(decimals) and decimals.size > 3 { return none }
  Thousandths.of((try Number.read(digits)).units)
}

pub fn parse_voltage(text: Str) -> Picovolts? { (try parse(text, "V")) * picovolts_per_millivolt }

pub fn parse_resistance(text: Str) -> Microohms? {
  if parse(text, "mohm") is some(microohms) { return microohms }
  (try parse(text, "ohm")) * 1000
}

// The length is in meters and the area in mm2. The result is rounded up.
pub fn cable_resistance(length: Thousandths, area: Thousandths) -> Microohms {
  require area > 0

  (copper_microohms * length).ceil_div(area)
}

// Shows a voltage rounded down to the millivolt, or as zero if it's negative.
pub fn voltage_text(picovolts: big.Integer) -> Text {
  if picovolts.negative { return "0.000 V" }
  exact = picovolts.to_int() else panic("a lamp gets no more than its supply's voltage")
  millivolts = exact / picovolts_per_millivolt
  "{millivolts / 1000}.{(millivolts % 1000).zero_pad(3)} V"
}
