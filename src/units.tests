test "a rating is in amps or milliamps" {
  expect parse_current("60mA") == 60_000
  expect parse_current("13.5mA") == 13_500
  expect parse_current("2.5A") == 2_500_000
  expect parse_current("0A") == 0
}

test "a rating that can't be held exactly is refused" {
  expect parse_current(each("", "60", "A", "mA", "5W", "1MA", "-1A", "0.0001mA", "9999999999999A"))
    is none
}

test "a current is never rounded" {
  expect current_text(0) == "0.000 A"
  expect current_text(2_060_000) == "2.060 A"
  expect current_text(2_000_001) == "2.000001 A"
}

test "a rating reads back from its text" (rating: Rating) {
  expect parse_current(current_text(rating).replace(" ", "")) == rating
}

test "only a current may have a sign, an exponent or more zeros" {
  number = each("+5", "5e0", "5.0000000")
  expect parse_current("{number}A") == 5_000_000 and parse_current("{number}mA") == 5000
  expect parse_voltage("{number}V") is none and parse_resistance("{number}ohm") is none
}

test "a number runs from 0 to 10000, with at most three decimals" {
  expect parse_plain("0m", "m") == 0
  expect parse_plain("0.001m", "m") == 1
  expect parse_plain("1.5mm2", "mm2") == 1500
  expect parse_plain(each("10000m", "10000.000m"), "m") == 10_000_000
  expect parse_plain(each("10000.001m", "99999999999999999999m", "0.0001m", "1.0000m"), "m") is none
}

test "a number is plain digits, and has its unit" {
  expect parse_voltage(each("", "5", "V", ".V", "5v", "5mV", "1.2.3V", "1,5V")) is none
  expect parse_voltage(each("-1V", "-0V", "+5V", "1e1V")) is none
  expect parse_voltage("4.5V") == 4_500_000_000_000
}

test "a resistance is in ohms or milliohms, and the limits are on the number as written" {
  expect parse_resistance(each("15mohm", "0.015ohm")) == 15_000
  expect parse_resistance("0.001mohm") == 1
  expect parse_resistance("10000ohm") == 10_000_000_000
  expect parse_resistance(each("10001mohm", "0.0001ohm", "mohm", "1kohm", "1m")) is none
}

test "a cable's resistance is rounded up to a micro-ohm" {
  expect cable_resistance(1000, 1000) == 35_000
  expect cable_resistance(500, 750) == 23_334
  expect cable_resistance(0, 1) == 0
  expect cable_resistance(1, 10_000_000) == 1
  expect cable_resistance(10_000_000, 1) == 350_000_000_000
}

test "a voltage is shown rounded down, and never below zero" {
  expect voltage_text(big.Integer.from_int(4_400_000_000_000)) == "4.400 V"
  expect voltage_text(big.Integer.from_int(12_009_999_999_999)) == "12.009 V"
  expect voltage_text(big.Integer.from_int(each(0, -1, -10)).pow(51)) == "0.000 V"
}
