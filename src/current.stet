// Electric currents, which are kept in whole microamps so that totals are exact.

// What one lamp draws or one supply can give, in microamps.
pub type Rating = Int where it >= 0

type Amps = Decimal(6)
type Milliamps = Decimal(3)

// Reads a rating such as "60mA" or "2.5A".
pub fn parse(text: Str) -> Rating? {
  if text.strip_suffix("mA") is some(number) {
    return Rating.of((try Milliamps.read(number)).units)
  }

  Rating.of((try Amps.read(try text.strip_suffix("A"))).units)
}

// Shows a current in amps. It has three places, or more if that's what it takes not to round.
pub fn text(microamps: i128) -> Text {
  require microamps >= 0

  fraction = Int(microamps % 1_000_000)
  places = if fraction % 1000 == 0 { (fraction / 1000).zero_pad(3) } else { fraction.zero_pad(6) }
  "{microamps / 1_000_000}.{places} A"
}

test "a rating is in amps or milliamps" {
  expect parse("60mA") == 60_000
  expect parse("13.5mA") == 13_500
  expect parse("2.5A") == 2_500_000
  expect parse("0A") == 0
}

test "a rating that can't be held exactly is refused" {
  expect parse(each("", "60", "A", "mA", "5W", "1MA", "-1A", "0.0001mA", "9999999999999A")) is none
}

test "a current is never rounded" {
  expect text(0) == "0.000 A"
  expect text(2_060_000) == "2.060 A"
  expect text(2_000_001) == "2.000001 A"
}

test "a rating reads back from its text" (rating: Rating) {
  expect parse(text(rating).replace(" ", "")) == rating
}
