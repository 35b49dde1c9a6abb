// The voltages, resistances and current limits that a sketch gives to its characters.
import ./legend { Legend, Part }
import ./source { Mistake, Place }
import ./units { Microohms, Picovolts, Rating }
import ./wiring

// The voltages that a lamp works on.
pub data Range { least: Picovolts, most: Picovolts }

// What's been said about one character. Only a supply has a voltage, and only a lamp has a range.
pub data Settings {
  voltage: Picovolts? = none,
  range: Range? = none,
  resistance: Microohms? = none,
  limit: Rating? = none,
}

pub type Properties { by_symbol: Map<Char, Settings> }

pub fn Properties.get(self, symbol: Char) -> Settings { @by_symbol.get(symbol) else Settings {} }

table Keyword | example: Str {
  volts       | "'volts A 5V' or 'volts o 4.5V 5.5V'"
  resistance  | "'resistance o 15mohm' or 'resistance -| 0.5m 1.5mm2'"
  limit       | "'limit o= 5A'"
}

pub fn is_keyword(word: Str) -> Bool { Keyword.from_name(word) is not none }

type Value = voltage(Picovolts) | range(Range) | resistance(Microohms) | limit(Rating)

// Reads the lines that the legend passed over. They may stand above the characters that they name.
pub fn parse(lines: [Str], symbols: Legend) -> Properties {
  var by_symbol = Map<Char, Settings>(), given = Set<(Char, Keyword)>()
  source.each_declaration(lines, (place, words) => {
    keyword = Keyword.from_name(words[0]) else return
    value = parse_value(keyword, words, place)
    for symbol in words[1].chars {
      some([part, ..]) = symbols.parts(symbol)
        else fail Mistake { place, message: "'{symbol}' isn't wiring, and hasn't been declared" }
      if misfit(part, value) is some(reason) {
        fail Mistake { place, message: "'{symbol}' {reason}" }
      }

      if given.has((symbol, keyword)) {
        fail Mistake { place, message: "'{symbol}' is given its {keyword.name} twice" }
      }

      given.add((symbol, keyword))
      by_symbol.get_or_insert(symbol, Settings {}).set(value)
    }
  })

  Properties { by_symbol }
}

fn Settings.set(edit self, value: Value) {
  match value {
    :voltage(voltage) => @voltage = voltage
    :range(range) => @range = range
    :resistance(resistance) => @resistance = resistance
    :limit(limit) => @limit = limit
  }
}

// Says why a part can't be given this value, or returns none if it can.
fn misfit(part: Part, value: Value) -> Text? {
  if not wiring.carries(part, :power) { return "carries no power" }
  match (part, value) {
    (:wire(_, _) | :arrow(_), :voltage(_) | :range(_)) => "is wiring, so it can't be given volts"
    (:lamp(_), :voltage(_)) => "is a lamp, so it takes two voltages, its least and its most"
    (:feed(_), :range(_)) => "is a supply, so it takes one voltage"
    else => none
  }
}

fn parse_value(keyword: Keyword, words: [Str], place: Place) -> Value {
  match (keyword, words[1..]) {
    (:volts, [_, voltage]) => :voltage(parse_voltage(voltage, place))
    (:volts, [_, least, most]) => :range(parse_range(least, most, place))
    (:resistance, [_, word]) =>
      :resistance(units.parse_resistance(word) else fail bad_number(word, "ohm or mohm", place))
    (:resistance, [_, length, area]) => :resistance(parse_cable(length, area, place))
    (:limit, [_, limit]) => :limit(legend.parse_rating(limit, place))
    else => fail Mistake { place, message: "expected a line like {keyword.example}" }
  }
}

fn parse_voltage(word: Str, place: Place) -> Picovolts {
  units.parse_voltage(word) else fail bad_number(word, "V", place)
}

fn parse_range(least: Str, most: Str, place: Place) -> Range {
  range = Range { least: parse_voltage(least, place), most: parse_voltage(most, place) }
  if range.least > range.most {
    fail Mistake { place, message: "the least voltage, {least}, is above the most, {most}" }
  }

  range
}

fn parse_cable(length_word: Str, area_word: Str, place: Place) -> Microohms {
  length = units.parse_plain(length_word, "m") else fail bad_number(length_word, "m", place)
  area = units.parse_plain(area_word, "mm2") else fail bad_number(area_word, "mm2", place)
  if area == 0 {
    fail Mistake { place, message: "a cable's area can't be zero" }
  }

  units.cable_resistance(length, area)
}

fn bad_number(word: Str, unit: Str, place: Place) -> Mistake {
  number = "a number from 0 to 10000 with at most three decimals"
  Mistake { place, message: "'{word}' isn't {number}, followed by {unit}" }
}
