// Reads the lines above a drawing. Each gives a character its meaning, or gives some a setting.
import ./legend { ChannelOrder, Controller, LampType, Legend, Part, Supply }
import ./settings { Range, Setting, Settings }
import ./source { Mistake, Place }
import ./units { Microohms, Picovolts, Rating }

pub data Declarations { legend: Legend, settings: Map<Char, Settings> }

// The line that ends the declarations.
pub const heading = "drawing:"

type Gives = meaning | setting

table Keyword | gives: Gives | example: Str {
  lamp        | :meaning     | "'lamp o 60mA' or 'lamp o 60mA GRB'"
  supply      | :meaning     | "'supply A 10A'"
  controller  | :meaning     | "'controller C' or 'controller C from 100'"
  volts       | :setting     | "'volts A 5V' or 'volts o 4.5V 5.5V'"
  resistance  | :setting     | "'resistance o 15mohm' or 'resistance -| 0.5m 1.5mm2'"
  limit       | :setting     | "'limit o= 5A'"
}

// A setting may stand above the characters that it names, so all the meanings are read first.
pub fn parse(lines: [Str]) -> Declarations {
  symbols = parse_legend(lines)
  by_symbol = parse_settings(lines, symbols)
  Declarations { legend: symbols, settings: by_symbol }
}

fn parse_keyword(word: Str, place: Place) -> Keyword {
  Keyword.from_name(word) else {
    names = Keyword.all.map(keyword => "'{keyword.name}'").join(", ")
    fail Mistake { place, message: "expected {names} or '{heading}'" }
  }
}

fn malformed(keyword: Keyword, place: Place) -> Mistake {
  Mistake { place, message: "expected a line like {keyword.example}" }
}

fn parse_legend(lines: [Str]) -> Legend {
  var symbols = Legend.new()
  source.each_declaration(lines, (place, words) => {
    keyword = parse_keyword(words[0], place)
    if keyword.gives is not :meaning { return }
    (symbol, part) = parse_meaning(keyword, words, place)
    symbols.declare(symbol, part, place)
  })

  symbols
}

fn parse_meaning(keyword: Keyword, words: [Str], place: Place) -> (Char, Part) {
  name = source.parse_symbol(words.get(1) else fail malformed(keyword, place), place)
  part: Part = match (keyword, words[2..]) {
    (:lamp, [rating]) => :lamp(LampType { rating: parse_rating(rating, place), order: :rgb })
    (:lamp, [rating, order]) =>
      :lamp(LampType { rating: parse_rating(rating, place), order: parse_order(order, place) })
    (:supply, [rating]) => :feed(Supply { name, rating: parse_rating(rating, place) })
    (:controller, []) => :controller(Controller { name, first_number: 0 })
    (:controller, ["from", number]) =>
      :controller(Controller { name, first_number: parse_number(number, place) })
    else => fail malformed(keyword, place)
  }

  (name, part)
}

fn parse_rating(word: Str, place: Place) -> Rating {
  units.parse_current(word)
    else fail Mistake { place, message: "'{word}' isn't a current, such as 60mA or 2.5A" }
}

fn parse_order(word: Str, place: Place) -> ChannelOrder {
  ChannelOrder.from_name(word.lower_ascii())
    else fail Mistake { place, message: "'{word}' isn't a channel order, such as RGB or GRB" }
}

fn parse_number(word: Str, place: Place) -> Size {
  if word.parse_digits(10) is some(digits) and Size.of(digits) is some(number) { return number }
  fail Mistake { place, message: "'{word}' isn't a lamp number, such as 0 or 100" }
}

fn parse_settings(lines: [Str], symbols: Legend) -> Map<Char, Settings> {
  var by_symbol = Map<Char, Settings>(), given = Set<(Char, Keyword)>()
  source.each_declaration(lines, (place, words) => {
    keyword = parse_keyword(words[0], place)
    if keyword.gives is not :setting { return }
    setting = parse_setting(keyword, words, place)
    for symbol in words[1].chars {
      some([part, ..]) = symbols.parts(symbol)
        else fail Mistake { place, message: "'{symbol}' isn't wiring, and hasn't been declared" }
      if setting.misfit(part) is some(reason) {
        fail Mistake { place, message: "'{symbol}' {reason}" }
      }

      if given.has((symbol, keyword)) {
        fail Mistake { place, message: "'{symbol}' is given its {keyword.name} twice" }
      }

      given.add((symbol, keyword))
      by_symbol.get_or_insert(symbol, Settings {}).set(setting)
    }
  })

  by_symbol
}

fn parse_setting(keyword: Keyword, words: [Str], place: Place) -> Setting {
  match (keyword, words[1..]) {
    (:volts, [_, voltage]) => :voltage(parse_voltage(voltage, place))
    (:volts, [_, least, most]) => :range(parse_range(least, most, place))
    (:resistance, [_, word]) =>
      :resistance(units.parse_resistance(word) else fail bad_number(word, "ohm or mohm", place))
    (:resistance, [_, length, area]) => :resistance(parse_cable(length, area, place))
    (:limit, [_, limit]) => :limit(parse_rating(limit, place))
    else => fail malformed(keyword, place)
  }
}

fn parse_voltage(word: Str, place: Place) -> Picovolts {
  units.parse_voltage(word) else fail bad_number(word, "V", place)
}

fn parse_range(least: Str, most: Str, place: Place) -> Range {
  range = Range { least: parse_voltage(least, place), most: parse_voltage(most, place) }
  if range.least > range.most {
    fail Mistake { place, message: "the least voltage, {least}, is above the most, {most}" }
  }

  range
}

fn parse_cable(length_word: Str, area_word: Str, place: Place) -> Microohms {
  length = units.parse_plain(length_word, "m") else fail bad_number(length_word, "m", place)
  area = units.parse_plain(area_word, "mm2") else fail bad_number(area_word, "mm2", place)
  if area == 0 {
    fail Mistake { place, message: "a cable's area can't be zero" }
  }

  units.cable_resistance(length, area)
}

fn bad_number(word: Str, unit: Str, place: Place) -> Mistake {
  number = "a number from 0 to 10000 with at most three decimals"
  Mistake { place, message: "'{word}' isn't {number}, followed by {unit}" }
}
