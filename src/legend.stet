// What each character in a drawing stands for. The wiring is built in, and the lines above the
// drawing declare its lamps, supplies and controllers.
import ./properties
import ./source { Direction, Mistake, Place }
import ./units { Rating }

// The order in which a lamp expects its red, green and blue values.
pub type ChannelOrder = rgb | rbg | grb | gbr | brg | bgr

pub data LampType { rating: Rating, order: ChannelOrder }
pub data Supply { name: Char, rating: Rating }
pub data Controller { name: Char, first_number: Size }

pub type Shape = horizontal | vertical | joint
pub type Cores = both | signal_only | power_only

pub type Part =
  | wire(Shape, Cores)
  | arrow(Direction)
  | lamp(LampType)
  | feed(Supply)
  | controller(Controller)

pub type Legend { declared: Map<Char, Part> }
  claim are_named_by_symbol(@declared)

spec fn are_named_by_symbol(declared: Map<Char, Part>) -> Bool {
  every symbol, part in declared {
    if part is :feed(supply) { supply.name == symbol }
  }
}

pub spec fn Legend.declares(self, supply: Supply) -> Bool {
  @declared.get(supply.name) is some(:feed(declared)) and declared == supply
}

// The list has this supply, and no other by its name.
pub spec fn is_listed_once(supplies: [Supply], supply: Supply) -> Bool {
  supplies.has(supply) and supplies.count(listed => listed.name == supply.name) == 1
}

fn wiring_parts(symbol: Char) -> List<Part>? {
  match symbol {
    ' ' => []
    '-' => [:wire(:horizontal, :both)]
    '|' => [:wire(:vertical, :both)]
    '+' => [:wire(:joint, :both)]
    '#' => [:wire(:horizontal, :both), :wire(:vertical, :both)]
    '=' => [:wire(:horizontal, :power_only)]
    ':' => [:wire(:vertical, :power_only)]
    '~' => [:wire(:horizontal, :signal_only)]
    '!' => [:wire(:vertical, :signal_only)]
    '<' => [:arrow(:left)]
    '>' => [:arrow(:right)]
    '^' => [:arrow(:up)]
    'v' => [:arrow(:down)]
    else => none
  }
}

// Returns what a character draws, or none if it means nothing. A space has no parts, and a
// crossing has two.
pub fn Legend.parts(self, symbol: Char) -> List<Part>? {
  if @declared.get(symbol) is some(part) { [part] } else { wiring_parts(symbol) }
}

// Lists the supplies in the order that they were declared.
pub fn Legend.supplies(self) -> List<Supply> {
  claim every supply: Supply {
    if @declares(supply) { is_listed_once(result, supply) }
  }

  @declared.filter_map((_, part) => if part is :feed(supply) { supply } else { none })
}

// Reads the first lines of a sketch.
pub fn parse(lines: [Str]) -> Legend {
  var declared = Map<Char, Part>()
  source.each_declaration(lines, (place, words) => {
    if properties.is_keyword(words[0]) { return }
    (symbol, part) = parse_declaration(words, place)
    if wiring_parts(symbol) is not none {
      fail Mistake { place, message: "'{symbol}' draws wiring, so choose another character" }
    }

    if symbol == '/' {
      fail Mistake { place, message: "'/' is kept for comments, so choose another character" }
    }

    if declared.has(symbol) {
      fail Mistake { place, message: "'{symbol}' is declared twice" }
    }

    declared[symbol] = part
  })

  Legend { declared }
}

table Keyword | example: Str {
  lamp        | "'lamp o 60mA' or 'lamp o 60mA GRB'"
  supply      | "'supply A 10A'"
  controller  | "'controller C' or 'controller C from 100'"
}

const first_words = "'lamp', 'supply', 'controller', 'volts', 'resistance', 'limit' or 'drawing:'"

fn parse_declaration(words: [Str], place: Place) -> (Char, Part) {
  keyword = Keyword.from_name(words[0])
    else fail Mistake { place, message: "expected {first_words}" }
  malformed = Mistake { place, message: "expected a line like {keyword.example}" }
  name = source.parse_symbol(words.get(1) else fail malformed, place)
  part: Part = match (keyword, words[2..]) {
    (:lamp, [rating]) => :lamp(LampType { rating: parse_rating(rating, place), order: :rgb })
    (:lamp, [rating, order]) =>
      :lamp(LampType { rating: parse_rating(rating, place), order: parse_order(order, place) })
    (:supply, [rating]) => :feed(Supply { name, rating: parse_rating(rating, place) })
    (:controller, []) => :controller(Controller { name, first_number: 0 })
    (:controller, ["from", number]) =>
      :controller(Controller { name, first_number: parse_number(number, place) })
    else => fail malformed
  }

  (name, part)
}

pub fn parse_rating(word: Str, place: Place) -> Rating {
  units.parse_current(word)
    else fail Mistake { place, message: "'{word}' isn't a current, such as 60mA or 2.5A" }
}

fn parse_order(word: Str, place: Place) -> ChannelOrder {
  ChannelOrder.from_name(word.lower_ascii())
    else fail Mistake { place, message: "'{word}' isn't a channel order, such as RGB or GRB" }
}

fn parse_number(word: Str, place: Place) -> Size {
  if word.parse_digits(10) is some(digits) and Size.of(digits) is some(number) { return number }
  fail Mistake { place, message: "'{word}' isn't a lamp number, such as 0 or 100" }
}
