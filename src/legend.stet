// What each character in a drawing stands for. The wiring is built in, and the lines above the
// drawing declare its lamps, supplies and controllers.
import ./source { Direction, Mistake, Place }
import ./units { Rating }

// The order in which a lamp expects its red, green and blue values.
pub type ChannelOrder = rgb | rbg | grb | gbr | brg | bgr

pub data LampType { rating: Rating, order: ChannelOrder }
pub data Supply { name: Char, rating: Rating }
pub data Controller { name: Char, first_number: Size }

pub type Shape = horizontal | vertical | joint
pub type Cores = both | signal_only | power_only

pub type Part =
  | wire(Shape, Cores)
  | arrow(Direction)
  | lamp(LampType)
  | feed(Supply)
  | controller(Controller)

pub type Circuit = signal | power

pub table carries(part: Part, circuit: Circuit) -> Bool {
  :wire(_, :power_only)  | :signal => false
  :wire(_, :signal_only) | :power  => false
  :controller(_)         | :power  => false
  _                      | _       => true
}

pub type Legend { declared: Map<Char, Part> }
  claim are_named_by_symbol(@declared)

spec fn are_named_by_symbol(declared: Map<Char, Part>) -> Bool {
  every symbol, part in declared {
    if part is :feed(supply) { supply.name == symbol }
  }
}

pub spec fn Legend.declares(self, supply: Supply) -> Bool {
  @declared.get(supply.name) is some(:feed(declared)) and declared == supply
}

// The list has this supply, and no other by its name.
pub spec fn is_listed_once(supplies: [Supply], supply: Supply) -> Bool {
  supplies.has(supply) and supplies.count(listed => listed.name == supply.name) == 1
}

pub fn Legend.new() -> Legend { Legend { declared: Map() } }

fn wiring_parts(symbol: Char) -> List<Part>? {
  match symbol {
    ' ' => []
    '-' => [:wire(:horizontal, :both)]
    '|' => [:wire(:vertical, :both)]
    '+' => [:wire(:joint, :both)]
    '#' => [:wire(:horizontal, :both), :wire(:vertical, :both)]
    '=' => [:wire(:horizontal, :power_only)]
    ':' => [:wire(:vertical, :power_only)]
    '~' => [:wire(:horizontal, :signal_only)]
    '!' => [:wire(:vertical, :signal_only)]
    '<' => [:arrow(:left)]
    '>' => [:arrow(:right)]
    '^' => [:arrow(:up)]
    'v' => [:arrow(:down)]
    else => none
  }
}

// Returns what a character draws, or none if it means nothing. A space has no parts, and a
// crossing has two.
pub fn Legend.parts(self, symbol: Char) -> List<Part>? {
  if @declared.get(symbol) is some(part) { [part] } else { wiring_parts(symbol) }
}

// Lists the supplies in the order that they were declared.
pub fn Legend.supplies(self) -> List<Supply> {
  claim every supply: Supply {
    if @declares(supply) { is_listed_once(result, supply) }
  }

  @declared.filter_map((_, part) => if part is :feed(supply) { supply } else { none })
}

// Gives a character its meaning, unless it has one already or is kept for something else.
pub fn Legend.declare(edit self, symbol: Char, part: Part, place: Place) {
  require if part is :feed(supply) { supply.name == symbol }

  if wiring_parts(symbol) is not none {
    fail Mistake { place, message: "'{symbol}' draws wiring, so choose another character" }
  }

  if symbol == '/' {
    fail Mistake { place, message: "'/' is kept for comments, so choose another character" }
  }

  if @declared.has(symbol) {
    fail Mistake { place, message: "'{symbol}' is declared twice" }
  }

  @declared[symbol] = part
}
