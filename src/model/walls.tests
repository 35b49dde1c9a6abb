// Lays random strips as an installer would, and draws them. The rest of the model works from what
// was laid, and never looks at the drawing.
import random
import /src/helpers { first_row_line, sketch_of }

pub table Heading | across: Int | down: Int | arrow: Char | backward: Char {
  east            | 1           | 0         | '>'         | '<'
  south           | 0           | 1         | 'v'         | '^'
  west            | -1          | 0         | '<'         | '>'
  north           | 0           | -1        | '^'         | 'v'
}

pub table Fitting | symbol: Char | microamps: Int {
  large_lamp      | 'o'          | 60_000
  small_lamp      | '*'          | 12_500
  feed_a          | 'A'          | 0
  feed_b          | 'B'          | 0
  joint           | '+'          | 0
  crossing        | '#'          | 0
}

// A lamp that's laid in place of cable touches the fittings on both sides of it.
pub type Cable = plain | arrow | signal_only | lamp

// Lays one length of cable, with a fitting at its end. If there's a fitting there already, it lays
// a power wire to that one, and stays where it is. But it goes straight over a crossing.
pub data Move { heading: Heading, cable: Cable, fitting: Fitting }

// Controller D's strip starts in the middle of the wall, and C's in a free spot beside that strip.
pub data Job { first: List<Move>, second: List<Move>?, spot: u8 }

// A row and a column, so that cells sort in reading order.
pub type Cell = (Int, Int)

// A crossing has two nodes, and any other cell has one.
pub data Node { cell: Cell, is_underpass: Bool = false }

pub data Laid { cell: Cell, fitting: Fitting, controller: Char, number: Int }

pub const wall_size = 13
pub const supply_ratings: List<(Char, Int)> = [('A', 200_000), ('B', 120_000)]

// All that a wall is drawn with, and a few characters that mean nothing there.
pub const alphabet = " \n-|+#=:~!<>^vo*ABCD09."

pub data Wall {
  symbols: Map<Cell, Char> = Map(),
  nodes: Set<Node> = Set(),
  strips: List<(Cell, List<Laid>)> = [],
  feeds: List<Cell> = [],
  power: List<(Node, Node)> = [],
  arrows: List<(Cell, Heading)> = [],
  ends: List<Cell> = [],
  settings: List<Text> = [],         // These lines come first in the sketch.
  comments: Map<Int, Text> = Map(),  // By row. Each includes its "//", and any gap before that.
}

pub fn Heading.from(self, cell: Cell, steps: Int) -> Cell {
  (cell.0 + steps * @down, cell.1 + steps * @across)
}

fn is_on_wall(cell: Cell) -> Bool { 0 <= cell.0 < wall_size and 0 <= cell.1 < wall_size }

fn Wall.lay_strip(edit self, controller: Char, first_number: Int, start: Cell, moves: [Move]) {
  @symbols[start] = controller
  var here = Node { cell: start }, heading = Heading.east, fitted = List<(Cell, Fitting)>()
  @nodes.add(here)
  for move in moves {
    if @symbols[here.cell] != '#' { heading = move.heading }
    (between, end) = (heading.from(here.cell, 1), heading.from(here.cell, 2))
    if @symbols.has(between) or not is_on_wall(end) { continue }

    is_level = heading.down == 0
    is_free = not @symbols.has(end)
    if is_free { @symbols[end] = move.fitting.symbol }
    next = Node { cell: end, is_underpass: @symbols[end] == '#' and not is_level }
    if @nodes.has(next) {
      @symbols[between] = if is_level { '=' } else { ':' }
      @wire_power(between, [here, next])
      continue
    }

    @symbols[between] = match move.cable {
      :plain => if is_level { '-' } else { '|' }
      :signal_only => if is_level { '~' } else { '!' }
      :arrow => heading.arrow
      :lamp => 'o'
    }

    if move.cable is :arrow { @arrows.push((between, heading)) }
    if move.cable is not :signal_only { @wire_power(between, [here, next]) }
    if move.cable is :lamp { fitted.push((between, :large_lamp)) }
    if is_free { fitted.push((end, move.fitting)) }
    @nodes.add(next)
    here = next
  }

  var lamps = List<Laid>()
  for (cell, fitting) in fitted {
    if fitting is :feed_a | :feed_b { @feeds.push(cell) }
    if fitting is :large_lamp | :small_lamp {
      lamps.push(Laid { cell, fitting, controller, number: first_number + lamps.size })
    }
  }

  @strips.push((start, lamps))
  @ends.push(here.cell)
}

fn Wall.wire_power(edit self, cable: Cell, ends: [Node]) {
  for end in ends {
    if @symbols[end.cell] is not 'C' | 'D' { @power.push((Node { cell: cable }, end)) }
  }
}

pub fn wall_of(job: Job) -> Wall {
  // Every wall begins with a lamp, since a sketch has to have one.
  opening: List<Move> = [Move { heading: :east, cable: :arrow, fitting: :large_lamp }]
  var wall = Wall {}
  wall.lay_strip('D', 100, (6, 6), opening + job.first)
  spots = wall.nodes.keys()
    .flat_map(node => Heading.all.map(heading => heading.from(node.cell, 2)))
    .filter(cell => is_on_wall(cell) and not wall.symbols.has(cell))
  if job.second is some(moves) and not spots.is_empty() {
    wall.lay_strip('C', 0, spots[Int(job.spot) % spots.size], moves)
  }

  wall
}

pub fn Wall.lamps(self) -> List<Laid> {
  @strips.sorted_by(((start, _)) => start).flat_map(((_, lamps)) => lamps)
}

pub fn Wall.drawn(self) -> Text {
  var rows = List.filled(wall_size, Text(""))
  for row in 0..wall_size {
    for column in 0..wall_size { rows[row].push_char(@symbols.get((row, column)) else ' ') }
    if @comments.get(row) is some(comment) { rows[row] = rows[row].trim_end() + comment }
  }

  @settings.map(line => "{line}\n").join("") + sketch_of([rows.join("\n")])
}

// Returns the line and the column at which `drawn` puts a cell.
pub fn Wall.line_and_column(self, cell: Cell) -> (Int, Int) {
  (@settings.size + first_row_line + cell.0, cell.1 + 1)
}

pub fn Wall.place_of(self, cell: Cell) -> Text {
  (line, column) = @line_and_column(cell)
  "{line}:{column}"
}

// Generated jobs tend to be short, so their strips seldom meet. These are long.
pub fn crowded_walls() -> List<Wall> {
  var rng = random.new(1)
  List.filled_by(60, _ => {
    first = random_moves(edit rng)
    second = random_moves(edit rng)
    wall_of(Job { first, second, spot: u8(rng.below(256)) })
  })
}

fn random_moves(edit rng: random.Rng) -> List<Move> {
  List.filled_by(40, _ => Move {
    heading: Heading.all[rng.below(Heading.all.size)],
    cable: Cable.all[rng.below(Cable.all.size)],
    fitting: Fitting.all[rng.below(Fitting.all.size)],
  })
}

pub fn Wall.has_crossed_strips(self) -> Bool {
  @nodes.any(node => node.is_underpass and @nodes.has(Node { cell: node.cell }))
}

pub fn Wall.is_free(self, cell: Cell, neighbors: Int) -> Bool {
  is_on_wall(cell)
    and not @symbols.has(cell)
    and Heading.all.count(side => @symbols.has(side.from(cell, 1))) == neighbors
}
