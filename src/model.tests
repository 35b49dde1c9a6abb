// Lays a random strip as an installer would, draws it, and checks that the program reads the
// drawing back as what was laid. The model never looks at the drawing.
import ./exports
import ./helpers { refusal, sketch_of }
import ./layout { Layout }
import ./loads { Loads }
import ./paint
import ./picture
import ./reports
import ./sketch

table Heading | across: Int | down: Int | arrow: Char | backward: Char {
  east        | 1           | 0         | '>'         | '<'
  south       | 0           | 1         | 'v'         | '^'
  west        | -1          | 0         | '<'         | '>'
  north       | 0           | -1        | '^'         | 'v'
}

table Fitting | symbol: Char | microamps: Int {
  large_lamp  | 'o'          | 60_000
  small_lamp  | '*'          | 12_500
  feed_a      | 'A'          | 0
  feed_b      | 'B'          | 0
  joint       | '+'          | 0
}

type Cable = plain | arrow | signal_only

// Lays one length of cable, with a fitting at its end. If there's a fitting there already, it lays
// a power wire to that one, and stays where it is.
data Move { heading: Heading, cable: Cable, fitting: Fitting }

// A row and a column, so that cells sort in reading order.
type Cell = (Int, Int)

const wall_size = 13
const start: Cell = (6, 6)

data Wall {
  symbols: Map<Cell, Char>,
  lamps: List<(Cell, Int)> = [],
  feeds: List<Cell> = [],
  power: List<(Cell, Cell)> = [],
  arrows: List<(Cell, Heading)> = [],
}

fn lay(moves: [Move]) -> Wall {
  var wall = Wall { symbols: Map.of_pairs([(start, 'D')]) }, here = start
  for move in moves {
    heading = move.heading
    between = (here.0 + heading.down, here.1 + heading.across)
    next = (between.0 + heading.down, between.1 + heading.across)
    if wall.symbols.has(between) or not (0 <= next.0 < wall_size and 0 <= next.1 < wall_size) {
      continue
    }

    is_level = heading.down == 0
    if wall.symbols.has(next) {
      wall.symbols[between] = if is_level { '=' } else { ':' }
      if next != start { wall.power.push((here, next)) }
      continue
    }

    wall.symbols[next] = move.fitting.symbol
    wall.symbols[between] = match move.cable {
      :plain => if is_level { '-' } else { '|' }
      :signal_only => if is_level { '~' } else { '!' }
      :arrow => heading.arrow
    }

    if move.cable is :arrow { wall.arrows.push((between, heading)) }
    if move.cable is not :signal_only and here != start { wall.power.push((here, next)) }
    if move.fitting is :feed_a | :feed_b { wall.feeds.push(next) }
    if move.fitting is :large_lamp | :small_lamp { wall.lamps.push((next, move.fitting.microamps)) }
    here = next
  }

  wall
}

// Every wall begins with a lamp, since a sketch has to have one.
fn wall_of(moves: List<Move>) -> Wall {
  first: List<Move> = [Move { heading: :east, cable: :arrow, fitting: :large_lamp }]
  lay(first + moves)
}

fn Wall.drawn(self) -> Text {
  var rows = List.filled(wall_size, Text(""))
  for row in 0..wall_size {
    for column in 0..wall_size { rows[row].push_char(@symbols.get((row, column)) else ' ') }
  }

  sketch_of([rows.join("\n")])
}

fn Wall.nearest_feed(self, lamp: Cell) -> Cell? {
  var within = Set.of([lamp])
  for _ in 0..@power.size {
    for (from, to) in @power.filter(((from, to)) => within.has(from) or within.has(to)) {
      within.extend([from, to])
    }

    if @feeds.filter(feed => within.has(feed)).min() is some(feed) { return feed }
  }

  none
}

test "the map has the lamps in the order that they were laid" (moves: List<Move>) {
  wall = wall_of(moves)
  var expected = "controller,number,x,y,line,column\n"
  for index, ((row, column), _) in wall.lamps {
    x = Set.of(wall.lamps.map(((cell, _)) => cell.1)).count(other => other < column)
    y = Set.of(wall.lamps.map(((cell, _)) => cell.0)).count(other => other < row)
    expected.add("D,{100 + index},{x},{y},{row + 11},{column + 1}\n")
  }

  expect exports.position_map(Layout.of(sketch.parse(wall.drawn())).lamps()) == expected
}

test "each feed has the lamps that are nearest to it" (moves: List<Move>) {
  wall = wall_of(moves)
  var numbers = Map<Cell?, List<Int>>(), microamps = Map<Cell?, Int>()
  for index, (lamp, rating) in wall.lamps {
    feed = wall.nearest_feed(lamp)
    numbers.get_or_insert(feed, []).push(100 + index)
    microamps.get_or_insert(feed, 0) += rating
  }

  drawn = sketch.parse(wall.drawn())
  totals = Loads.of(drawn, Layout.of(drawn).lamps())
  expect totals.unpowered.map(lamp => lamp.number) == (numbers.get(none) else [])
  expect totals.feeds.size == wall.feeds.size
  for index, feed in wall.feeds.sorted() {
    expect totals.feeds[index].lamps.map(lamp => lamp.number) == (numbers.get(feed) else [])
    expect totals.feeds[index].microamps == (microamps.get(feed) else 0)
  }
}

test "turning any one arrow around is refused at that arrow" (moves: List<Move>, choice: u8) {
  var wall = wall_of(moves)
  (cell, heading) = wall.arrows[Int(choice) % wall.arrows.size]
  wall.symbols[cell] = heading.backward
  expect refusal(() => Layout.of(sketch.parse(wall.drawn())))
    == "{cell.0 + 11}:{cell.1 + 1}: the signal enters this strip against its arrow"
}

const alphabet = " \n-|+#=:~!<>^vo*ABCD09."

test "a damaged sketch is refused, or has all its lamps" (
  moves: List<Move>,
  slips: List<(u16, u8)>,
) {
  var symbols = wall_of(moves).drawn().char_list()
  for (position, symbol) in slips.first_items(3) {
    symbols[symbols.size - 1 - Int(position) % symbols.size] =
      Char(alphabet[Int(symbol) % alphabet.size])
  }

  text = symbols.map(symbol => "{symbol}").join("")
  drawn = sketch.parse(text) catch _ { return }
  plan = Layout.of(drawn) catch _ { return }
  totals = Loads.of(drawn, plan.lamps())
  image = picture.parse("{"r".repeat(plan.grid.width())}\n".repeat(plan.grid.height()))
  lamp_count = drawn.pieces.count(piece => piece.part is :lamp(_))
  expect totals.feeds.sum(feed => feed.lamps.size) + totals.unpowered.size == lamp_count
  expect paint.values(image, plan.grid, plan.lamps()).size == lamp_count
  expect reports.load(totals).contains("UNPOWERED") == (totals.unpowered.size > 0)
  expect reports.numbers(plan)
      .lines()
      .last_items(plan.grid.height())
      .sum(row => row.words().count())
    == lamp_count
}
