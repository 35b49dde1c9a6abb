// The grid that pictures are laid over. A sketch isn't to scale, since cable and arrows take up
// room in it, so the grid has only the lines and columns of the drawing that hold a lamp.
import ./source { Place }

// Both are counted from 0, at the top left.
pub data Position { x: Size, y: Size }

pub type Grid { columns: List<Int>, lines: List<Int> }
  claim is_rising(@columns) and is_rising(@lines)

spec fn is_rising(numbers: [Int]) -> Bool {
  every later in 0..numbers.size {
    every earlier in 0..later { numbers[earlier] < numbers[later] }
  }
}

// The grid has just the lines and columns that hold a lamp.
pub spec fn Grid.is_around(self, lamps: [Place]) -> Bool {
  (every column: Int {
    @columns.has(column) == lamps.any(lamp => lamp.column == column)
  }) and every line: Int { @lines.has(line) == lamps.any(lamp => lamp.line == line) }
}

// This position is inside the grid, and stands for this place in the drawing.
pub spec fn Grid.locates(self, place: Place, position: Position) -> Bool {
  @columns.get(position.x) == place.column and @lines.get(position.y) == place.line
}

pub fn Grid.around(lamps: [Place]) -> Grid {
  claim result.is_around(lamps)

  Grid {
    columns: Set.of(lamps.map(place => place.column)).keys().sorted(),
    lines: Set.of(lamps.map(place => place.line)).keys().sorted(),
  }
}

pub fn Grid.width(self) -> Size { @columns.size }
pub fn Grid.height(self) -> Size { @lines.size }

// Takes the place of one of the lamps that the grid was made around.
pub fn Grid.position(self, lamp: Place) -> Position {
  proved require @columns.has(lamp.column), @lines.has(lamp.line)

  claim @locates(lamp, result)

  Position {
    x: @columns.partition_point(column => column < lamp.column),
    y: @lines.partition_point(line => line < lamp.line),
  }
}

// A picture is never mirrored or folded: positions are in the same order as the places on the wall.
pub proof fn keeps_order(
  lamp_grid: Grid,
  one: Place,
  at_one: Position,
  other: Place,
  at_other: Position,
) {
  require lamp_grid.locates(one, at_one), lamp_grid.locates(other, at_other)

  claim (at_one.x < at_other.x) == (one.column < other.column)
  claim (at_one.y < at_other.y) == (one.line < other.line)
}

// The grid's size is just enough for the positions that stand for a place.
pub proof fn size_is_exact(lamp_grid: Grid, position: Position) {
  claim (position.x < lamp_grid.width() and position.y < lamp_grid.height())
    == any place: Place { lamp_grid.locates(place, position) }

  if lamp_grid.columns.get(position.x) is some(column)
      and lamp_grid.lines.get(position.y) is some(line) {
    prove lamp_grid.locates(Place { line, column }, position)
  }
}

test "lines and columns with no lamp are left out" {
  lamps = [(3, 9), (5, 2), (5, 9), (5, 4)].map(((line, column)) => Place { line, column })
  grid = Grid.around(lamps)
  expect grid.width() == 3 and grid.height() == 2
  expect lamps.map(lamp => grid.position(lamp).x) == [2, 0, 2, 1]
  expect lamps.map(lamp => grid.position(lamp).y) == [0, 1, 1, 1]
}
