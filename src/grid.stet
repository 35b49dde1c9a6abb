// The grid that pictures are laid over. A sketch isn't to scale, since cable and arrows take up
// room in it, so the grid has only the lines and columns of the drawing that hold a lamp.
import ./source { Place }

// Both are counted from 0, at the top left.
pub data Position { x: Size, y: Size }

pub type Grid { columns: List<Int>, lines: List<Int> }

pub fn Grid.around(lamps: [Place]) -> Grid {
  Grid {
    columns: Set.of(lamps.map(place => place.column)).keys().sorted(),
    lines: Set.of(lamps.map(place => place.line)).keys().sorted(),
  }
}

pub fn Grid.width(self) -> Size { @columns.size }
pub fn Grid.height(self) -> Size { @lines.size }

// Takes the place of one of the lamps that the grid was made around.
pub fn Grid.position(self, lamp: Place) -> Position {
  Position {
    x: @columns.partition_point(column => column < lamp.column),
    y: @lines.partition_point(line => line < lamp.line),
  }
}

test "lines and columns with no lamp are left out" {
  lamps = [(3, 9), (5, 2), (5, 9), (5, 4)].map(((line, column)) => Place { line, column })
  grid = Grid.around(lamps)
  expect grid.width() == 3 and grid.height() == 2
  expect lamps.map(lamp => grid.position(lamp).x) == [2, 0, 2, 1]
  expect lamps.map(lamp => grid.position(lamp).y) == [0, 1, 1, 1]
}
