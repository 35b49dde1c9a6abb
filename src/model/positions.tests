// The model of `numbers`, `map` and `paint`.
import server/scenarios { CommandResult }
import /src/commands/runner { lightstrip }
import ./walls { Cell, Laid, Wall, wall_size }

// Counts the columns to the left of a cell that have a lamp, and the rows above it.
fn position_among(lamps: [Laid], cell: Cell) -> (Int, Int) {
  x = Set.of(lamps.map(lamp => lamp.cell.1)).count(column => column < cell.1)
  y = Set.of(lamps.map(lamp => lamp.cell.0)).count(row => row < cell.0)
  (x, y)
}

pub fn check_map(wall: Wall) {
  lamps = wall.lamps()
  var expected = "controller,number,x,y,line,column\n"
  for lamp in lamps {
    (x, y) = position_among(lamps, lamp.cell)
    (line, column) = wall.line_and_column(lamp.cell)
    expected.add("{lamp.controller},{lamp.number},{x},{y},{line},{column}\n")
  }

  expect lightstrip(:map, wall.drawn()) == CommandResult { stdout: expected }
}

// Every position gets a color of its own, whose three values differ.
pub fn check_paint(wall: Wall) {
  lamps = wall.lamps()
  (width, height) = position_among(lamps, (wall_size, wall_size))
  var colors = "", rows = ""
  for y in 0..height {
    for x in 0..width {
      symbol = Char.of(u32(0x100 + y * wall_size + x)) else panic("these are Latin letters")
      colors.add("color {symbol} {x.hex(2)}{(100 + y).hex(2)}ff\n")
      rows.push_char(symbol)
    }

    rows.add("\n")
  }

  var expected = "controller,number,first,second,third\n"
  for lamp in lamps {
    (x, y) = position_among(lamps, lamp.cell)
    values = if lamp.fitting is :small_lamp { "{100 + y},{x},255" } else { "{x},{100 + y},255" }
    expected.add("{lamp.controller},{lamp.number},{values}\n")
  }

  flag = "{colors}picture:\n{rows}"
  expect lightstrip(:paint, wall.drawn(), flag) == CommandResult { stdout: expected }
}

pub fn check_numbers(wall: Wall) {
  lamps = wall.lamps()
  labels = lamps.map(lamp => if wall.strips.size > 1 {
    "{lamp.controller}:{lamp.number}"
  } else {
    "{lamp.number}"
  })

  label_width = 1 + (labels.map(label => label.size).max() else 0)
  (width, height) = position_among(lamps, (wall_size, wall_size))
  var rows = List.filled(height, List.filled(width, " ".repeat(label_width)))
  for index, lamp in lamps {
    (x, y) = position_among(lamps, lamp.cell)
    rows[y][x] = labels[index].pad_start(label_width)
  }

  var expected = "The grid is {width} wide and {height} high.\n"
  for row in rows { expected.add("{row.join("").trim_end()}\n") }
  answer = lightstrip(:numbers, wall.drawn())
  expect answer.exit_code == 0
  expect answer.stdout.cut_text("\n\n").1 == expected
}
