// Reads a text picture, in which each character is a color. It may begin with colors of its own,
// which end at the line "picture:".
import ./grid { Position }
import ./source { Mistake, Place }

pub data Color { red: u8, green: u8, blue: u8 }

// A space has no color, and rows may differ in length.
pub data Picture { rows: List<List<Color?>> }

const standard_colors: List<(Char, u32)> = [
  ('.', 0x000000),
  ('r', 0xff0000),
  ('g', 0x00ff00),
  ('b', 0x0000ff),
  ('c', 0x00ffff),
  ('m', 0xff00ff),
  ('y', 0xffff00),
  ('w', 0xffffff),
]

fn Color.from_rgb(rgb: u32) -> Color {
  [_, red, green, blue] = rgb.be_bytes()
  Color { red, green, blue }
}

pub fn Picture.width(self) -> Size { @rows.map(row => row.size).max() else 0 }
pub fn Picture.height(self) -> Size { @rows.size }

pub fn Picture.color_at(self, position: Position) -> Color? {
  row = try @rows.get(position.y)
  try row.get(position.x)
}

pub fn parse(text: Str) -> Picture {
  lines = text.lines()
  heading = source.find_heading(lines, "picture:") else {
    // It's all rows, unless a comment has swallowed the heading.
    source.check_comments(lines)
    return parse_rows(lines, 0, parse_palette([]))
  }

  // Any line above the rows may have a comment, but the rows have none.
  first_row = heading + 1
  source.check_comments(lines[..first_row])
  parse_rows(lines, first_row, parse_palette(lines[..heading]))
}

fn parse_rows(lines: [Str], first_row: Size, palette: Map<Char, Color>) -> Picture {
  var rows = List<List<Color?>>()
  for index in first_row..lines.size {
    // Every row of a grid has a lamp, so a blank line can't be meant as one.
    if not lines[index].is_blank() { rows.push(parse_row(lines[index], index + 1, palette)) }
  }

  Picture { rows }
}

fn parse_palette(lines: [Str]) -> Map<Char, Color> {
  var palette = Map<Char, Color>()
  source.each_declaration(lines, (place, words) => {
    ["color", name, digits] = words
      else fail Mistake { place, message: "expected a line like 'color o ff8800'" }
    symbol = source.parse_symbol(name, place)
    if palette.has(symbol) {
      fail Mistake { place, message: "'{symbol}' is declared twice" }
    }

    palette[symbol] = parse_color(digits)
      else fail Mistake { place, message: "'{digits}' isn't six hex digits, such as ff8800" }
  })

  for (symbol, rgb) in standard_colors {
    if not palette.has(symbol) { palette[symbol] = Color.from_rgb(rgb) }
  }

  palette
}

fn parse_color(word: Str) -> Color? {
  digits = word.trim_prefix("#")
  if digits.size != 6 { return none }
  Color.from_rgb(u32(try digits.parse_digits(16)))
}

fn parse_row(text: Str, line: Int, palette: Map<Char, Color>) -> List<Color?> {
  var row = List<Color?>()
  for offset, symbol in text.trim_end().char_list() {
    if symbol != ' ' and not palette.has(symbol) {
      message = "'{symbol}' isn't a color (declare your own above a line that says 'picture:')"
      fail Mistake { place: Place { line, column: offset + 1 }, message }
    }

    row.push(palette.get(symbol))
  }

  row
}
