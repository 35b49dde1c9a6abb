import ./helpers { LineEnd, refusal, sketch_of }

fn places(text: Str) -> Text { parse(text).pieces.map(piece => "{piece.place}").join(" ") }

test "pieces are listed in reading order, and a crossing is two" {
  expect places(sketch_of(["C o", "", " #"])) == "11:1 11:3 13:2 13:2"
}

test "a column is a character, and not a byte" {
  expect places("lamp ● 1A\ndrawing:\n●●") == "3:1 3:2"
}

test "what an editor adds unseen is ignored" {
  expect places("\u{feff}lamp o 1A\r\ndrawing: // the wall\r\no \t\r\n\r\n") == "3:1"
}

test "a comment draws nothing, and needs no space before it" {
  comment = each("//", "//oA-", " \t// top step", "///", "// one // two", "//\t階段 é\r \t\r")
  expect places(sketch_of(["Co{comment}", comment, " o{comment}"])) == "11:1 11:2 13:2"
}

test "a comment is refused if more than blanks follow a carriage return in it" {
  rest = each("\r é", "\r\r\t/", " a\r b\r", "\r\u{c}", "\r\u{a0}")
  expect refusal(() => parse("lamp ● 1A\ndrawing:\n●● //{rest}\r\n"))
    == "3:4: this comment goes on after a carriage return, so end its line with LF or CR LF"
}

test "such a comment is named, and not a mistake that its hidden line leads to" {
  (text, place) = each(
    ("lamp o 1A\n// wall\rdrawing:\no", "2:1"),
    ("lamp o 1A\ndrawing: // wall\ro", "2:10"),
    ("limit o 1A\n// lamps\rlamp o 1A\ndrawing:\no", "2:1"),
  )
  expect refusal(() => parse(text)).starts_with("{place}: this comment goes on")
}

test "a comment may have a carriage return before it, and hold any other line break" {
  comment = each("\r// top", "// a\u{b}b\u{c}c\u{85}d\u{2028}e")
  expect places(sketch_of(["Co{comment}"])) == "11:1 11:2"
}

test "what stands before a comment is checked as usual" {
  expect refusal(() => parse(sketch_of(["C-// ooo"]))) == "the drawing has no lamps"
  expect refusal(() => parse(sketch_of(["C\to // tab"])))
    == "11:2: a tab has no fixed width, so use spaces"
  expect refusal(() => parse(sketch_of([each("Co/", "Co/ /", "Co/ // one slash")])))
    == "11:3: '/' isn't wiring, and hasn't been declared"
}

// The drawing is on line 4.
fn with_declaration(declaration: Str, row: Str) -> Text {
  "{declaration}\nlamp ● 1A\ndrawing:\n{row}"
}

test "a slash can't be declared, whether or not it's drawn" {
  declaration = each("lamp / 1A", "supply / 1A", "controller /", "controller / from 1 // main")
  row = each("●", "●/", "/●//top", "●-//●", "●-/// top", "● // ●")
  expect refusal(() => parse(with_declaration(declaration, row)))
    == "1:1: '/' is kept for comments, so choose another character"
}

test "a sketch needs a drawing with lamps" {
  expect refusal(() => parse("")) == "expected a line that says 'drawing:', above the drawing"
  expect refusal(() => parse(sketch_of(["C-A"]))) == "the drawing has no lamps"
}

test "a stray character is refused" {
  expect refusal(() => parse(sketch_of(["Co0"])))
    == "11:3: '0' isn't wiring, and hasn't been declared"
  expect refusal(() => parse(sketch_of(["\tCo"])))
    == "11:1: a tab has no fixed width, so use spaces"
}

test "a controller is drawn once" {
  expect refusal(() => parse(sketch_of(["Co Co"]))) == "11:4: controller C is drawn twice"
}

// Describes the pieces of a drawing of one row, or the mistake in it.
fn reading(row: Str) -> Text {
  text = with_declaration("", row)
  places(text) catch _ { refusal(() => parse(text)) }
}

fn any_row() -> Text {
  List.filled_by(3, _ => Text(each("●", "/", " ", "x"))).join("")
}

test "a comment doesn't change a row's reading" {
  row = any_row()
  comment = each(" //", " // ●", " ///", " // top", "//", "//●", "// top")

  // A stray slash that touches a comment becomes its start.
  if row.ends_with("/") and comment.starts_with("/") { return }

  expect reading(row + comment) == reading(row)
}

test "whatever character is declared, a row of it is read in full or refused" {
  form = each("lamp _ 1A", "supply _ 1A", "controller _")
  symbol = "{Char(u8(each(33..127)))}"
  marks: [Str] = [symbol, "●", "×"]
  for first in marks {
    for second in marks {
      for third in marks {
        row = "●{first}{second}{third}"
        drawn = parse(with_declaration(form.replace("_", symbol), row)) catch _ { continue }
        expect drawn.pieces.map(piece => "{piece.symbol}").join("") == row
      }
    }
  }
}

test "however its lines end, all of a sketch is read or it's refused" (
  choices: [(Bool, LineEnd); 7],
) {
  lines: [Str] = ["lamp o 1A", "", "limit o 2A", "drawing:", "oo+", "  |", "ooo"]
  drawn = parse(helpers.with_any_endings(lines, choices)) catch _ {
    expect choices.any(((_, end)) => end is :cr)
    return
  }

  expect drawn.pieces.map(piece => "{piece.symbol}").join("") == "oo+|ooo"
  expect drawn.settings(0).limit == 2_000_000
}
