// What the tests of several modules share.
import ./source { Mistake }

const header = """
  lamp o 60mA
  lamp * 12.5mA GRB

  supply A 200mA
  supply B 120mA

  controller C
  controller D from 100

  drawing:
  """

// The line that `sketch_of` puts its first row on.
pub const first_row_line = header.lines().size + 1

// Settings are padded to this many lines, so that adding one to a test moves none of its places.
const lines_for_settings = 20

// Makes a sketch whose drawing begins on line 11, so that "12:3" is its row 2 and column 3.
pub fn sketch_of(rows: [Str]) -> Text { "{header}\n{rows.join("\n")}\n" }

// Makes a sketch like `sketch_of`'s, with these settings too. Its drawing begins on line 31.
pub fn sketch_with(settings: [Str], rows: [Str]) -> Text {
  padding = "\n".repeat(lines_for_settings - settings.size)
  "{settings.map(line => "{line}\n").join("")}{padding}{sketch_of(rows)}"
}

// Returns the place and the message of the mistake that `attempt` fails with.
pub fn refusal<T>(attempt: fn() -> T fails Mistake) -> Text {
  _ = attempt() catch mistake {
    return if mistake.place is some(place) { "{place}: {mistake.message}" } else { mistake.message }
  }

  "accepted"
}

// Gives each line a comment or none, and any ending that an editor would show as a line break.
pub fn with_any_endings(lines: [Str], choices: [(Bool, LineEnd)]) -> Text {
  var text = ""
  for index, line in lines {
    (has_comment, end) = choices.get(index) else (false, LineEnd.lf)
    text.add("{line}{if has_comment { " // note" } else { "" }}{end.characters}")
  }

  text
}

pub table LineEnd | characters: Str {
  lf              | "\n"
  cr_lf           | "\r\n"
  cr              | "\r"
}
