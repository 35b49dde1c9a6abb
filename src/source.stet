// Places in the files that people write, and the mistakes that are found there.
import unicode

// Both are counted from 1, and a column is one character.
pub data Place { line: Int, column: Int }

pub type Direction = left | right | up | down

pub table Direction.opposite(self) -> Direction {
  :left  => :right
  :right => :left
  :up    => :down
  :down  => :up
}

pub fn Place.toward(self, direction: Direction) -> Place {
  match direction {
    :left => Place { ..self, column: @column - 1 }
    :right => Place { ..self, column: @column + 1 }
    :up => Place { ..self, line: @line - 1 }
    :down => Place { ..self, line: @line + 1 }
  }
}

pub Place is Shown {
  fn text(self) -> Text { "{@line}:{@column}" }
}

// Why a file is refused. There's no place if it's about the file as a whole.
pub data Mistake { place: Place? = none, message: Text }

spec fn has_slashes_at(line: [u8], at: Int) -> Bool {
  0 <= at < line.size - 1 and line[at] == '/' and line[at + 1] == '/'
}

// Returns what stands before the first "//", or the whole line if it has none.
pub fn without_comment(line: Str) -> Str {
  claim result.size <= line.size and result.bytes == line.bytes[..result.size]
  claim result.size == line.size or has_slashes_at(line, result.size)
  claim every at in 0..result.size { not has_slashes_at(line, at) }

  line.cut_text("//").0
}

// Adding a comment leaves a line as it was, unless it touches a slash at the line's end.
pub proof fn comment_is_ignored(line: Str, comment: Str, commented: Str) {
  require commented.bytes == line.bytes + ['/', '/'] + comment.bytes
  require line.bytes.last() != '/'
  claim without_comment(commented) == without_comment(line)
}

// A carriage return in the line's comment is followed by more than blanks.
spec fn hides_a_line(line: Str) -> Bool {
  any later in 0..line.size {
    line[later] is not ' ' | '\t' | '\r'
      and any at in without_comment(line).size..later { line[at] == '\r' }
  }
}

const blanks = ascii_set(" \t\r")

// Some editors show a bare carriage return as a line break. What follows one in a comment would
// then look like a line of its own, and be skipped without a word.
pub fn check_comments(lines: [Str]) {
  claim fails == any line in lines { hides_a_line(line) }

  for index, line in lines {
    before = without_comment(line)
    if line.bytes[before.size..].trim_end_chars(blanks).has('\r') {
      fail Mistake {
        place: Place { line: index + 1, column: before.char_count() + 1 },
        message: "this comment goes on after a carriage return, so end its line with LF or CR LF",
      }
    }
  }
}

// Returns the index of the line that ends a file's declarations.
pub fn find_heading(lines: [Str], heading: Str) -> Size? {
  lines.find_where(line => without_comment(line).trim() == heading)
}

// Calls `declare` with the words of each line, apart from blank lines and comments.
pub fn each_declaration(lines: [Str], declare: fn(Place, [Str]) fails Mistake) {
  for index, line in lines {
    words = without_comment(line).words().list()
    if not words.is_empty() { declare(Place { line: index + 1, column: 1 }, words) }
  }
}

// Reads a character that is being given a meaning. It has to be one column wide, or things that
// line up in an editor wouldn't line up for us.
pub fn parse_symbol(word: Str, place: Place) -> Char {
  if word.char_list() is [symbol]
      and unicode.char_width(symbol) == 1
      and not symbol.is_space()
      and not symbol.is_unsafe_to_print() {
    return symbol
  }

  fail Mistake { place, message: "'{word}' isn't a single character that is one column wide" }
}
