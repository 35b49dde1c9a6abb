// Reads a sketch: its declarations, the line "drawing:", and then the drawing.
import ./declarations
import ./legend { Legend, Part, Supply }
import ./settings { Settings }
import ./source { Mistake, Place }

pub data Piece { place: Place, symbol: Char, part: Part }

// The pieces are in reading order, and other modules name a piece by its index.
pub type Sketch {
  pub readonly supplies: List<Supply>,
  pub readonly pieces: List<Piece>,
  settings_by_symbol: Map<Char, Settings>,
}
  claim are_in_reading_order(@pieces) and are_apart(@pieces)
  claim has_each_controller_once(@pieces)
  claim every piece in @pieces {
    if piece.part is :feed(supply) { legend.is_listed_once(@supplies, supply) }
  }

// So a lower index is earlier in the drawing, which orders the chains and settles a tie of feeds.
spec fn are_in_reading_order(pieces: [Piece]) -> Bool {
  every later in 0..pieces.size {
    every earlier in 0..later {
      (pieces[earlier].place.line, pieces[earlier].place.column)
        <= (pieces[later].place.line, pieces[later].place.column)
    }
  }
}

// Two pieces share a place only if they're the cables of a crossing.
pub spec fn are_apart(pieces: [Piece]) -> Bool {
  every later in 0..pieces.size {
    every earlier in 0..later {
      pieces[earlier].place != pieces[later].place
        or is_crossing(pieces[earlier].part, pieces[later].part)
    }
  }
}

spec fn is_crossing(first: Part, second: Part) -> Bool {
  first is :wire(:horizontal, _) and second is :wire(:vertical, _)
}

pub spec fn has_each_controller_once(pieces: [Piece]) -> Bool {
  every later in 0..pieces.size {
    every earlier in 0..later {
      if pieces[earlier].part is :controller(one) and pieces[later].part is :controller(other) {
        one.name != other.name
      }
    }
  }
}

pub fn Sketch.settings(self, piece: Size) -> Settings { @settings_of(@pieces[piece].symbol) }

pub fn Sketch.settings_of(self, symbol: Char) -> Settings {
  @settings_by_symbol.get(symbol) else Settings {}
}

pub fn parse(text: Str) -> Sketch {
  lines = text.lines()
  source.check_comments(lines)
  heading = source.find_heading(lines, declarations.heading)
    else fail Mistake { message: "expected a line that says 'drawing:', above the drawing" }
  declared = declarations.parse(lines[..heading])
  pieces = parse_drawing(lines, heading + 1, declared.legend)
  if not pieces.any(piece => piece.part is :lamp(_)) {
    fail Mistake { message: "the drawing has no lamps" }
  }

  check_controllers(pieces)
  Sketch { supplies: declared.legend.supplies(), pieces, settings_by_symbol: declared.settings }
}

spec fn stands_before_comment(piece: Piece, lines: [Str]) -> Bool {
  1 <= piece.place.line <= lines.size
    and source.without_comment(lines[piece.place.line - 1])
        .trim_end()
        .char_list()
        .get(piece.place.column - 1)
      == piece.symbol
}

fn parse_drawing(lines: [Str], first_row: Size, symbols: Legend) -> List<Piece> {
  claim if succeeds { are_in_reading_order(result) and are_apart(result) }
  claim if succeeds {
    every piece in result {
      if piece.part is :feed(supply) { symbols.declares(supply) }
    }
  }

  // Nothing in a comment is drawn.
  claim if succeeds {
    every piece in result { stands_before_comment(piece, lines) }
  }

  var pieces = List<Piece>()
  for index in first_row..lines.size {
    row = source.without_comment(lines[index])
    for offset, symbol in row.trim_end().char_list() {
      invariant every piece in pieces {
        piece.place.line <= index
          or (piece.place.line == index + 1 and piece.place.column <= offset)
      }

      place = Place { line: index + 1, column: offset + 1 }
      spec before = pieces
      parts = parts_at(symbols, symbol, place)
      for added, part in parts {
        invariant pieces == before + parts[..added].map(each => Piece { place, symbol, part: each })

        pieces.push(Piece { place, symbol, part })
      }
    }
  }

  pieces
}

// Two chains with one name would have lamps that nothing tells apart.
fn check_controllers(pieces: [Piece]) {
  claim if succeeds { has_each_controller_once(pieces) }

  var drawn = Set<Char>()
  for piece in pieces {
    :controller(controller) = piece.part else continue
    if drawn.has(controller.name) {
      fail Mistake { place: piece.place, message: "controller {controller.name} is drawn twice" }
    }

    drawn.add(controller.name)
  }
}

fn parts_at(symbols: Legend, symbol: Char, place: Place) -> List<Part> {
  claim if succeeds {
    result.size <= 1 or (result.size == 2 and is_crossing(result[0], result[1]))
  }

  claim if succeeds {
    every part in result {
      if part is :feed(supply) { symbols.declares(supply) }
    }
  }

  if symbol == '\t' {
    fail Mistake { place, message: "a tab has no fixed width, so use spaces" }
  }

  symbols.parts(symbol)
    else fail Mistake { place, message: "'{symbol}' isn't wiring, and hasn't been declared" }
}
