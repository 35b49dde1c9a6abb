// Reads a sketch: a legend, the line "drawing:", and then the drawing.
import ./legend { Legend, Part, Supply }
import ./source { Mistake, Place }

pub data Piece { place: Place, part: Part }

// The pieces are in reading order, and other modules name a piece by its index.
pub data Sketch { supplies: List<Supply>, pieces: List<Piece> }

pub fn parse(text: Str) -> Sketch {
  lines = text.lines()
  heading = source.find_heading(lines, "drawing:")
    else fail Mistake { message: "expected a line that says 'drawing:', above the drawing" }
  symbols = legend.parse(lines[..heading])
  var pieces = List<Piece>()
  for index in heading + 1..lines.size {
    for offset, symbol in lines[index].trim_end().char_list() {
      place = Place { line: index + 1, column: offset + 1 }
      for part in parts_at(symbols, symbol, place) { pieces.push(Piece { place, part }) }
    }
  }

  if not pieces.any(piece => piece.part is :lamp(_)) {
    fail Mistake { message: "the drawing has no lamps" }
  }

  check_controllers(pieces)
  Sketch { supplies: symbols.supplies(), pieces }
}

// Two chains with one name would have lamps that nothing tells apart.
fn check_controllers(pieces: [Piece]) {
  var drawn = Set<Char>()
  for piece in pieces {
    :controller(controller) = piece.part else continue
    if drawn.has(controller.name) {
      fail Mistake { place: piece.place, message: "controller {controller.name} is drawn twice" }
    }

    drawn.add(controller.name)
  }
}

fn parts_at(symbols: Legend, symbol: Char, place: Place) -> List<Part> {
  if symbol == '\t' {
    fail Mistake { place, message: "a tab has no fixed width, so use spaces" }
  }

  symbols.parts(symbol)
    else fail Mistake { place, message: "'{symbol}' isn't wiring, and hasn't been declared" }
}
