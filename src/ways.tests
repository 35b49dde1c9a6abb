import ./helpers { first_row_line, sketch_of }

fn ways_of(drawn: sketch.Sketch) -> Ways { Ways.of(PowerCircuit.of(drawn)) }

// Redraws a sketch with a digit for each piece, which is how many lamps it carries.
fn carried(rows: [Str]) -> List<Text> {
  drawn = sketch.parse(sketch_of(rows))
  microamps = ways_of(drawn).currents(layout.Layout.of(drawn).lamps())
  var redrawn = List.filled(rows.size, Text(""))
  for index, piece in drawn.pieces {
    edit row = redrawn[piece.place.line - first_row_line]
    row = "{row.pad_end(piece.place.column - 1)}{microamps[index] / 60_000}"
  }

  redrawn
}

test "a way includes its feed and its lamp" { expect carried(["CA-ooo-"]) == ["0333210"] }
test "a feed in the middle carries both sides" { expect carried(["CooAo"]) == ["01231"] }

test "a lamp draws only from the feed that it's charged to" {
  expect carried(["CAoooA"]) == ["022111"]
}

test "an unpowered lamp draws nothing" { expect carried(["CAo~oo"]) == ["011000"] }

test "a lamp draws by the way with the fewest characters" {
  expect carried([" A===+", " :   :", "Co-o-+"]) == [" 20000", " 2   0", "021100"]
}

test "between equal ways, each step back is to the first neighbor in reading order" {
  expect carried([" A=+", " : :", "C+-o"]) == [" 111", " 0 1", "0001"]
  expect carried([" +=A", " : :", "Co=+"]) == [" 111", " 1 0", "0100"]
  expect carried(["Co=+", " : :", " +=A"]) == ["0111", " 0 1", " 001"]
  expect carried(["C+-o=+", " :   :", " +=A=+"]) == ["011100", " 1   0", " 11100"]
}

test "a way doesn't step back toward another feed that's as near" {
  expect carried(["       A", "       :", "CA---o-+"]) == ["       1", "       1", "00000111"]
}

test "each cable of a crossing has its own current" {
  expect carried(["  B", "  :", "CA#oo", "  :", "D-o"]) == ["  1", "  1", "022121", "  1", "001"]
}

test "totals add up along each way" {
  drawn = sketch.parse(sketch_of(["ooAo"]))
  totals = ways_of(drawn).totals([1, 20, 300, 4000].map(amount => big.Integer.from_int(amount)))
  expect totals.map(total => "{total}") == ["321", "320", "300", "4300"]
}
