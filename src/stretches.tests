import ./helpers { sketch_of }

fn labeled(rows: [Str]) -> List<Size> {
  pieces = sketch.parse(sketch_of(rows)).pieces
  label(pieces, wiring.links(pieces, :power))
}

test "a stretch runs through all that carries power" {
  expect labeled(["o-=+<Ao"]) == [0, 0, 0, 0, 0, 0, 0]
}

test "a controller, signal wire or a gap ends a stretch" {
  expect labeled([each("o-C-o", "o-~-o", "o\n|\n!\n|\no")]) == [0, 0, 2, 3, 3]
  expect labeled(["o- -o"]) == [0, 0, 2, 2]
}

test "cables that cross are on different stretches" {
  expect labeled([" o", "o#o", " o"]) == [0, 1, 1, 0, 1, 0]
}

test "runs that meet further down, or make a ring, are one stretch" {
  expect labeled([each("o o o", "o-o o"), "| | |", "+-+-+"]).all(first => first == 0)
}

test "the stretches that have a feed are listed once each, in the order of their first feeds" {
  pieces = sketch.parse(sketch_of(["o AoA~o", "A"])).pieces
  expect find(pieces, wiring.links(pieces, :power))
    == [Stretch { first_feed: 1, pieces: [1, 2, 3] }, Stretch { first_feed: 6, pieces: [0, 6] }]
}
