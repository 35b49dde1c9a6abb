import ./helpers { sketch_of }

// Has a letter for each lamp in reading order: its supply's name, or a dot if it's unpowered.
fn supplies(rows: [Str]) -> Text {
  pieces = sketch.parse(sketch_of(rows)).pieces
  var names = ""
  for index, found in feeds(pieces, wiring.links(pieces, :power)) {
    if pieces[index].part is not :lamp(_) { continue }
    names.push_char(
      if found is some(reach) and pieces[reach.feed].part is :feed(supply) {
        supply.name
      } else {
        '.'
      }
    )
  }

  names
}

test "two feeds share a strip" { expect supplies(["AooooB"]) == "AABB" }
test "cable counts toward the distance" { expect supplies(["A--ooooB"]) == "ABBB" }
test "power flows against an arrow" { expect supplies(["oo>A"]) == "AA" }

test "a tie goes to the feed that's first in the drawing" {
  expect supplies(["AoooB"]) == "AAB"
  expect supplies(["BoooA"]) == "BBA"
  expect supplies([" B", "Ao"]) == "B"
}

test "distance is along the wiring, and not across the wall" {
  expect supplies(["A--o---+", "       |", "   B---+"]) == "A"
}

test "the shorter way around a ring counts" {
  expect supplies(["A=+o----B", ": :", ": :", "+=+"]) == "A"
}

test "power stops at signal wire, a controller or a gap" {
  expect supplies([each("Ao~o", "AoCo", "Ao o")]) == "A."
  expect supplies(["oo"]) == ".."
}

test "power doesn't pass between cables that cross" {
  expect supplies([" A", "o#o", " o"]) == "..A"
}
