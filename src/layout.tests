import ./helpers { sketch_of }

// Lists each lamp's controller, number and position.
fn numbered(rows: [Str]) -> Text {
  var lamps = List<Text>()
  for chain in Layout.of(sketch.parse(sketch_of(rows))).chains {
    for lamp in chain.lamps {
      lamps.push("{chain.controller.name}{lamp.number}@{lamp.position.x},{lamp.position.y}")
    }
  }

  lamps.join(" ")
}

test "cable, feeds and arrows use no numbers" {
  expect numbered(["C-A>o-~+#*>o-"]) == "C0@0,0 C1@1,0 C2@2,0"
}

test "numbers follow a strip that doubles back" {
  expect numbered(["C>oo+", "    |", "  oo<"]) == "C0@0,0 C1@1,0 C2@1,1 C3@0,1"
}

test "each chain counts from its controller's first number" {
  expect numbered(["ooD", "", "ooC"]) == "D100@1,0 D101@0,0 C0@1,1 C1@0,1"
}

test "a controller may have no lamps" { expect numbered(["C- Do"]) == "D100@0,0" }
