import ./helpers { sketch_of }

fn joined(rows: [Str]) -> Text {
  drawn = sketch.parse(sketch_of(rows))
  groups = find(drawn.pieces, PowerCircuit.of(drawn))
  groups.map(group => group.map(feed => "{feed.supply}@{feed.place}").join(" ")).join("; ")
}

test "all that carries power joins two supplies, with or without a lamp" {
  expect joined(["A{each("o", "-", "=", "+", "#", "<", ">")}B o"]) == "A@11:1 B@11:3"
  expect joined(["BA o"]) == "B@11:1 A@11:2"
}

test "a controller, signal wire, a gap or a crossing parts two supplies" {
  expect joined([each("ACBo", "A~Bo", "A\n!\nBo", "A Bo", " B\nA#o\n o")]) == ""
}

test "several feeds of one supply aren't joined" { expect joined(["AoA=A~BoB"]) == "" }

test "a supply is named once, at its first feed on that stretch" {
  expect joined(["A~BoBoAoBoA"]) == "B@11:3 A@11:7"
}

test "stretches are in the order of their first feeds, wherever their wiring begins" {
  expect joined(["o", ": A", "B :", "A :", "  B"]) == "A@12:3 B@15:3; B@13:1 A@14:1"
}

test "two joined stretches may cross" {
  expect joined([" A", "A#Bo", " B"]) == "A@11:2 B@13:2; A@12:1 B@12:3"
}
