import ./helpers { sketch_of }

// Lists the places on each route.
fn followed(rows: [Str]) -> Text {
  pieces = sketch.parse(sketch_of(rows)).pieces
  routes = follow_all(pieces, wiring.links(pieces, :signal))
  routes.map(route => route.map(piece => "{pieces[piece].place}").join(" ")).join("; ")
}

fn refusal(rows: [Str]) -> Text { helpers.refusal(() => followed(rows)) }

test "the signal turns at joints, lamps, feeds and arrows" {
  corner = each("+", "o", "A", "v")
  expect followed(["C-{corner}", "  !", " o<"]) == "11:1 11:2 11:3 12:3 13:3 13:2"
}

test "each controller has its own route" { expect followed(["oD Co"]) == "11:2 11:1; 11:4 11:5" }

test "a chain can cross itself" {
  expect followed(["  o", "C-#-+", "  | |", "  +-+"])
    == "12:1 12:2 12:3 12:4 12:5 13:5 14:5 14:4 14:3 13:3 12:3 11:3"
}

test "a chain may end on an arrow" { expect followed(["Co>"]) == "11:1 11:2 11:3" }

test "wiring that no signal reaches may split or loop" {
  stray = each(" ---", "   ++\n   ++", "   -+-\n    |")
  expect followed(["C-o", stray]) == "11:1 11:2 11:3"
}

test "a strip entered against its arrow is refused" {
  against = "the signal enters this strip against its arrow"
  expect refusal(["C<oo"]) == "11:2: {against}"
  expect refusal(["o>oC"]) == "11:2: {against}"
  expect refusal(["C", "o", "^"]) == "13:1: {against}"
  expect refusal(["o", "v", "C"]) == "12:1: {against}"
  expect refusal(["  C", "oo>"]) == "12:3: {against}"
}

test "an arrow has to point along its strip" {
  expect refusal(["Co^o"]) == "11:3: this arrow points across its strip"
}

test "a fork or a loop is refused where the signal splits" {
  expect refusal(["oCo"]) == "11:2: {fork_message}"
  expect refusal(["Coo", " |", " A"]) == "11:2: {fork_message}"
  expect refusal(["Cooo", " o o", " ooo"]) == "11:2: {fork_message}"
}

test "a mistake past the last lamp is still refused" {
  expect refusal(["C-ooo<"]) == "11:6: the signal enters this strip against its arrow"
  expect refusal(["Co-+-", "   |"]) == "11:4: {fork_message}"
  expect refusal(["Co--D"]) == "11:5: another controller's signal runs into this one"
  expect refusal(["Co D-<"]) == "11:6: the signal enters this strip against its arrow"
}

test "a branch of power wire is no fork" {
  expect followed(["Coo", " :", " A"]) == "11:1 11:2 11:3"
}

test "two controllers can't share a chain" {
  expect refusal(["CooD"]) == "11:4: another controller's signal runs into this one"
}

test "a lamp with no signal is refused" {
  expect refusal([each("Co o", "Co=o", "   o")]) == "11:4: no controller's signal reaches this lamp"
}
