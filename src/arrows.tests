import ./helpers { sketch_of }
import ./layout { Layout }

fn refusal(rows: [Str]) -> Text {
  helpers.refusal(() => Layout.of(sketch.parse(sketch_of(rows))))
}

test "an arrow beside its strip is refused" {
  expect refusal(["C-o", " <--"]) == "12:2: {unreached_message}"
}

test "an arrow on a power wire is refused" {
  expect refusal(["A=>=ooC"]) == "11:3: {unreached_message}"
  expect refusal(["Coo=-<A"]) == "11:6: {unreached_message}"
}

test "the signal doesn't reach an arrow on the cable that it crosses" {
  expect refusal(["  v", "C-#-o"]) == "11:3: {unreached_message}"
}

test "an arrow may end a chain only by pointing straight on" {
  (drawing, place, onward, back) = each(
    ("Co?", "11:3", ">", "<"),
    ("?oC", "11:1", "<", ">"),
    ("Co\n ?", "12:2", "v", "^"),
    (" ?\nCo", "11:2", "^", "v"),
    ("D? Co", "11:2", ">", "<"),
    ("Co#?", "11:4", ">", "<"),
  )
  for arrow in ["<", ">", "^", "v"] {
    expect refusal([drawing.replace("?", arrow)])
      == if arrow == onward {
        "accepted"
      } else if arrow == back {
        "{place}: the signal enters this strip against its arrow"
      } else {
        "{place}: {aside_message}"
      }
  }
}

test "an arrow may turn a corner only if the signal goes on from its tip" {
  expect refusal(["Coov", "   {each("|", "!", "A")}"]) == "accepted"
  expect refusal(["Coov", "   {each(":", "-")}"]) == "11:4: {aside_message}"
}

test "power wire may go on from the arrow that ends a chain" {
  expect refusal(["Coo>=A"]) == "accepted"
}

test "the first arrow in reading order is named, whatever its kind or its chain" {
  expect refusal(["Co^ >"]) == "11:3: {aside_message}"
  expect refusal(["> Co^"]) == "11:1: {unreached_message}"
  expect refusal(["C Do^", "o", ">"]) == "11:5: {aside_message}"
}

test "any other mistake is named first, even if it's later in the drawing" {
  first = each("<--", "Do^")
  expect refusal([first, "", "Co o"]) == "13:4: no controller's signal reaches this lamp"
  expect refusal([first, "", "Co<o"]) == "13:3: the signal enters this strip against its arrow"
  expect refusal([first, "", "Co^o"]) == "13:3: this arrow points across its strip"
  expect refusal(["C^ <"]) == "the drawing has no lamps"
}

test "stray wiring with no arrow is accepted" {
  expect refusal(["C-o", each(" ---", "   ++\n   ++", "   -+-\n    |")]) == "accepted"
}
