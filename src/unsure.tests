import ./helpers { sketch_with }

fn warnings_of(text: Str) -> List<Warning> {
  drawn = sketch.parse(text)
  find(drawn, PowerCircuit.of(drawn))
}

// Gives each warning's place, microamps and limit.
fn warned(settings: [Str], rows: [Str]) -> Text {
  warnings_of(sketch_with(settings, rows))
    .map(warning => "{warning.place} {warning.microamps} {warning.limit}")
    .join("; ")
}

test "the lamps have to add up to more than the lowest limit" {
  row = each("Ao*A", "Ao*B", "AAo*")
  expect warned(["limit o 72.499mA", "limit A* 1A"], [row]) == "31:1 72500 72499"
  expect warned(["limit o 72.5mA"], [row]) == ""
  expect warned([], [row]) == ""
}

test "a limit counts on no lamp's way, but not on another stretch" {
  expect warned(["limit = 0A"], ["AoA="]) == "31:1 60000 0"
  expect warned(["limit = 0A"], ["AoA~= A=A"]) == ""
}

test "a loop counts wherever it is, but not without a feed" {
  loop_rows = each("o++\n ++", "o=+=+\n  : :\n  +=+")
  expect warned(["limit o 0A"], ["A", loop_rows]) == "31:1 60000 0"
  expect warned(["limit o 0A"], ["C", loop_rows]) == ""
}

test "a loop that's closed through a crossing is one" {
  expect warned(["limit o 0A"], ["  +-+", "  | |", "A-#-+", "| |", "+-o"]) == "33:1 60000 0"
}

test "cutting the power between feeds, or in a loop, gives a definite answer" {
  drawing = each("Ao~oA", "Ao\n!!\noA", "A~+\n| |\no-o", "A-C\n| |\no-o")
  expect warned(["limit o 0A"], [drawing]) == ""
}

test "stretches that cross both have the crossing's limit, and only their own lamps" {
  expect warned(["limit # 1mA"], [" A", " *", "A#oA", " B"]) == "31:2 12500 1000; 33:1 60000 1000"
}

test "the largest ratings still add up exactly" {
  text = sketch_with(["limit A 1A"], ["AooA"]).replace("60mA", "9223372036854.775807A")
  expect warnings_of(text).map(warning => warning.microamps) == [2 * i128(Int.max_value())]
}
