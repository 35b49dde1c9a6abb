import ./drop_check { DropCheck }
import ./helpers { sketch_with }

fn drops_of(text: Str) -> Drops {
  drawn = sketch.parse(text)
  DropCheck.of(drawn, layout.Layout.of(drawn).lamps()).drops
}

// A gives 5 V, and the lamps work on 4.4 V to 5 V and add no resistance.
fn ideal(settings: [Str], rows: [Str]) -> Text {
  sketch_with(settings + ["volts A 5V", "volts o* 4.4V 5V", "resistance o* 0ohm"], rows)
}

fn hot_places(settings: [Str], rows: [Str]) -> Text {
  drops_of(ideal(settings, rows)).hot.map(spot => "{spot.place}").join(" ")
}

test "a tie for the lowest voltage goes by wiring order, and a feed with no lamps has none" {
  judged = drops_of(ideal([], ["A~oooAC"]))
  expect judged.lowest.map(feed => "{feed.place} {feed.lamp.place}") == ["31:6 31:5"]
}

test "a feed's hot spot is the one most amps over, or the first in reading order" {
  expect hot_places(["limit o 179.999mA"], ["CAooo"]) == "31:3"
  expect hot_places(["limit o 180mA"], ["CAooo"]) == ""
  expect hot_places(["limit A 170mA", "limit - 40mA"], ["CAoo-o"]) == "31:5"
  expect hot_places(["limit A- 10mA"], ["o--AC"]) == "31:2"
}

test "hot spots are in the order of their feeds" {
  expect hot_places(["limit o 0A"], ["     A", "CAo+ :", "   +~o"]) == "33:6 32:3"
}

test "wiring that no way includes isn't hot" {
  expect hot_places(["limit -* 0A"], ["CAo-~*"]) == ""
}

test "dimming allows for a piece that's fewer amps over, but by a larger share" {
  judged = drops_of(ideal(["limit A 90mA", "limit - 6mA"], ["CAoo-o"]))
  expect judged.hot.map(spot => spot.limit) == [90_000]
  expect judged.dim_to == 10
}

test "dimming may bring a lamp right to its least" {
  (lead, percentage) = each(("10.001ohm", 99), ("20ohm", 50), ("20.001ohm", 49), ("1001ohm", 0))
  expect drops_of(ideal(["resistance A {lead}"], ["CAo"])).dim_to == percentage
}

test "no dimming helps a lamp whose supply is under its least" {
  expect drops_of(ideal(["volts B 4.399V"], ["CBo"])).dim_to == 0
  expect drops_of(ideal(["volts B 4.4V"], ["CBo"])).dim_to is none
}

test "dimming may bring a supply right to its rating, over all of its feeds" {
  (rating, percentage) = each(("119.999mA", 99), ("60mA", 50), ("59.999mA", 49), ("0A", 0))
  expect drops_of(ideal([], ["CAo~Ao"]).replace("200mA", rating)).dim_to == percentage
}

test "a supply that's at its rating, or has no load, needs no dimming" {
  expect drops_of(ideal([], ["CAoo~oo"]).replace("120mA", "0A").replace("200mA", "120mA")).dim_to
    is none
}

test "the largest ratings and resistances are still compared exactly" {
  settings: [Str] = [
    "volts A 10000V",
    "volts o 0V 10000V",
    "resistance o 10000m 0.001mm2",
    "limit o 60mA",
  ]
  text = sketch_with(settings, ["CA{"o".repeat(11_000)}"]).replace("60mA", "9223372036854.775807A")
  judged = drops_of(text)
  expect judged.lowest[0].picovolts.to_i128() is none
  expect judged.lowest[0].lamp.number == 10_999
  expect judged.low.size == 11_000 and judged.dim_to == 0
}
