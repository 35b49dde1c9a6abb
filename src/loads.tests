import ./helpers { sketch_of }

fn loads_of(text: Str) -> Loads {
  drawn = sketch.parse(text)
  Loads.of(drawn, layout.Layout.of(drawn).lamps(), PowerCircuit.of(drawn))
}

test "each kind of lamp is charged at its own rating" {
  loads = loads_of(sketch_of(["CAo*-*B"]))
  expect loads.feeds.map(feed => feed.microamps) == [72_500, 12_500]
  expect loads.has_enough_power()
}

test "joined supplies fail the check, even if they have enough power" {
  expect not loads_of(sketch_of(["CAo*-*B"])).is_sound()
  expect loads_of(sketch_of(["CAo*~*B"])).is_sound()
}

test "a supply carries all of its feeds, even on other chains" {
  loads = loads_of(sketch_of(["CAooo", "", "DAo"]))
  expect loads.feeds.map(feed => feed.microamps) == [180_000, 60_000]
  expect loads.supplies.map(load => load.microamps) == [240_000, 0]
  expect not loads.is_sound()
}

test "a supply may be loaded right up to its rating" {
  expect loads_of(sketch_of(["CBoo"])).is_sound()
  expect not loads_of(sketch_of(["CBoo"]).replace("120mA", "119.999mA")).is_sound()
}

test "an unpowered lamp is charged to no feed" {
  loads = loads_of(sketch_of(["CAo~oo"]))
  expect loads.feeds.map(feed => feed.microamps) == [60_000]
  expect loads.unpowered.map(lamp => lamp.number) == [1, 2]
  expect not loads.is_sound()
}

test "the largest ratings still add up" {
  loads = loads_of(sketch_of(["CAooo"]).replace("60mA", "9223372036854.775807A"))
  expect loads.supplies[0].microamps == i128(Int.max_value()) * 3
}
