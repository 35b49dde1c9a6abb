// The model of `load`. Only the checks call the program, to compare it with the model.
import /src/commands/runner { lightstrip }
import /src/layout { Layout }
import /src/loads { Loads }
import /src/power_circuit { PowerCircuit }
import /src/sketch
import ./walls { Cell, Laid, Node, Wall, supply_ratings }

pub fn nearest_feed(wall: Wall, lamp: Laid) -> Cell? {
  var within = Set.of([Node { cell: lamp.cell }])
  loop {
    outward = wall.power.filter(((from, to)) => within.has(from) != within.has(to))
    if outward.is_empty() { return none }
    for (from, to) in outward { within.extend([from, to]) }
    if wall.feeds.filter(cell => within.has(Node { cell })).min() is some(feed) { return feed }
  }
}

// Returns all that these links connect to a node, itself included.
pub fn connected_to(links: [(Node, Node)], start: Node) -> Set<Node> {
  var within = Set.of([start])
  loop {
    outward = links.filter(((from, to)) => within.has(from) != within.has(to))
    if outward.is_empty() { return within }
    for (from, to) in outward { within.extend([from, to]) }
  }
}

// Power wiring that's all connected, and its feeds in reading order.
pub data Stretch { nodes: Set<Node>, feeds: List<Cell> }

// Lists the stretches that have a feed, in the order of their first feeds.
pub fn stretches(wall: Wall) -> List<Stretch> {
  wall.feeds.sorted().filter_map(first => {
    nodes = connected_to(wall.power, Node { cell: first })
    feeds = wall.feeds.filter(cell => nodes.has(Node { cell })).sorted()
    if feeds[0] == first { Stretch { nodes, feeds } } else { none }
  })
}

// A wall has only two supplies, so a line names a stretch's first feed and the first of the
// other's.
pub fn joined_lines(wall: Wall) -> List<Text> {
  stretches(wall).filter_map(stretch => {
    first = stretch.feeds[0]
    other = try stretch.feeds.first_where(feed => wall.symbols[feed] != wall.symbols[first])
    "JOINED: {wall.symbols[first]} at {wall.place_of(first)}, {wall.symbols[other]} at {wall.place_of(other)}"
  })
}

pub fn check_feeds(wall: Wall) {
  var names = Map<Cell?, List<(Char, Int)>>(), microamps = Map<Cell?, Int>()
  for lamp in wall.lamps() {
    feed = nearest_feed(wall, lamp)
    names.get_or_insert(feed, []).push((lamp.controller, lamp.number))
    microamps.get_or_insert(feed, 0) += lamp.fitting.microamps
  }

  drawn = sketch.parse(wall.drawn())
  totals = Loads.of(drawn, Layout.of(drawn).lamps(), PowerCircuit.of(drawn))
  expect totals.unpowered.map(lamp => (lamp.controller, lamp.number)) == (names.get(none) else [])
  expect totals.feeds.size == wall.feeds.size
  for index, feed in wall.feeds.sorted() {
    load = totals.feeds[index]
    expect load.lamps.map(lamp => (lamp.controller, lamp.number)) == (names.get(feed) else [])
    expect load.microamps == (microamps.get(feed) else 0)
  }
}

// Compares the words of each line, since commands/load.tests covers how they're lined up.
pub fn check_load(wall: Wall) {
  var expected = List<Text>(), by_supply = Map<Char, Int>()
  charged = wall.lamps().group_by(lamp => nearest_feed(wall, lamp))
  if not wall.feeds.is_empty() { expected.push("feed at load lamps numbers") }
  for feed in wall.feeds.sorted() {
    (supply, lamps) = (wall.symbols[feed], charged.get(feed) else [])
    numbers = if lamps.is_empty() { "none" } else { ranges(lamps).map(range => range.1).join(" ") }
    expected.push("{supply} {wall.place_of(feed)} {amps(draw(lamps))} {lamps.size} {numbers}")
    by_supply.get_or_insert(supply, 0) += draw(lamps)
  }

  var exit_code = 0
  expected.push("supply load rating status")
  for (supply, rating) in supply_ratings {
    load = by_supply.get(supply) else 0
    status = if load > rating {
      "OVERLOADED by {amps(load - rating)}"
    } else {
      "{amps(rating - load)} to spare"
    }

    expected.push("{supply} {amps(load)} {amps(rating)} {status}")
    if load > rating { exit_code = 3 }
  }

  if charged.get(none) is some(lamps) {
    expected.push("UNPOWERED: {lamps.size.with_noun("lamp", "lamps")}, needing {amps(draw(lamps))}")
    for (start, label) in ranges(lamps) { expected.push("{label} at {wall.place_of(start)}") }
    exit_code = 3
  }

  for line in joined_lines(wall) {
    expected.push(line)
    exit_code = 3
  }

  answer = lightstrip(:load, wall.drawn())
  lines = answer.stdout.lines().filter(line => not line.is_blank())
  expect lines.map(line => line.words().list().join(" ")) == expected
  expect answer.exit_code == exit_code
}

pub fn draw(lamps: [Laid]) -> Int { lamps.sum(lamp => lamp.fitting.microamps) }

pub fn amps(microamps: Int) -> Text {
  "{microamps / 1_000_000}.{(microamps % 1_000_000).zero_pad(6).trim_suffix("000")} A"
}

// Returns where each range of consecutive lamps starts, and its label, such as "C:4-5".
pub fn ranges(lamps: [Laid]) -> List<(Cell, Text)> {
  names = Set.of(lamps.map(lamp => (lamp.controller, lamp.number)))
  lamps.filter(lamp => not names.has((lamp.controller, lamp.number - 1))).map(first => {
    var last = first.number
    while names.has((first.controller, last + 1)) { last += 1 }
    end = if last == first.number { "" } else { "-{last}" }
    (first.cell, "{first.controller}:{first.number}{end}")
  })
}
