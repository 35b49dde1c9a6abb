// The model of `drop`, which follows each lamp's way by itself.
import random
import /src/commands/runner { lightstrip }
import ./load { amps, connected_to, draw, nearest_feed, ranges, stretches }
import ./walls { Cell, Laid, Node, Wall, supply_ratings }

// The settings of a wall's characters, in millivolts, micro-ohms and microamps.
pub data Electrics {
  volts: Map<Char, Int> = Map(),
  ranges: Map<Char, (Int, Int)> = Map(),
  resistances: Map<Char, Int> = Map(),
  limits: Map<Char, Int> = Map(),
}

// There are few values to pick from, so that ties are common.
pub fn random_electrics(seed: Int) -> Electrics {
  var rng = random.new(seed), electrics = Electrics {}
  for symbol in "AB".chars {
    electrics.volts[symbol] = pick(edit rng, [4800, 5000, 5000, 5501])
  }

  for symbol in "o*".chars {
    electrics.ranges[symbol] = (pick(edit rng, [0, 4000, 4500, 4880]), pick(edit rng, [5000, 6000]))
  }

  for symbol in "o*AB-|+#=:<>^v".chars {
    if symbol is 'o' | '*' or rng.below(2) == 0 {
      electrics.resistances[symbol] = pick(edit rng, [0, 15_001, 1_000_000, 9_999_999])
    }

    if rng.below(4) == 0 {
      electrics.limits[symbol] = pick(edit rng, [12_500, 60_000, 120_000])
    }
  }

  electrics
}

fn pick(edit rng: random.Rng, values: [Int]) -> Int { values[rng.below(values.size)] }
fn thousandths(number: Int) -> Text { "{number / 1000}.{(number % 1000).zero_pad(3)}" }

fn Electrics.lines(self) -> List<Text> {
  @volts.map((symbol, volts) => "volts {symbol} {thousandths(volts)}V")
    + @ranges.map(
      (symbol, (least, most)) => "volts {symbol} {thousandths(least)}V {thousandths(most)}V"
    )
    + @resistances.map((symbol, ohms) => "resistance {symbol} {thousandths(ohms)}mohm")
    + @limits.map((symbol, limit) => "limit {symbol} {thousandths(limit)}mA")
}

// Steps back from a lamp to one feed, taking no notice of any other feed.
fn way_between(wall: Wall, feed: Cell, lamp: Cell) -> List<Node> {
  links = wall.power + wall.power.map(((from, to)) => (to, from))
  var distances = Map.of_pairs([(Node { cell: feed }, 0)]), length = 0
  while not distances.has(Node { cell: lamp }) {
    for (from, to) in links {
      if distances.get(from) == length and not distances.has(to) { distances[to] = length + 1 }
    }

    length += 1
  }

  var way: List<Node> = [Node { cell: lamp }]
  for distance in reverse 0..length {
    nearer = links.filter(((from, to)) => way.last() == from and distances.get(to) == distance)
    way.push(nearer.sorted_by(((_, to)) => to.cell)[0].1)
  }

  way
}

data Fed { lamp: Laid, feed: Cell, way: List<Node> }

fn fed_lamps(wall: Wall) -> List<Fed> {
  wall.lamps().filter_map(lamp => {
    feed = try nearest_feed(wall, lamp)
    Fed { lamp, feed, way: way_between(wall, feed, lamp.cell) }
  })
}

data Circuit { wall: Wall, electrics: Electrics, lamps: List<Fed> }

fn Circuit.carried(self, node: Node) -> Int {
  @lamps.sum(fed => if fed.way.has(node) { fed.lamp.fitting.microamps } else { 0 })
}

// The model's voltages are in hundredths of a picovolt, so that they stay exact when it's dimmed.
const millivolt = 100_000_000_000

fn Circuit.voltage(self, fed: Fed, percentage: Int) -> Int {
  @electrics.volts[@wall.symbols[fed.feed]] * millivolt - fed.way.sum(node => {
    (@electrics.resistances.get(@wall.symbols[node.cell]) else 0) * @carried(node) * percentage
  })
}

fn Circuit.is_low(self, fed: Fed, percentage: Int) -> Bool {
  @voltage(fed, percentage) < @electrics.ranges[fed.lamp.fitting.symbol].0 * millivolt
}

fn Circuit.is_high(self, fed: Fed) -> Bool {
  @electrics.volts[@wall.symbols[fed.feed]] > @electrics.ranges[fed.lamp.fitting.symbol].1
}

fn Circuit.is_hot(self, node: Node, percentage: Int) -> Bool {
  limit = @electrics.limits.get(@wall.symbols[node.cell]) else return false
  @carried(node) * percentage > limit * 100
}

fn Circuit.is_overloaded(self, percentage: Int) -> Bool {
  supply_ratings.any(((supply, rating)) => {
    charged = @lamps.filter(fed => @wall.symbols[fed.feed] == supply).map(fed => fed.lamp)
    draw(charged) * percentage > rating * 100
  })
}

fn Circuit.is_safe(self, percentage: Int) -> Bool {
  if @is_overloaded(percentage) { return false }
  not @lamps.any(fed => @is_low(fed, percentage) or fed.way.any(node => @is_hot(node, percentage)))
}

fn Circuit.by_feed(self) -> List<List<Fed>> {
  @lamps.group_by(fed => fed.feed).values().sorted_by(lamps => lamps[0].feed)
}

fn Circuit.lowest_lines(self) -> List<Text> {
  @by_feed().map(lamps => {
    fed = lamps.sorted_by(each => @voltage(each, 100))[0]
    volts = thousandths(max(@voltage(fed, 100), 0) / millivolt)
    feed = "{@wall.symbols[fed.feed]} {@wall.place_of(fed.feed)}"
    "{feed} {volts} V {fed.lamp.controller}:{fed.lamp.number}"
  })
}

fn Circuit.run_lines(self, fault: Str, lamps: [Fed]) -> List<Text> {
  ranges(lamps.map(fed => fed.lamp))
    .map(((start, label)) => "{fault}: {label} at {@wall.place_of(start)}")
}

// There's a loop if some link can be cut, and leave its two ends connected.
fn has_loop(links: [(Node, Node)]) -> Bool {
  links.any(cut => connected_to(links.filter(link => link != cut), cut.0).has(cut.1))
}

fn unsure_lines(wall: Wall, electrics: Electrics) -> List<Text> {
  stretches(wall).filter_map(stretch => {
    total = draw(wall.lamps().filter(lamp => stretch.nodes.has(Node { cell: lamp.cell })))
    limit =
      try stretch.nodes.filter_map(node => electrics.limits.get(wall.symbols[node.cell])).min()
    if total <= limit { return none }
    links = wall.power.filter(link => stretch.nodes.has(link.0))
    if stretch.feeds.size == 1 and not has_loop(links) { return none }
    place = wall.place_of(stretch.feeds[0])
    "UNSURE: the wiring fed at {place} may share {amps(total)} unevenly, lowest limit {amps(limit)}"
  })
}

fn Circuit.fault_lines(self) -> List<Text> {
  var lines = @run_lines("LOW", @lamps.filter(fed => @is_low(fed, 100)))
    + @run_lines("HIGH", @lamps.filter(fed => @is_high(fed)))
  for lamps in @by_feed() {
    hot = lamps.flat_map(fed => fed.way).filter(node => @is_hot(node, 100)).map(node => {
      limit = @electrics.limits[@wall.symbols[node.cell]]
      (limit - @carried(node), node.cell, "carries {amps(@carried(node))}, limit {amps(limit)}")
    })

    if hot.min() is some((_, cell, text)) { lines.push("HOT: {@wall.place_of(cell)} {text}") }
  }

  lines
}

fn Circuit.dimming_lines(self) -> List<Text> {
  if @is_safe(100) { return [] }
  var percentage = 0
  while @is_safe(percentage + 1) { percentage += 1 }
  ["DIM TO: {percentage}%"]
}

// Checks what `drop` adds to `load`'s report, and returns the last section.
pub fn check_drop(bare: Wall, electrics: Electrics) -> List<Text> {
  wall = Wall { ..bare, settings: electrics.lines() }
  circuit = Circuit { wall, electrics, lamps: fed_lamps(wall) }
  (lowest, faults) = (circuit.lowest_lines(), circuit.fault_lines())
  findings = faults + unsure_lines(wall, electrics) + circuit.dimming_lines()
  var expected = List<Text>()
  if not lowest.is_empty() { expected = ["", "feed at lowest lamp"] + lowest }
  if not findings.is_empty() { expected += [""] + findings }
  (loaded, answer) = (lightstrip(:load, wall.drawn()), lightstrip(:drop, wall.drawn()))
  expect answer.stdout.starts_with(loaded.stdout)
  added = answer.stdout.trim_prefix(loaded.stdout).lines()
  expect added.map(line => line.words().list().join(" ")) == expected
  expect answer.exit_code == if faults.is_empty() { loaded.exit_code } else { 3 }

  findings
}

// Leaves each stretch just its first feed, so that only a loop gives the power a second way.
pub fn with_lone_feeds(wall: Wall) -> Wall {
  var thinned = Wall { ..wall, feeds: stretches(wall).map(stretch => stretch.feeds[0]) }

  for feed in wall.feeds {
    if not thinned.feeds.has(feed) { thinned.symbols[feed] = '+' }
  }

  thinned
}
