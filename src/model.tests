// Lays random strips as an installer would, draws them, and checks that the program reads the
// drawing back as what was laid. The model never looks at the drawing.
import random
import server/scenarios { CommandResult }
import ./commands/runner { lightstrip }
import ./helpers { first_row_line, refusal, sketch_of }
import ./layout { Layout }
import ./loads { Loads }
import ./paint
import ./picture
import ./power_circuit { PowerCircuit }
import ./reports
import ./sketch

table Heading | across: Int | down: Int | arrow: Char | backward: Char {
  east        | 1           | 0         | '>'         | '<'
  south       | 0           | 1         | 'v'         | '^'
  west        | -1          | 0         | '<'         | '>'
  north       | 0           | -1        | '^'         | 'v'
}

table Fitting | symbol: Char | microamps: Int {
  large_lamp  | 'o'          | 60_000
  small_lamp  | '*'          | 12_500
  feed_a      | 'A'          | 0
  feed_b      | 'B'          | 0
  joint       | '+'          | 0
  crossing    | '#'          | 0
}

// A lamp that's laid in place of cable touches the fittings on both sides of it.
type Cable = plain | arrow | signal_only | lamp

// Lays one length of cable, with a fitting at its end. If there's a fitting there already, it lays
// a power wire to that one, and stays where it is. But it goes straight over a crossing.
data Move { heading: Heading, cable: Cable, fitting: Fitting }

// Controller D's strip starts in the middle of the wall, and C's in a free spot beside that strip.
data Job { first: List<Move>, second: List<Move>?, spot: u8 }

// A row and a column, so that cells sort in reading order.
type Cell = (Int, Int)

// A crossing has two nodes, and any other cell has one.
data Node { cell: Cell, is_underpass: Bool = false }

data Laid { cell: Cell, fitting: Fitting, controller: Char, number: Int }

const wall_size = 13
const supply_ratings: List<(Char, Int)> = [('A', 200_000), ('B', 120_000)]

data Wall {
  symbols: Map<Cell, Char> = Map(),
  nodes: Set<Node> = Set(),
  strips: List<(Cell, List<Laid>)> = [],
  feeds: List<Cell> = [],
  power: List<(Node, Node)> = [],
  arrows: List<(Cell, Heading)> = [],
  ends: List<Cell> = [],
  settings: List<Text> = [],         // These lines come first in the sketch.
  comments: Map<Int, Text> = Map(),  // By row. Each includes its "//", and any gap before that.
}

fn Heading.from(self, cell: Cell, steps: Int) -> Cell {
  (cell.0 + steps * @down, cell.1 + steps * @across)
}

fn is_on_wall(cell: Cell) -> Bool { 0 <= cell.0 < wall_size and 0 <= cell.1 < wall_size }

fn Wall.lay_strip(edit self, controller: Char, first_number: Int, start: Cell, moves: [Move]) {
  @symbols[start] = controller
  var here = Node { cell: start }, heading = Heading.east, fitted = List<(Cell, Fitting)>()
  @nodes.add(here)
  for move in moves {
    if @symbols[here.cell] != '#' { heading = move.heading }
    (between, end) = (heading.from(here.cell, 1), heading.from(here.cell, 2))
    if @symbols.has(between) or not is_on_wall(end) { continue }

    is_level = heading.down == 0
    is_free = not @symbols.has(end)
    if is_free { @symbols[end] = move.fitting.symbol }
    next = Node { cell: end, is_underpass: @symbols[end] == '#' and not is_level }
    if @nodes.has(next) {
      @symbols[between] = if is_level { '=' } else { ':' }
      @wire_power(between, [here, next])
      continue
    }

    @symbols[between] = match move.cable {
      :plain => if is_level { '-' } else { '|' }
      :signal_only => if is_level { '~' } else { '!' }
      :arrow => heading.arrow
      :lamp => 'o'
    }

    if move.cable is :arrow { @arrows.push((between, heading)) }
    if move.cable is not :signal_only { @wire_power(between, [here, next]) }
    if move.cable is :lamp { fitted.push((between, :large_lamp)) }
    if is_free { fitted.push((end, move.fitting)) }
    @nodes.add(next)
    here = next
  }

  var lamps = List<Laid>()
  for (cell, fitting) in fitted {
    if fitting is :feed_a | :feed_b { @feeds.push(cell) }
    if fitting is :large_lamp | :small_lamp {
      lamps.push(Laid { cell, fitting, controller, number: first_number + lamps.size })
    }
  }

  @strips.push((start, lamps))
  @ends.push(here.cell)
}

fn Wall.wire_power(edit self, cable: Cell, ends: [Node]) {
  for end in ends {
    if @symbols[end.cell] is not 'C' | 'D' { @power.push((Node { cell: cable }, end)) }
  }
}

fn wall_of(job: Job) -> Wall {
  // Every wall begins with a lamp, since a sketch has to have one.
  opening: List<Move> = [Move { heading: :east, cable: :arrow, fitting: :large_lamp }]
  var wall = Wall {}
  wall.lay_strip('D', 100, (6, 6), opening + job.first)
  spots = wall.nodes.keys()
    .flat_map(node => Heading.all.map(heading => heading.from(node.cell, 2)))
    .filter(cell => is_on_wall(cell) and not wall.symbols.has(cell))
  if job.second is some(moves) and not spots.is_empty() {
    wall.lay_strip('C', 0, spots[Int(job.spot) % spots.size], moves)
  }

  wall
}

fn Wall.lamps(self) -> List<Laid> {
  @strips.sorted_by(((start, _)) => start).flat_map(((_, lamps)) => lamps)
}

fn Wall.drawn(self) -> Text {
  var rows = List.filled(wall_size, Text(""))
  for row in 0..wall_size {
    for column in 0..wall_size { rows[row].push_char(@symbols.get((row, column)) else ' ') }
    if @comments.get(row) is some(comment) { rows[row] = rows[row].trim_end() + comment }
  }

  @settings.map(line => "{line}\n").join("") + sketch_of([rows.join("\n")])
}

// Returns the line and the column at which `drawn` puts a cell.
fn Wall.line_and_column(self, cell: Cell) -> (Int, Int) {
  (@settings.size + first_row_line + cell.0, cell.1 + 1)
}

fn Wall.place_of(self, cell: Cell) -> Text {
  (line, column) = @line_and_column(cell)
  "{line}:{column}"
}

fn Wall.nearest_feed(self, lamp: Laid) -> Cell? {
  var within = Set.of([Node { cell: lamp.cell }])
  loop {
    outward = @power.filter(((from, to)) => within.has(from) != within.has(to))
    if outward.is_empty() { return none }
    for (from, to) in outward { within.extend([from, to]) }
    if @feeds.filter(cell => within.has(Node { cell })).min() is some(feed) { return feed }
  }
}

// Returns all that these links connect to a node, itself included.
fn connected_to(links: [(Node, Node)], start: Node) -> Set<Node> {
  var within = Set.of([start])
  loop {
    outward = links.filter(((from, to)) => within.has(from) != within.has(to))
    if outward.is_empty() { return within }
    for (from, to) in outward { within.extend([from, to]) }
  }
}

// Power wiring that's all connected, and its feeds in reading order.
data Stretch { nodes: Set<Node>, feeds: List<Cell> }

// Lists the stretches that have a feed, in the order of their first feeds.
fn stretches(wall: Wall) -> List<Stretch> {
  wall.feeds.sorted().filter_map(first => {
    nodes = connected_to(wall.power, Node { cell: first })
    feeds = wall.feeds.filter(cell => nodes.has(Node { cell })).sorted()
    if feeds[0] == first { Stretch { nodes, feeds } } else { none }
  })
}

// A wall has only two supplies, so a line names a stretch's first feed and the first of the
// other's.
fn Wall.joined_lines(self) -> List<Text> {
  stretches(self).filter_map(stretch => {
    first = stretch.feeds[0]
    other = try stretch.feeds.first_where(feed => @symbols[feed] != @symbols[first])
    "JOINED: {@symbols[first]} at {@place_of(first)}, {@symbols[other]} at {@place_of(other)}"
  })
}

// Counts the columns to the left of a cell that have a lamp, and the rows above it.
fn position_among(lamps: [Laid], cell: Cell) -> (Int, Int) {
  x = Set.of(lamps.map(lamp => lamp.cell.1)).count(column => column < cell.1)
  y = Set.of(lamps.map(lamp => lamp.cell.0)).count(row => row < cell.0)
  (x, y)
}

fn check_map(wall: Wall) {
  lamps = wall.lamps()
  var expected = "controller,number,x,y,line,column\n"
  for lamp in lamps {
    (x, y) = position_among(lamps, lamp.cell)
    (line, column) = wall.line_and_column(lamp.cell)
    expected.add("{lamp.controller},{lamp.number},{x},{y},{line},{column}\n")
  }

  expect lightstrip(:map, wall.drawn()) == CommandResult { stdout: expected }
}

fn check_feeds(wall: Wall) {
  var names = Map<Cell?, List<(Char, Int)>>(), microamps = Map<Cell?, Int>()
  for lamp in wall.lamps() {
    feed = wall.nearest_feed(lamp)
    names.get_or_insert(feed, []).push((lamp.controller, lamp.number))
    microamps.get_or_insert(feed, 0) += lamp.fitting.microamps
  }

  drawn = sketch.parse(wall.drawn())
  totals = Loads.of(drawn, Layout.of(drawn).lamps(), PowerCircuit.of(drawn))
  expect totals.unpowered.map(lamp => (lamp.controller, lamp.number)) == (names.get(none) else [])
  expect totals.feeds.size == wall.feeds.size
  for index, feed in wall.feeds.sorted() {
    load = totals.feeds[index]
    expect load.lamps.map(lamp => (lamp.controller, lamp.number)) == (names.get(feed) else [])
    expect load.microamps == (microamps.get(feed) else 0)
  }
}

// Every position gets a color of its own, whose three values differ.
fn check_paint(wall: Wall) {
  lamps = wall.lamps()
  (width, height) = position_among(lamps, (wall_size, wall_size))
  var colors = "", rows = ""
  for y in 0..height {
    for x in 0..width {
      symbol = Char.of(u32(0x100 + y * wall_size + x)) else panic("these are Latin letters")
      colors.add("color {symbol} {x.hex(2)}{(100 + y).hex(2)}ff\n")
      rows.push_char(symbol)
    }

    rows.add("\n")
  }

  var expected = "controller,number,first,second,third\n"
  for lamp in lamps {
    (x, y) = position_among(lamps, lamp.cell)
    values = if lamp.fitting is :small_lamp { "{100 + y},{x},255" } else { "{x},{100 + y},255" }
    expected.add("{lamp.controller},{lamp.number},{values}\n")
  }

  flag = "{colors}picture:\n{rows}"
  expect lightstrip(:paint, wall.drawn(), flag) == CommandResult { stdout: expected }
}

fn check_numbers(wall: Wall) {
  lamps = wall.lamps()
  labels = lamps.map(lamp => if wall.strips.size > 1 {
    "{lamp.controller}:{lamp.number}"
  } else {
    "{lamp.number}"
  })

  label_width = 1 + (labels.map(label => label.size).max() else 0)
  (width, height) = position_among(lamps, (wall_size, wall_size))
  var rows = List.filled(height, List.filled(width, " ".repeat(label_width)))
  for index, lamp in lamps {
    (x, y) = position_among(lamps, lamp.cell)
    rows[y][x] = labels[index].pad_start(label_width)
  }

  var expected = "The grid is {width} wide and {height} high.\n"
  for row in rows { expected.add("{row.join("").trim_end()}\n") }
  answer = lightstrip(:numbers, wall.drawn())
  expect answer.exit_code == 0
  expect answer.stdout.cut_text("\n\n").1 == expected
}

// Compares the words of each line, since main.tests covers how they're lined up.
fn check_load(wall: Wall) {
  var expected = List<Text>(), by_supply = Map<Char, Int>()
  charged = wall.lamps().group_by(lamp => wall.nearest_feed(lamp))
  if not wall.feeds.is_empty() { expected.push("feed at load lamps numbers") }
  for feed in wall.feeds.sorted() {
    (supply, lamps) = (wall.symbols[feed], charged.get(feed) else [])
    numbers = if lamps.is_empty() { "none" } else { ranges(lamps).map(range => range.1).join(" ") }
    expected.push("{supply} {wall.place_of(feed)} {amps(draw(lamps))} {lamps.size} {numbers}")
    by_supply.get_or_insert(supply, 0) += draw(lamps)
  }

  var exit_code = 0
  expected.push("supply load rating status")
  for (supply, rating) in supply_ratings {
    load = by_supply.get(supply) else 0
    status = if load > rating {
      "OVERLOADED by {amps(load - rating)}"
    } else {
      "{amps(rating - load)} to spare"
    }

    expected.push("{supply} {amps(load)} {amps(rating)} {status}")
    if load > rating { exit_code = 3 }
  }

  if charged.get(none) is some(lamps) {
    expected.push("UNPOWERED: {lamps.size.with_noun("lamp", "lamps")}, needing {amps(draw(lamps))}")
    for (start, label) in ranges(lamps) { expected.push("{label} at {wall.place_of(start)}") }
    exit_code = 3
  }

  for line in wall.joined_lines() {
    expected.push(line)
    exit_code = 3
  }

  answer = lightstrip(:load, wall.drawn())
  lines = answer.stdout.lines().filter(line => not line.is_blank())
  expect lines.map(line => line.words().list().join(" ")) == expected
  expect answer.exit_code == exit_code
}

fn draw(lamps: [Laid]) -> Int { lamps.sum(lamp => lamp.fitting.microamps) }

fn amps(microamps: Int) -> Text {
  "{microamps / 1_000_000}.{(microamps % 1_000_000).zero_pad(6).trim_suffix("000")} A"
}

// Returns where each range of consecutive lamps starts, and its label, such as "C:4-5".
fn ranges(lamps: [Laid]) -> List<(Cell, Text)> {
  names = Set.of(lamps.map(lamp => (lamp.controller, lamp.number)))
  lamps.filter(lamp => not names.has((lamp.controller, lamp.number - 1))).map(first => {
    var last = first.number
    while names.has((first.controller, last + 1)) { last += 1 }
    end = if last == first.number { "" } else { "-{last}" }
    (first.cell, "{first.controller}:{first.number}{end}")
  })
}

fn check_commands(wall: Wall) {
  check_numbers(wall)
  check_load(wall)
  check_map(wall)
  check_paint(wall)
}

test "each command prints what was laid" (job: Job) with scenarios { check_commands(wall_of(job)) }
test "each feed has the lamps that are nearest to it" (job: Job) { check_feeds(wall_of(job)) }

// Generated jobs tend to be short, so their strips seldom meet. These are long.
fn crowded_walls() -> List<Wall> {
  var rng = random.new(1)
  List.filled_by(60, _ => {
    first = random_moves(edit rng)
    second = random_moves(edit rng)
    wall_of(Job { first, second, spot: u8(rng.below(256)) })
  })
}

fn random_moves(edit rng: random.Rng) -> List<Move> {
  List.filled_by(40, _ => Move {
    heading: Heading.all[rng.below(Heading.all.size)],
    cable: Cable.all[rng.below(Cable.all.size)],
    fitting: Fitting.all[rng.below(Fitting.all.size)],
  })
}

fn Wall.has_crossed_strips(self) -> Bool {
  @nodes.any(node => node.is_underpass and @nodes.has(Node { cell: node.cell }))
}

test "the crowded walls have strips that cross, lamps that touch and two chains of lamps" {
  walls = crowded_walls()
  expect walls.count(wall => wall.has_crossed_strips()) >= 20
  expect walls.count(wall => wall.drawn().contains("oo")) >= 20
  expect walls.count(wall => wall.lamps().any(lamp => lamp.controller == 'C')) >= 20
}

test "the crowded walls have no joined stretch, one and several" {
  counts = crowded_walls().map(wall => min(wall.joined_lines().size, 2))
  for count in 0..=2 { expect counts.count(found => found == count) >= 5 }
}

test "crowded walls are read as they were laid" with scenarios {
  for wall in crowded_walls() {
    check_commands(wall)
    check_feeds(wall)
  }
}

test "turning any one arrow around is refused at that arrow" (job: Job, choice: u8) {
  var wall = wall_of(job)
  (cell, heading) = wall.arrows[Int(choice) % wall.arrows.size]
  wall.symbols[cell] = heading.backward
  expect refusal(() => Layout.of(sketch.parse(wall.drawn())))
    == "{wall.place_of(cell)}: the signal enters this strip against its arrow"
}

fn Wall.is_free(self, cell: Cell, neighbors: Int) -> Bool {
  is_on_wall(cell)
    and not @symbols.has(cell)
    and Heading.all.count(side => @symbols.has(side.from(cell, 1))) == neighbors
}

fn refusal_with_arrow(take wall: Wall, cell: Cell, heading: Heading) -> Text {
  wall.symbols[cell] = heading.arrow
  refusal(() => Layout.of(sketch.parse(wall.drawn())))
}

test "an arrow that touches no strip is refused" (job: Job, heading: Heading, spot: u8) {
  wall = wall_of(job)
  cell = (Int(spot) / wall_size % wall_size, Int(spot) % wall_size)
  if not wall.is_free(cell, neighbors: 0) { return }
  expect refusal_with_arrow(wall, cell, heading)
    == "{wall.place_of(cell)}: no controller's signal reaches this arrow (draw it in line with its strip)"
}

test "an arrow that's added to a strip's end has to point away from it" (
  job: Job,
  heading: Heading,
) {
  wall = wall_of(job)
  for end in wall.ends.filter(cell => wall.symbols[cell] != '#') {
    for side in Heading.all {
      cell = side.from(end, 1)
      if not wall.is_free(cell, neighbors: 1) { continue }
      expect refusal_with_arrow(wall, cell, heading)
        == if heading == side {
          "accepted"
        } else if heading.arrow == side.backward {
          "{wall.place_of(cell)}: the signal enters this strip against its arrow"
        } else {
          "{wall.place_of(cell)}: this arrow ends a chain, so it must point the way that the signal runs"
        }
    }
  }
}

const alphabet = " \n-|+#=:~!<>^vo*ABCD09."

test "a damaged sketch is refused, or has all its lamps" (job: Job, slips: List<(u16, u8)>) {
  var symbols = wall_of(job).drawn().char_list()
  for (position, symbol) in slips.first_items(3) {
    symbols[symbols.size - 1 - Int(position) % symbols.size] =
      Char(alphabet[Int(symbol) % alphabet.size])
  }

  text = symbols.map(symbol => "{symbol}").join("")
  drawn = sketch.parse(text) catch _ { return }
  plan = Layout.of(drawn) catch _ { return }
  totals = Loads.of(drawn, plan.lamps(), PowerCircuit.of(drawn))
  image = picture.parse("{"r".repeat(plan.grid.width())}\n".repeat(plan.grid.height()))
  lamp_count = drawn.pieces.count(piece => piece.part is :lamp(_))
  expect totals.feeds.sum(feed => feed.lamps.size) + totals.unpowered.size == lamp_count
  expect paint.values(image, plan.grid, plan.lamps()).size == lamp_count
  expect reports.load(totals).contains("UNPOWERED") == (totals.unpowered.size > 0)
  expect reports.numbers(plan)
      .lines()
      .last_items(plan.grid.height())
      .sum(row => row.words().count())
    == lamp_count
}

// The settings of a wall's characters, in millivolts, micro-ohms and microamps.
data Electrics {
  volts: Map<Char, Int> = Map(),
  ranges: Map<Char, (Int, Int)> = Map(),
  resistances: Map<Char, Int> = Map(),
  limits: Map<Char, Int> = Map(),
}

// There are few values to pick from, so that ties are common.
fn random_electrics(seed: Int) -> Electrics {
  var rng = random.new(seed), electrics = Electrics {}
  for symbol in "AB".chars {
    electrics.volts[symbol] = pick(edit rng, [4800, 5000, 5000, 5501])
  }

  for symbol in "o*".chars {
    electrics.ranges[symbol] = (pick(edit rng, [0, 4000, 4500, 4880]), pick(edit rng, [5000, 6000]))
  }

  for symbol in "o*AB-|+#=:<>^v".chars {
    if symbol is 'o' | '*' or rng.below(2) == 0 {
      electrics.resistances[symbol] = pick(edit rng, [0, 15_001, 1_000_000, 9_999_999])
    }

    if rng.below(4) == 0 {
      electrics.limits[symbol] = pick(edit rng, [12_500, 60_000, 120_000])
    }
  }

  electrics
}

fn pick(edit rng: random.Rng, values: [Int]) -> Int { values[rng.below(values.size)] }
fn thousandths(number: Int) -> Text { "{number / 1000}.{(number % 1000).zero_pad(3)}" }

fn Electrics.lines(self) -> List<Text> {
  @volts.map((symbol, volts) => "volts {symbol} {thousandths(volts)}V")
    + @ranges.map(
      (symbol, (least, most)) => "volts {symbol} {thousandths(least)}V {thousandths(most)}V"
    )
    + @resistances.map((symbol, ohms) => "resistance {symbol} {thousandths(ohms)}mohm")
    + @limits.map((symbol, limit) => "limit {symbol} {thousandths(limit)}mA")
}

// Steps back from a lamp to one feed, taking no notice of any other feed.
fn Wall.way(self, feed: Cell, lamp: Cell) -> List<Node> {
  links = @power + @power.map(((from, to)) => (to, from))
  var distances = Map.of_pairs([(Node { cell: feed }, 0)]), length = 0
  while not distances.has(Node { cell: lamp }) {
    for (from, to) in links {
      if distances.get(from) == length and not distances.has(to) { distances[to] = length + 1 }
    }

    length += 1
  }

  var way: List<Node> = [Node { cell: lamp }]
  for distance in reverse 0..length {
    nearer = links.filter(((from, to)) => way.last() == from and distances.get(to) == distance)
    way.push(nearer.sorted_by(((_, to)) => to.cell)[0].1)
  }

  way
}

data Fed { lamp: Laid, feed: Cell, way: List<Node> }

fn Wall.fed_lamps(self) -> List<Fed> {
  @lamps().filter_map(lamp => {
    feed = try @nearest_feed(lamp)
    Fed { lamp, feed, way: @way(feed, lamp.cell) }
  })
}

data Circuit { wall: Wall, electrics: Electrics, lamps: List<Fed> }

fn Circuit.carried(self, node: Node) -> Int {
  @lamps.sum(fed => if fed.way.has(node) { fed.lamp.fitting.microamps } else { 0 })
}

// The model's voltages are in hundredths of a picovolt, so that they stay exact when it's dimmed.
const millivolt = 100_000_000_000

fn Circuit.voltage(self, fed: Fed, percentage: Int) -> Int {
  @electrics.volts[@wall.symbols[fed.feed]] * millivolt - fed.way.sum(node => {
    (@electrics.resistances.get(@wall.symbols[node.cell]) else 0) * @carried(node) * percentage
  })
}

fn Circuit.is_low(self, fed: Fed, percentage: Int) -> Bool {
  @voltage(fed, percentage) < @electrics.ranges[fed.lamp.fitting.symbol].0 * millivolt
}

fn Circuit.is_high(self, fed: Fed) -> Bool {
  @electrics.volts[@wall.symbols[fed.feed]] > @electrics.ranges[fed.lamp.fitting.symbol].1
}

fn Circuit.is_hot(self, node: Node, percentage: Int) -> Bool {
  limit = @electrics.limits.get(@wall.symbols[node.cell]) else return false
  @carried(node) * percentage > limit * 100
}

fn Circuit.is_overloaded(self, percentage: Int) -> Bool {
  supply_ratings.any(((supply, rating)) => {
    charged = @lamps.filter(fed => @wall.symbols[fed.feed] == supply).map(fed => fed.lamp)
    draw(charged) * percentage > rating * 100
  })
}

fn Circuit.is_safe(self, percentage: Int) -> Bool {
  if @is_overloaded(percentage) { return false }
  not @lamps.any(fed => @is_low(fed, percentage) or fed.way.any(node => @is_hot(node, percentage)))
}

fn Circuit.by_feed(self) -> List<List<Fed>> {
  @lamps.group_by(fed => fed.feed).values().sorted_by(lamps => lamps[0].feed)
}

fn Circuit.lowest_lines(self) -> List<Text> {
  @by_feed().map(lamps => {
    fed = lamps.sorted_by(each => @voltage(each, 100))[0]
    volts = thousandths(max(@voltage(fed, 100), 0) / millivolt)
    feed = "{@wall.symbols[fed.feed]} {@wall.place_of(fed.feed)}"
    "{feed} {volts} V {fed.lamp.controller}:{fed.lamp.number}"
  })
}

fn Circuit.run_lines(self, fault: Str, lamps: [Fed]) -> List<Text> {
  ranges(lamps.map(fed => fed.lamp))
    .map(((start, label)) => "{fault}: {label} at {@wall.place_of(start)}")
}

// There's a loop if some link can be cut, and leave its two ends connected.
fn has_loop(links: [(Node, Node)]) -> Bool {
  links.any(cut => connected_to(links.filter(link => link != cut), cut.0).has(cut.1))
}

fn Wall.unsure_lines(self, electrics: Electrics) -> List<Text> {
  stretches(self).filter_map(stretch => {
    total = draw(@lamps().filter(lamp => stretch.nodes.has(Node { cell: lamp.cell })))
    limit = try stretch.nodes.filter_map(node => electrics.limits.get(@symbols[node.cell])).min()
    if total <= limit { return none }
    links = @power.filter(link => stretch.nodes.has(link.0))
    if stretch.feeds.size == 1 and not has_loop(links) { return none }
    place = @place_of(stretch.feeds[0])
    "UNSURE: the wiring fed at {place} may share {amps(total)} unevenly, lowest limit {amps(limit)}"
  })
}

fn Circuit.fault_lines(self) -> List<Text> {
  var lines = @run_lines("LOW", @lamps.filter(fed => @is_low(fed, 100)))
    + @run_lines("HIGH", @lamps.filter(fed => @is_high(fed)))
  for lamps in @by_feed() {
    hot = lamps.flat_map(fed => fed.way).filter(node => @is_hot(node, 100)).map(node => {
      limit = @electrics.limits[@wall.symbols[node.cell]]
      (limit - @carried(node), node.cell, "carries {amps(@carried(node))}, limit {amps(limit)}")
    })

    if hot.min() is some((_, cell, text)) { lines.push("HOT: {@wall.place_of(cell)} {text}") }
  }

  lines
}

fn Circuit.dimming_lines(self) -> List<Text> {
  if @is_safe(100) { return [] }
  var percentage = 0
  while @is_safe(percentage + 1) { percentage += 1 }
  ["DIM TO: {percentage}%"]
}

// Checks what `drop` adds to `load`'s report, and returns the last section.
fn check_drop(bare: Wall, electrics: Electrics) -> List<Text> {
  wall = Wall { ..bare, settings: electrics.lines() }
  circuit = Circuit { wall, electrics, lamps: wall.fed_lamps() }
  (lowest, faults) = (circuit.lowest_lines(), circuit.fault_lines())
  findings = faults + wall.unsure_lines(electrics) + circuit.dimming_lines()
  var expected = List<Text>()
  if not lowest.is_empty() { expected = ["", "feed at lowest lamp"] + lowest }
  if not findings.is_empty() { expected += [""] + findings }
  (load, answer) = (lightstrip(:load, wall.drawn()), lightstrip(:drop, wall.drawn()))
  expect answer.stdout.starts_with(load.stdout)
  added = answer.stdout.trim_prefix(load.stdout).lines()
  expect added.map(line => line.words().list().join(" ")) == expected
  expect answer.exit_code == if faults.is_empty() { load.exit_code } else { 3 }

  findings
}

test "drop agrees with following each lamp's way by itself" (job: Job, seed: u16) with scenarios {
  _ = check_drop(wall_of(job), random_electrics(seed))
}

test "drop agrees on crowded walls, with and without each kind of fault" with scenarios {
  var reported = List<Text>()
  for seed, wall in crowded_walls() {
    reported.push(check_drop(wall, random_electrics(seed)).join("\n"))
  }

  for fault in ["LOW", "HIGH", "HOT", "UNSURE", "DIM"] {
    expect 5 <= reported.count(faults => faults.contains(fault)) <= reported.size - 5
  }
}

// Leaves each stretch just its first feed, so that only a loop gives the power a second way.
fn with_lone_feeds(wall: Wall) -> Wall {
  var thinned = Wall { ..wall, feeds: stretches(wall).map(stretch => stretch.feeds[0]) }

  for feed in wall.feeds {
    if not thinned.feeds.has(feed) { thinned.symbols[feed] = '+' }
  }

  thinned
}

test "drop tells loops from branches and crossings on crowded walls" with scenarios {
  var unsure = 0, only_hot = 0
  for seed, wall in crowded_walls() {
    findings = check_drop(with_lone_feeds(wall), random_electrics(seed)).join("\n")
    if findings.contains("UNSURE") {
      unsure += 1
    } else if findings.contains("HOT") {
      only_hot += 1
    }
  }

  expect unsure >= 5 and only_hot >= 5
}

// Comments often touch their row, and lie against the wiring of the rows above and below it.
fn with_comments(take wall: Wall, seed: Int) -> Wall {
  var rng = random.new(seed)
  symbols = "{alphabet.replace("\n", "")}//\t階é".char_list()
  gaps: [Str] = ["", "", " ", " \t"]
  endings: [Str] = ["", "", "\r", "\r \t\r"]
  for row in 0..wall_size {
    if rng.below(4) == 0 { continue }
    var comment = "{gaps[rng.below(gaps.size)]}//"
    for _ in 0..rng.below(wall_size) { comment.push_char(symbols[rng.below(symbols.size)]) }
    wall.comments[row] = comment + endings[rng.below(endings.size)]
  }

  wall
}

test "comments change nothing that a command prints" (job: Job, seed: u16) with scenarios {
  wall = with_comments(wall_of(job), seed)
  check_commands(wall)
  _ = check_drop(wall, random_electrics(seed))
}

test "comments change nothing on crowded walls" {
  for seed, wall in crowded_walls() {
    commented = with_comments(wall, seed).drawn()
    expect commented.contains("//")
    expect sketch.parse(commented).pieces == sketch.parse(wall.drawn()).pieces
  }
}
