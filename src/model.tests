// Checks that the program reads the drawing of a random wall back as what was laid there. The
// walls, and the slow models of the commands, are in model/.
import server/scenarios
import ./helpers { refusal }
import ./layout { Layout }
import ./loads { Loads }
import ./model/comments { with_comments }
import ./model/drop { check_drop, random_electrics, with_lone_feeds }
import ./model/load { check_feeds, check_load, joined_lines }
import ./model/positions { check_map, check_numbers, check_paint }
import ./model/walls { Cell, Heading, Job, Wall, alphabet, crowded_walls, wall_of, wall_size }
import ./paint
import ./picture
import ./power_circuit { PowerCircuit }
import ./reports
import ./sketch

fn check_commands(wall: Wall) {
  check_numbers(wall)
  check_load(wall)
  check_map(wall)
  check_paint(wall)
}

test "each command prints what was laid" (job: Job) with scenarios { check_commands(wall_of(job)) }
test "each feed has the lamps that are nearest to it" (job: Job) { check_feeds(wall_of(job)) }

test "the crowded walls have strips that cross, lamps that touch and two chains of lamps" {
  walls = crowded_walls()
  expect walls.count(wall => wall.has_crossed_strips()) >= 20
  expect walls.count(wall => wall.drawn().contains("oo")) >= 20
  expect walls.count(wall => wall.lamps().any(lamp => lamp.controller == 'C')) >= 20
}

test "the crowded walls have no joined stretch, one and several" {
  counts = crowded_walls().map(wall => min(joined_lines(wall).size, 2))
  for count in 0..=2 { expect counts.count(found => found == count) >= 5 }
}

test "crowded walls are read as they were laid" with scenarios {
  for wall in crowded_walls() {
    check_commands(wall)
    check_feeds(wall)
  }
}

test "turning any one arrow around is refused at that arrow" (job: Job, choice: u8) {
  var wall = wall_of(job)
  (cell, heading) = wall.arrows[Int(choice) % wall.arrows.size]
  wall.symbols[cell] = heading.backward
  expect refusal(() => Layout.of(sketch.parse(wall.drawn())))
    == "{wall.place_of(cell)}: the signal enters this strip against its arrow"
}

fn refusal_with_arrow(take wall: Wall, cell: Cell, heading: Heading) -> Text {
  wall.symbols[cell] = heading.arrow
  refusal(() => Layout.of(sketch.parse(wall.drawn())))
}

test "an arrow that touches no strip is refused" (job: Job, heading: Heading, spot: u8) {
  wall = wall_of(job)
  cell = (Int(spot) / wall_size % wall_size, Int(spot) % wall_size)
  if not wall.is_free(cell, neighbors: 0) { return }
  expect refusal_with_arrow(wall, cell, heading)
    == "{wall.place_of(cell)}: no controller's signal reaches this arrow (draw it in line with its strip)"
}

test "an arrow that's added to a strip's end has to point away from it" (
  job: Job,
  heading: Heading,
) {
  wall = wall_of(job)
  for end in wall.ends.filter(cell => wall.symbols[cell] != '#') {
    for side in Heading.all {
      cell = side.from(end, 1)
      if not wall.is_free(cell, neighbors: 1) { continue }
      expect refusal_with_arrow(wall, cell, heading)
        == if heading == side {
          "accepted"
        } else if heading.arrow == side.backward {
          "{wall.place_of(cell)}: the signal enters this strip against its arrow"
        } else {
          "{wall.place_of(cell)}: this arrow ends a chain, so it must point the way that the signal runs"
        }
    }
  }
}

test "a damaged sketch is refused, or has all its lamps" (job: Job, slips: List<(u16, u8)>) {
  var symbols = wall_of(job).drawn().char_list()
  for (position, symbol) in slips.first_items(3) {
    symbols[symbols.size - 1 - Int(position) % symbols.size] =
      Char(alphabet[Int(symbol) % alphabet.size])
  }

  text = symbols.map(symbol => "{symbol}").join("")
  drawn = sketch.parse(text) catch _ { return }
  plan = Layout.of(drawn) catch _ { return }
  totals = Loads.of(drawn, plan.lamps(), PowerCircuit.of(drawn))
  image = picture.parse("{"r".repeat(plan.grid.width())}\n".repeat(plan.grid.height()))
  lamp_count = drawn.pieces.count(piece => piece.part is :lamp(_))
  expect totals.feeds.sum(feed => feed.lamps.size) + totals.unpowered.size == lamp_count
  expect paint.values(image, plan.grid, plan.lamps()).size == lamp_count
  expect reports.load(totals).contains("UNPOWERED") == (totals.unpowered.size > 0)
  expect reports.numbers(plan)
      .lines()
      .last_items(plan.grid.height())
      .sum(row => row.words().count())
    == lamp_count
}

test "drop agrees with following each lamp's way by itself" (job: Job, seed: u16) with scenarios {
  _ = check_drop(wall_of(job), random_electrics(seed))
}

test "drop agrees on crowded walls, with and without each kind of fault" with scenarios {
  var reported = List<Text>()
  for seed, wall in crowded_walls() {
    reported.push(check_drop(wall, random_electrics(seed)).join("\n"))
  }

  for fault in ["LOW", "HIGH", "HOT", "UNSURE", "DIM"] {
    expect 5 <= reported.count(faults => faults.contains(fault)) <= reported.size - 5
  }
}

test "drop tells loops from branches and crossings on crowded walls" with scenarios {
  var unsure = 0, only_hot = 0
  for seed, wall in crowded_walls() {
    findings = check_drop(with_lone_feeds(wall), random_electrics(seed)).join("\n")
    if findings.contains("UNSURE") {
      unsure += 1
    } else if findings.contains("HOT") {
      only_hot += 1
    }
  }

  expect unsure >= 5 and only_hot >= 5
}

test "comments change nothing that a command prints" (job: Job, seed: u16) with scenarios {
  wall = with_comments(wall_of(job), seed)
  check_commands(wall)
  _ = check_drop(wall, random_electrics(seed))
}

test "comments change nothing on crowded walls" {
  for seed, wall in crowded_walls() {
    commented = with_comments(wall, seed).drawn()
    expect commented.contains("//")
    expect sketch.parse(commented).pieces == sketch.parse(wall.drawn()).pieces
  }
}
