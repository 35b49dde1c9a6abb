// What every command accepts or refuses in a sketch's declarations and its drawing.
import server/scenarios
import /src/helpers { sketch_of }
import ./runner { Command, lightstrip, printed, refused }

test "a current may have a sign, an exponent or more zeros" with scenarios {
  wall = """
    lamp o +60mA
    lamp x 0.0125000A
    supply A 1e0A
    supply B 2A
    controller C
    drawing:
    CAoox
    """
  report = """
    feed  at         load  lamps  numbers
    A     7:2  0.132500 A      3  C:0-2

    supply        load   rating  status
    A       0.132500 A  1.000 A  0.867500 A to spare
    B          0.000 A  2.000 A  2.000 A to spare
    """
  expect lightstrip(:load, wall) == printed(report)
}

test "volts, resistances and limits don't change what the other commands print" with scenarios {
  command = each(Command.all.filter(other => other is not :drop))
  plain = sketch_of(["CAooo"])
  declared = plain
    .replace("\nsupply A", "volts A 24V\nsupply A")
    .replace("\ncontroller C", "limit o 1mA\ncontroller C")
    .replace("\ndrawing:", "resistance o 100ohm\ndrawing:")
  before = lightstrip(command, plain, "rgb")
  expect lightstrip(command, declared, "rgb") == printed(before.stdout.trim_suffix("\n"))
}

test "every command refuses a resistance for what carries no power" with scenarios {
  wall = "lamp o 60mA\nsupply A 1A\ncontroller C\nresistance -~ 10mohm\ndrawing:\nCAoooo"
  expect lightstrip(each(Command.all), wall, "rrrr") == refused("wall:4:1", "'~' carries no power")
}

test "an unknown first word is named before a bad setting above it" with scenarios {
  wall = "volts A +5V\nlamp o 1A\nsupply A 1A\nbulb x 1A\ncontroller C\ndrawing:\nCAo0o\n"
  message = "expected 'lamp', 'supply', 'controller', 'volts', 'resistance', 'limit' or 'drawing:'"
  expect lightstrip(:map, wall) == refused("wall:4:1", message)
}

test "a bad setting is named before a mistake in the drawing" with scenarios {
  wall = "lamp o 1A\nvolts A +5V\nsupply A 1A\ncontroller C\ndrawing:\nCAo0o\n"
  message = "'+5V' isn't a number from 0 to 10000 with at most three decimals, followed by V"
  expect lightstrip(:map, wall) == refused("wall:2:1", message)
}

test "a wiring mistake prints its place, and no result" with scenarios {
  expect lightstrip(each(Command.all), sketch_of(["Coo<oo"]))
    == refused("wall:11:4", "the signal enters this strip against its arrow")
}

test "every command refuses an arrow that checks nothing" with scenarios {
  unreached = "no controller's signal reaches this arrow (draw it in line with its strip)"
  aside = "this arrow ends a chain, so it must point the way that the signal runs"
  (drawing, place, message) = each(
    ("   <---\n\nCA-oooo", "11:4", unreached),
    ("CA-oooo\n      <\n\n>", "12:7", aside),
    ("Coo=<=A", "11:5", unreached),
    ("Cooo^", "11:5", aside),
    ("<--\n\nCoo  o", "13:6", "no controller's signal reaches this lamp"),
  )
  expect lightstrip(each(Command.all), sketch_of([drawing]), "rrrr")
    == refused("wall:{place}", message)
}

test "arrows may turn corners, and end a chain pointing straight on" with scenarios {
  wall = sketch_of(["C>oov", "    |", " <oo<"])
  rows = """
    controller,number,x,y,line,column
    C,0,0,0,11,3
    C,1,1,0,11,4
    C,2,1,1,13,4
    C,3,0,1,13,3
    """
  expect lightstrip(:map, wall) == printed(rows)
}
