// These tests run the real main on a simulated machine.
import server/scenarios { CommandResult, run_command, write_file }
import ./commands/runner { faulty, lightstrip, printed, refused }
import ./helpers { sketch_of }

const swallowed = "this comment goes on after a carriage return, so end its line with LF or CR LF"

// Makes a sketch with lamp o, supply A and controller C, and these lines from line 4.
fn below_legend(lines: Str) -> Text { "lamp o 60mA GRB\nsupply A 1A\ncontroller C\n{lines}\n" }

test "numbers shows a chain where it's drawn" with scenarios {
  wall = sketch_of(["C>oooooo+", "        |", "  oo-ooo<"])
  report = """
    controller  lamps  numbers
    C              11  0-10

    The grid is 6 wide and 2 high.
      0  1  2  3  4  5
     10  9     8  7  6
    """
  expect lightstrip(:numbers, wall) == printed(report)
}

test "numbers names the controller if there are several" with scenarios {
  wall = sketch_of(["C-", "", "Do"])
  report = """
    controller  lamps  numbers
    C               0  none
    D               1  100

    The grid is 1 wide and 1 high.
     D:100
    """
  expect lightstrip(:numbers, wall) == printed(report)
}

test "numbers lines up three chains, whatever their names" with scenarios {
  wall = "lamp o 1A\ncontroller É\ncontroller F\ncontroller G\ndrawing:\nGo Éo Fo"
  expect lightstrip(:numbers, wall).stdout.lines().last() == " G:0 É:0 F:0"
}

test "load lists each feed and supply" with scenarios {
  wall = sketch_of(["CAoo-~B", " :", "Do*"])
  report = """
    feed  at          load  lamps  numbers
    A     11:2  0.192500 A      4  C:0-1 D:100-101
    B     11:7     0.000 A      0  none

    supply        load   rating  status
    A       0.192500 A  0.200 A  0.007500 A to spare
    B          0.000 A  0.120 A  0.120 A to spare
    """
  expect lightstrip(:load, wall) == printed(report)
}

test "load reports overloads and unpowered lamps, and exits with 3" with scenarios {
  wall = sketch_of(["Co~Booo~oo"])
  report = """
    feed  at       load  lamps  numbers
    B     11:4  0.180 A      3  C:1-3

    supply     load   rating  status
    A       0.000 A  0.200 A  0.200 A to spare
    B       0.180 A  0.120 A  OVERLOADED by 0.060 A

    UNPOWERED: 3 lamps, needing 0.180 A
      C:0 at 11:2
      C:4-5 at 11:9
    """
  causes = "a lamp is unpowered or a supply is overloaded"
  expect lightstrip(:load, wall) == faulty(report, causes)
}

test "a range of unpowered lamps doesn't run on into the next chain" with scenarios {
  wall = "lamp o 1A\ncontroller C\ncontroller D from 2\ndrawing:\nCoo Doo"
  report = """
    UNPOWERED: 4 lamps, needing 4.000 A
      C:0-1 at 5:2
      D:2-3 at 5:6
    """
  causes = "a lamp is unpowered or a supply is overloaded"
  expect lightstrip(:load, wall) == faulty(report, causes)
}

test "load reports joined supplies, and exits with 3" with scenarios {
  wall = """
    lamp o 60mA
    supply A 120mA
    supply B 60mA
    controller C
    drawing:
    CAoooB
    """
  report = """
    feed  at      load  lamps  numbers
    A     6:2  0.120 A      2  C:0-1
    B     6:6  0.060 A      1  C:2

    supply     load   rating  status
    A       0.120 A  0.120 A  0.000 A to spare
    B       0.060 A  0.060 A  0.000 A to spare

    JOINED: A at 6:2, B at 6:6
    """
  causes = "supplies are joined"
  expect lightstrip(:load, wall) == faulty(report, causes)
}

test "load lists each joined stretch, after the other faults" with scenarios {
  wall = """
    lamp o 60mA
    supply A 1A
    supply B 1A
    supply F 100mA
    controller C
    drawing:
           B
           :
    CAoAoooooFoo~oo

    F=A
    """
  report = """
    feed  at       load  lamps  numbers
    B     7:8   0.120 A      2  C:3-4
    A     9:2   0.060 A      1  C:0
    A     9:4   0.120 A      2  C:1-2
    F     9:10  0.180 A      3  C:5-7
    F     11:1  0.000 A      0  none
    A     11:3  0.000 A      0  none

    supply     load   rating  status
    A       0.180 A  1.000 A  0.820 A to spare
    B       0.120 A  1.000 A  0.880 A to spare
    F       0.180 A  0.100 A  OVERLOADED by 0.080 A

    UNPOWERED: 2 lamps, needing 0.120 A
      C:8-9 at 9:14

    JOINED: B at 7:8, A at 9:2, F at 9:10
    JOINED: F at 11:1, A at 11:3
    """
  causes = "a lamp is unpowered or a supply is overloaded, and supplies are joined"
  expect lightstrip(:load, wall) == faulty(report, causes)
}

test "supplies that a controller, a crossing or a ~ parts aren't joined" with scenarios {
  wall = """
    lamp o 60mA
    supply A 1A
    supply B 1A
    controller C
    drawing:
            B
            :
    B=CAooA-#-o~Boo
            :
            B
    """
  report = """
    feed  at       load  lamps  numbers
    B     6:9   0.000 A      0  none
    B     8:1   0.000 A      0  none
    A     8:4   0.060 A      1  C:0
    A     8:7   0.120 A      2  C:1-2
    B     8:13  0.120 A      2  C:3-4
    B     10:9  0.000 A      0  none

    supply     load   rating  status
    A       0.180 A  1.000 A  0.820 A to spare
    B       0.120 A  1.000 A  0.880 A to spare
    """
  expect lightstrip(:load, wall) == printed(report)
}

test "the other commands ignore joined supplies" with scenarios {
  command = each(runner.Command.numbers, :map, :paint)
  unfed = lightstrip(command, sketch_of(["C-ooo-"]), "rgb")
  expect lightstrip(command, sketch_of(["CAoooB"]), "rgb")
    == printed(unfed.stdout.trim_suffix("\n"))
}

test "map lists positions in wiring order" with scenarios {
  wall = sketch_of(["Co-o", "   |", " o-o"])
  rows = """
    controller,number,x,y,line,column
    C,0,0,0,11,2
    C,1,1,0,11,4
    C,2,1,1,13,4
    C,3,0,1,13,2
    """
  expect lightstrip(:map, wall) == printed(rows)
}

test "a controller's name can't break the CSV" with scenarios {
  wall = "lamp o 1A\ncontroller ,\ndrawing:\n,o"
  expect lightstrip(:map, wall).stdout.lines()[1] == `",",0,0,0,4,2`
}

test "paint reverses a row whose strip runs backward" with scenarios {
  wall = sketch_of(["C>oo+", "    |", "  oo<"])
  flag = "rg\nbw\n"
  rows = """
    controller,number,first,second,third
    C,0,255,0,0
    C,1,0,255,0
    C,2,255,255,255
    C,3,0,0,255
    """
  expect lightstrip(:paint, wall, flag) == printed(rows)
}

test "a mistake in a picture names the picture's file" with scenarios {
  expect lightstrip(:paint, sketch_of(["Co"]), "color\npicture:\nr")
    == refused("flag:1:1", "expected a line like 'color o ff8800'")
}

test "a picture of the wrong size prints no values" with scenarios {
  expect lightstrip(:paint, sketch_of(["Co"]), "rg")
    == refused("flag", "the picture is 2 wide and 1 high, but the lamps' grid is 1 wide and 1 high")
}

test "a wiring mistake prints its place, and no result" with scenarios {
  expect lightstrip(each(runner.Command.all), sketch_of(["Coo<oo"]))
    == refused("wall:11:4", "the signal enters this strip against its arrow")
}

test "every command refuses an arrow that checks nothing" with scenarios {
  unreached = "no controller's signal reaches this arrow (draw it in line with its strip)"
  aside = "this arrow ends a chain, so it must point the way that the signal runs"
  (drawing, place, message) = each(
    ("   <---\n\nCA-oooo", "11:4", unreached),
    ("CA-oooo\n      <\n\n>", "12:7", aside),
    ("Coo=<=A", "11:5", unreached),
    ("Cooo^", "11:5", aside),
    ("<--\n\nCoo  o", "13:6", "no controller's signal reaches this lamp"),
  )
  expect lightstrip(each(runner.Command.all), sketch_of([drawing]), "rrrr")
    == refused("wall:{place}", message)
}

test "arrows may turn corners, and end a chain pointing straight on" with scenarios {
  wall = sketch_of(["C>oov", "    |", " <oo<"])
  rows = """
    controller,number,x,y,line,column
    C,0,0,0,11,3
    C,1,1,0,11,4
    C,2,1,1,13,4
    C,3,0,1,13,3
    """
  expect lightstrip(:map, wall) == printed(rows)
}

test "a bad command line or an unreadable file exits with 2" with scenarios {
  scenarios.run(main, autostart: false, () => {
    expect run_command("numbers").exit_code == 2
    expect run_command("numbers x")
      == CommandResult { exit_code: 2, stderr: "lightstrip: x: no such file or folder\n" }
    write_file("binary", [u8(255)])
    expect run_command("numbers binary").exit_code == 2
  })
}

test "volts, resistances and limits don't change what the other commands print" with scenarios {
  command = each(runner.Command.all.filter(other => other is not :drop))
  plain = sketch_of(["CAooo"])
  declared = plain
    .replace("\nsupply A", "volts A 24V\nsupply A")
    .replace("\ncontroller C", "limit o 1mA\ncontroller C")
    .replace("\ndrawing:", "resistance o 100ohm\ndrawing:")
  before = lightstrip(command, plain, "rgb")
  expect lightstrip(command, declared, "rgb") == printed(before.stdout.trim_suffix("\n"))
}

test "every command refuses a resistance for what carries no power" with scenarios {
  wall = "lamp o 60mA\nsupply A 1A\ncontroller C\nresistance -~ 10mohm\ndrawing:\nCAoooo"
  expect lightstrip(each(runner.Command.all), wall, "rrrr")
    == refused("wall:4:1", "'~' carries no power")
}

test "drop passes a strip that's right at its limits" with scenarios {
  wall = """
    volts o 4.4V 5V
    resistance o 1000mohm
    limit oA 240mA
    volts A 5V
    lamp o 60mA GRB
    lamp x 20mA
    supply A 1A
    controller C from 1
    drawing:
    CA>oooooooo-A
    """
  report = """
    feed  at        load  lamps  numbers
    A     10:2   0.240 A      4  C:1-4
    A     10:13  0.240 A      4  C:5-8

    supply     load   rating  status
    A       0.480 A  1.000 A  0.520 A to spare

    feed  at      lowest  lamp
    A     10:2   4.400 V  C:4
    A     10:13  4.400 V  C:5

    UNSURE: the wiring fed at 10:2 may share 0.480 A unevenly, lowest limit 0.240 A
    """
  expect lightstrip(:drop, wall) == printed(report)
}

test "drop takes the way with the fewest characters, whatever its resistance" with scenarios {
  wall = """
    lamp o 1A
    supply A 10A
    controller C
    volts A 5V
    volts o 4.5V 5.5V
    resistance o 0.01ohm
    resistance = 0.2ohm
    resistance - 0.05ohm
    drawing:
      A=+
      : :
    C-o-oo
    """
  report = """
    feed  at       load  lamps  numbers
    A     10:3  3.000 A      3  C:0-2

    supply     load    rating  status
    A       3.000 A  10.000 A  7.000 A to spare

    feed  at     lowest  lamp
    A     10:3  4.570 V  C:2
    """
  expect lightstrip(:drop, wall) == printed(report)
}

test "drop refuses a lamp that has no resistance" with scenarios {
  wall = """
    lamp o 60mA
    lamp x 20mA
    supply A 1A
    controller C
    volts A 5V
    volts ox 4.5V 5.5V
    resistance o 15mohm
    drawing:
    CAooxx
    """
  expect lightstrip(:drop, wall)
    == refused("wall:9:5", "'x' has no resistance, so add a line like 'resistance x 15mohm'")
}

test "drop adds nothing to load's report if no lamp is powered" with scenarios {
  wall = "lamp o 1A\ncontroller C\nvolts o 4V 5V\nresistance o 1ohm\nlimit o 0A\ndrawing:\nCo"
  report = "UNPOWERED: 1 lamp, needing 1.000 A\n  C:0 at 7:2"
  expect lightstrip(:drop, wall) == faulty(report, "a lamp is unpowered or a supply is overloaded")
}

test "drop reports lamps whose supply is too high, which dimming doesn't help" with scenarios {
  wall = "lamp o 1A\nsupply A 2A\ncontroller C\nvolts A 6V\nvolts o 3V 5V\nresistance o 1ohm\ndrawing:\nCAoo"
  report = """
    feed  at      load  lamps  numbers
    A     8:2  2.000 A      2  C:0-1

    supply     load   rating  status
    A       2.000 A  2.000 A  0.000 A to spare

    feed  at    lowest  lamp
    A     8:2  3.000 V  C:1

    HIGH: C:0-1 at 8:3
    """
  expect lightstrip(:drop, wall) == faulty(report, "a lamp's voltage is too high")
}

test "drop lists low, high and hot, and how far to dim" with scenarios {
  wall = """
    lamp o 60mA
    supply A 1A
    supply B 1A
    controller C
    volts A 5V
    volts B 12V
    volts o 4.5V 5.5V
    resistance o 1ohm
    limit o 200mA
    drawing:
    CAoooo~Bo
    """
  report = """
    feed  at       load  lamps  numbers
    A     11:2  0.240 A      4  C:0-3
    B     11:8  0.060 A      1  C:4

    supply     load   rating  status
    A       0.240 A  1.000 A  0.760 A to spare
    B       0.060 A  1.000 A  0.940 A to spare

    feed  at      lowest  lamp
    A     11:2   4.400 V  C:3
    B     11:8  11.940 V  C:4

    LOW: C:2-3 at 11:5
    HIGH: C:4 at 11:9
    HOT: 11:3 carries 0.240 A, limit 0.200 A
    DIM TO: 83%
    """
  causes = "a lamp's voltage is too low, and a lamp's voltage is too high, and the wiring runs hot"
  expect lightstrip(:drop, wall) == faulty(report, causes)
}

test "drop counts a feed's lead and copper cable" with scenarios {
  wall = """
    lamp o 1A
    supply A 10A
    controller C
    volts A 12V
    volts o 11V 13V
    resistance o 15mohm
    resistance A 2m 1.5mm2
    resistance =: 0.5m 0.75mm2
    limit =: 4A
    drawing:
        A
        :
        :
    C>ooooo
    """
  report = """
    feed  at       load  lamps  numbers
    A     11:5  5.000 A      5  C:0-4

    supply     load    rating  status
    A       5.000 A  10.000 A  5.000 A to spare

    feed  at      lowest  lamp
    A     11:5  11.413 V  C:0

    HOT: 12:5 carries 5.000 A, limit 4.000 A
    DIM TO: 80%
    """
  expect lightstrip(:drop, wall) == faulty(report, "the wiring runs hot")
}

test "drop keeps load's faults, and a run of low lamps may span feeds" with scenarios {
  wall = """
    lamp o 1A
    supply A 5A
    supply B 5A
    controller C
    volts AB 5V
    volts o 1.5V 5.5V
    resistance o 1ohm
    drawing:
    CAooooooB~oo
    """
  report = """
    feed  at      load  lamps  numbers
    A     9:2  3.000 A      3  C:0-2
    B     9:9  3.000 A      3  C:3-5

    supply     load   rating  status
    A       3.000 A  5.000 A  2.000 A to spare
    B       3.000 A  5.000 A  2.000 A to spare

    UNPOWERED: 2 lamps, needing 2.000 A
      C:6-7 at 9:11

    JOINED: A at 9:2, B at 9:9

    feed  at    lowest  lamp
    A     9:2  0.000 V  C:2
    B     9:9  0.000 V  C:3

    LOW: C:1-4 at 9:4
    DIM TO: 58%
    """
  load_causes = "a lamp is unpowered or a supply is overloaded, and supplies are joined"
  expect lightstrip(:drop, wall) == faulty(report, "{load_causes}, and a lamp's voltage is too low")
}

test "840 lamps that are fed at both ends pass load, but not drop" with scenarios {
  settings: [Str] = ["volts A 5V", "volts o 4.5V 5.5V", "resistance o 1mohm", "limit o 5A"]
  wall = helpers.sketch_with(settings, ["CA{"o".repeat(840)}A"]).replace("200mA", "60A")
  load = lightstrip(:load, wall)
  expect load.exit_code == 0
  report = """
    {load.stdout}
    feed  at       lowest  lamp
    A     31:2    0.000 V  C:419
    A     31:843  0.000 V  C:420

    LOW: C:20-819 at 31:23
    HOT: 31:3 carries 25.200 A, limit 5.000 A
    HOT: 31:842 carries 25.200 A, limit 5.000 A
    UNSURE: the wiring fed at 31:2 may share 50.400 A unevenly, lowest limit 5.000 A
    DIM TO: 9%
    """
  expect lightstrip(:drop, wall)
    == faulty(report, "a lamp's voltage is too low, and the wiring runs hot")
}

test "drop is unsure of a strip with two feeds, and still exits with 0" with scenarios {
  wall = """
    lamp o 1A
    supply A 10A
    controller C
    volts A 12V
    volts o 11V 13V
    resistance o 5mohm
    resistance - 5m 1mm2
    limit o 3A
    drawing:
    CAooooo-A
    """
  report = """
    feed  at       load  lamps  numbers
    A     10:2  3.000 A      3  C:0-2
    A     10:9  2.000 A      2  C:3-4

    supply     load    rating  status
    A       5.000 A  10.000 A  5.000 A to spare

    feed  at      lowest  lamp
    A     10:2  11.970 V  C:2
    A     10:9  11.635 V  C:3

    UNSURE: the wiring fed at 10:2 may share 5.000 A unevenly, lowest limit 3.000 A
    """
  expect lightstrip(:drop, wall) == printed(report)
}

test "drop is unsure of one feed's wiring if it has a loop" with scenarios {
  wall = """
    lamp o 1A
    supply A 10A
    controller C
    volts A 5V
    volts o 4.5V 5.5V
    resistance o 0.01ohm
    resistance = 0.2ohm
    resistance - 0.05ohm
    limit - 1A
    drawing:
      A=+
      : :
    C-o-oo
    """
  report = """
    feed  at       load  lamps  numbers
    A     11:3  3.000 A      3  C:0-2

    supply     load    rating  status
    A       3.000 A  10.000 A  7.000 A to spare

    feed  at     lowest  lamp
    A     11:3  4.570 V  C:2

    UNSURE: the wiring fed at 11:3 may share 3.000 A unevenly, lowest limit 1.000 A
    """
  expect lightstrip(:drop, wall) == printed(report)
}

test "drop is sure of lamps that add up to the limit, and of a cable that crosses itself"
    with scenarios {
  wall = """
    lamp o 1A
    supply A 10A
    controller C
    volts A 5V
    volts o 4.5V 5.5V
    resistance o 1mohm
    limit o 3A
    limit | 2A
    drawing:
               +-+
               | |
    CAoooA~Aoo-#-+
               |
               o
    """
  report = """
    feed  at       load  lamps  numbers
    A     12:2  2.000 A      2  C:0-1
    A     12:6  1.000 A      1  C:2
    A     12:8  3.000 A      3  C:3-5

    supply     load    rating  status
    A       6.000 A  10.000 A  4.000 A to spare

    feed  at     lowest  lamp
    A     12:2  4.997 V  C:1
    A     12:6  4.999 V  C:2
    A     12:8  4.994 V  C:5
    """
  expect lightstrip(:drop, wall) == printed(report)
}

test "UNSURE lines follow their first feeds' order, between HOT and DIM TO" with scenarios {
  wall = """
    lamp o 1A
    supply A 20A
    controller C
    volts A 5V
    volts o 4.5V 5.5V
    resistance o 1mohm
    limit o 3A
    limit : 2.5A
    drawing:
                  A
                  :
    CAooooooooA~Aooo
    """
  report = """
    feed  at        load  lamps  numbers
    A     10:15  2.000 A      2  C:9-10
    A     12:2   4.000 A      4  C:0-3
    A     12:11  4.000 A      4  C:4-7
    A     12:13  1.000 A      1  C:8

    supply      load    rating  status
    A       11.000 A  20.000 A  9.000 A to spare

    feed  at      lowest  lamp
    A     10:15  4.997 V  C:10
    A     12:2   4.990 V  C:3
    A     12:11  4.990 V  C:4
    A     12:13  4.999 V  C:8

    HOT: 12:3 carries 4.000 A, limit 3.000 A
    HOT: 12:10 carries 4.000 A, limit 3.000 A
    UNSURE: the wiring fed at 10:15 may share 3.000 A unevenly, lowest limit 2.500 A
    UNSURE: the wiring fed at 12:2 may share 8.000 A unevenly, lowest limit 3.000 A
    DIM TO: 75%
    """
  expect lightstrip(:drop, wall) == faulty(report, "the wiring runs hot")
}

test "DIM TO brings a supply within its rating too" with scenarios {
  wall = """
    lamp o 1A
    supply A 1A
    controller C
    volts A 5V
    volts o 4.5V 5.5V
    resistance o 1mohm
    limit o 3A
    drawing:
    CAoooo
    """
  report = """
    feed  at      load  lamps  numbers
    A     9:2  4.000 A      4  C:0-3

    supply     load   rating  status
    A       4.000 A  1.000 A  OVERLOADED by 3.000 A

    feed  at    lowest  lamp
    A     9:2  4.990 V  C:3

    HOT: 9:3 carries 4.000 A, limit 3.000 A
    DIM TO: 25%
    """
  causes = "a lamp is unpowered or a supply is overloaded, and the wiring runs hot"
  expect lightstrip(:drop, wall) == faulty(report, causes)
}

test "DIM TO appears for overloads alone, and leaves out unpowered lamps" with scenarios {
  wall = """
    lamp o 1A
    supply A 2A
    supply B 1.5A
    controller C
    volts AB 5V
    volts o 4.5V 5.5V
    resistance o 1mohm
    drawing:
    CAoo~Boo~Ao~oooo
    """
  report = """
    feed  at       load  lamps  numbers
    A     9:2   2.000 A      2  C:0-1
    B     9:6   2.000 A      2  C:2-3
    A     9:10  1.000 A      1  C:4

    supply     load   rating  status
    A       3.000 A  2.000 A  OVERLOADED by 1.000 A
    B       2.000 A  1.500 A  OVERLOADED by 0.500 A

    UNPOWERED: 4 lamps, needing 4.000 A
      C:5-8 at 9:13

    feed  at     lowest  lamp
    A     9:2   4.997 V  C:1
    B     9:6   4.997 V  C:3
    A     9:10  4.999 V  C:4

    DIM TO: 66%
    """
  expect lightstrip(:drop, wall) == faulty(report, "a lamp is unpowered or a supply is overloaded")
}

test "numbers ignores the comments beside a staircase" with scenarios {
  lines = """
    drawing:
       oooo<+  // top step
            |
    CA>oooo-+  // bottom step, fed from the closet
    """
  report = """
    controller  lamps  numbers
    C               8  0-7

    The grid is 4 wide and 2 high.
     7 6 5 4
     0 1 2 3
    """
  expect lightstrip(:numbers, below_legend(lines)) == printed(report)
}

test "load counts no lamp or feed that's in a comment" with scenarios {
  lines = "drawing:\nCAoooo//oooo-A // spare strip, not fitted"
  report = """
    feed  at      load  lamps  numbers
    A     5:2  0.240 A      4  C:0-3

    supply     load   rating  status
    A       0.240 A  1.000 A  0.760 A to spare
    """
  expect lightstrip(:load, below_legend(lines)) == printed(report)
}

test "map counts a comment's line in its places" with scenarios {
  lines = "drawing:\n// oooo was here\nC>ooo\t//\t階段 v | é\n//"
  rows = """
    controller,number,x,y,line,column
    C,0,0,0,6,3
    C,1,1,0,6,4
    C,2,2,0,6,5
    """
  expect lightstrip(:map, below_legend(lines)) == printed(rows)
}

test "drop takes no feed or limit from a comment" with scenarios {
  lines = """
    volts A 5V
    volts o 4.5V 5.5V
    resistance o 1ohm
    drawing:
    //   A, if the far end is dim
    CAoooo // limit o 1mA
    """
  report = """
    feed  at      load  lamps  numbers
    A     9:2  0.240 A      4  C:0-3

    supply     load   rating  status
    A       0.240 A  1.000 A  0.760 A to spare

    feed  at    lowest  lamp
    A     9:2  4.400 V  C:3

    LOW: C:2-3 at 9:5
    DIM TO: 83%
    """
  expect lightstrip(:drop, below_legend(lines)) == faulty(report, "a lamp's voltage is too low")
}

test "paint needs no color for a lamp that's in a comment" with scenarios {
  lines = """
    drawing:
    C>oo+ // upper shelf
        | // behind the post: ooo
      oo+ // lower shelf
    """
  rows = """
    controller,number,first,second,third
    C,0,0,255,0
    C,1,255,0,0
    C,2,0,0,0
    C,3,0,0,255
    """
  expect lightstrip(:paint, below_legend(lines), "rg\nb.\n") == printed(rows)
}

test "a line with only a comment parts the wiring" with scenarios {
  lines = "drawing:\nC>oo+\n//  |\n  ooo"
  expect lightstrip(:numbers, below_legend(lines))
    == refused("wall:7:3", "no controller's signal reaches this lamp")
}

test "a single slash starts no comment" with scenarios {
  lines = "drawing:\nCAoooo / shelf // one slash"
  expect lightstrip(:load, below_legend(lines))
    == refused("wall:5:8", "'/' isn't wiring, and hasn't been declared")
}

test "every command refuses a row of slash lamps, and doesn't leave it out" with scenarios {
  lines = """
    lamp / 60mA
    drawing:
    CAoo+
        |
      //+
    """
  expect lightstrip(each(runner.Command.all), below_legend(lines))
    == refused("wall:4:1", "'/' is kept for comments, so choose another character")
}

test "every command refuses a slash as a lamp, so a typo can't turn lamps into a comment"
    with scenarios {
  wall = "lamp o 60mA\nlamp / 60mA\nsupply A 100mA\ncontroller C\ndrawing:\nCAo//oo0oo\n"
  expect lightstrip(each(runner.Command.all), wall)
    == refused("wall:2:1", "'/' is kept for comments, so choose another character")
}

test "every command refuses a comment that would swallow rows or a limit" with scenarios {
  (lines, place) = each(
    ("drawing:\nCAoo+ // top\r    |\r oooo\r", "5:7"),
    ("// thin strip\rlimit o 1mA\ndrawing:\nCAoo", "4:1"),
  )
  expect lightstrip(each(runner.Command.all), below_legend(lines))
    == refused("wall:{place}", swallowed)
}

test "paint refuses a comment that would swallow a color" with scenarios {
  flag = "// dusk\rcolor r 100000\npicture:\nr"
  expect lightstrip(:paint, sketch_of(["Co"]), flag) == refused("flag:1:1", swallowed)
}

test "a current may have a sign, an exponent or more zeros" with scenarios {
  wall = """
    lamp o +60mA
    lamp x 0.0125000A
    supply A 1e0A
    supply B 2A
    controller C
    drawing:
    CAoox
    """
  report = """
    feed  at         load  lamps  numbers
    A     7:2  0.132500 A      3  C:0-2

    supply        load   rating  status
    A       0.132500 A  1.000 A  0.867500 A to spare
    B          0.000 A  2.000 A  2.000 A to spare
    """
  expect lightstrip(:load, wall) == printed(report)
}

test "a bad setting is named before a mistake in the drawing" with scenarios {
  wall = "lamp o 1A\nvolts A +5V\nsupply A 1A\ncontroller C\ndrawing:\nCAo0o\n"
  message = "'+5V' isn't a number from 0 to 10000 with at most three decimals, followed by V"
  expect lightstrip(:map, wall) == refused("wall:2:1", message)
}

test "an unknown first word is named before a bad setting above it" with scenarios {
  wall = "volts A +5V\nlamp o 1A\nsupply A 1A\nbulb x 1A\ncontroller C\ndrawing:\nCAo0o\n"
  message = "expected 'lamp', 'supply', 'controller', 'volts', 'resistance', 'limit' or 'drawing:'"
  expect lightstrip(:map, wall) == refused("wall:4:1", message)
}

test "numbers lists chains as they're drawn, and pads to the widest label" with scenarios {
  wall = """
    lamp o 60mA
    controller C
    controller D from 99
    controller E
    drawing:
      oo-o<D

    C>ooo  E-
    """
  report = """
    controller  lamps  numbers
    D               3  99-101
    C               3  0-2
    E               0  none

    The grid is 4 wide and 2 high.
     D:101 D:100        D:99
       C:0   C:1   C:2
    """
  expect lightstrip(:numbers, wall) == printed(report)
}

test "paint takes a row that begins with slashes, and each lamp's channel order" with scenarios {
  wall = "lamp o 60mA\nlamp x 20mA bgr\ncontroller C\ndrawing:\nC>ox+\n    |\n  x-o\n"
  flag = "color / #010203\ncolor r 100000\npicture:\n//w\n\nr g\n"
  rows = """
    controller,number,first,second,third
    C,0,1,2,3
    C,1,3,2,1
    C,2,0,255,0
    C,3,0,0,16
    """
  expect lightstrip(:paint, wall, flag) == printed(rows)
}

test "paint refuses a comment that would swallow the picture's heading" with scenarios {
  flag = "color o ff8800\n// dusk\rpicture:\no\n"
  expect lightstrip(:paint, sketch_of(["Co"]), flag) == refused("flag:2:1", swallowed)
}

test "each stretch is judged by itself, whether it's joined, looped or unfed" with scenarios {
  wall = """
    lamp o 1A
    supply A 10A
    supply B 10A
    controller C
    volts AB 5V
    volts o 4.5V 5.5V
    resistance o 1mohm
    limit o 2A
    limit = 1A
    drawing:
    CAoooB~Aoo~o-o
             : : :
           +=+ +=+
           : :
           +=+
    """
  report = """
    feed  at       load  lamps  numbers
    A     11:2  2.000 A      2  C:0-1
    B     11:6  1.000 A      1  C:2
    A     11:8  2.000 A      2  C:3-4

    supply     load    rating  status
    A       4.000 A  10.000 A  6.000 A to spare
    B       1.000 A  10.000 A  9.000 A to spare

    UNPOWERED: 2 lamps, needing 2.000 A
      C:5-6 at 11:12

    JOINED: A at 11:2, B at 11:6

    feed  at     lowest  lamp
    A     11:2  4.997 V  C:1
    B     11:6  4.999 V  C:2
    A     11:8  4.997 V  C:4

    UNSURE: the wiring fed at 11:2 may share 3.000 A unevenly, lowest limit 2.000 A
    UNSURE: the wiring fed at 11:8 may share 2.000 A unevenly, lowest limit 1.000 A
    """
  causes = "a lamp is unpowered or a supply is overloaded, and supplies are joined"
  expect lightstrip(:drop, wall) == faulty(report, causes)
}

test "HOT names one character for a feed, and DIM TO allows for the others" with scenarios {
  wall = """
    lamp o 1A
    supply A 30A
    controller C
    volts A 5V
    volts o 4.5V 5.5V
    resistance o 1mohm
    limit A 7A
    limit - 0.5A
    drawing:
    CAoooooooo-oo
    """
  report = """
    feed  at        load  lamps  numbers
    A     10:2  10.000 A     10  C:0-9

    supply      load    rating  status
    A       10.000 A  30.000 A  20.000 A to spare

    feed  at     lowest  lamp
    A     10:2  4.945 V  C:9

    HOT: 10:2 carries 10.000 A, limit 7.000 A
    DIM TO: 25%
    """
  expect lightstrip(:drop, wall) == faulty(report, "the wiring runs hot")
}
