// What `drop` prints, and its verdict. Its UNSURE lines are in drop_unsure.tests.
import server/scenarios
import /src/helpers { sketch_with }
import ./runner { faulty, lightstrip, printed, refused }

test "drop refuses a lamp that has no resistance" with scenarios {
  wall = """
    lamp o 60mA
    lamp x 20mA
    supply A 1A
    controller C
    volts A 5V
    volts ox 4.5V 5.5V
    resistance o 15mohm
    drawing:
    CAooxx
    """
  expect lightstrip(:drop, wall)
    == refused("wall:9:5", "'x' has no resistance, so add a line like 'resistance x 15mohm'")
}

test "drop passes a strip that's right at its limits" with scenarios {
  wall = """
    volts o 4.4V 5V
    resistance o 1000mohm
    limit oA 240mA
    volts A 5V
    lamp o 60mA GRB
    lamp x 20mA
    supply A 1A
    controller C from 1
    drawing:
    CA>oooooooo-A
    """
  report = """
    feed  at        load  lamps  numbers
    A     10:2   0.240 A      4  C:1-4
    A     10:13  0.240 A      4  C:5-8

    supply     load   rating  status
    A       0.480 A  1.000 A  0.520 A to spare

    feed  at      lowest  lamp
    A     10:2   4.400 V  C:4
    A     10:13  4.400 V  C:5

    UNSURE: the wiring fed at 10:2 may share 0.480 A unevenly, lowest limit 0.240 A
    """
  expect lightstrip(:drop, wall) == printed(report)
}

test "drop takes the way with the fewest characters, whatever its resistance" with scenarios {
  wall = """
    lamp o 1A
    supply A 10A
    controller C
    volts A 5V
    volts o 4.5V 5.5V
    resistance o 0.01ohm
    resistance = 0.2ohm
    resistance - 0.05ohm
    drawing:
      A=+
      : :
    C-o-oo
    """
  report = """
    feed  at       load  lamps  numbers
    A     10:3  3.000 A      3  C:0-2

    supply     load    rating  status
    A       3.000 A  10.000 A  7.000 A to spare

    feed  at     lowest  lamp
    A     10:3  4.570 V  C:2
    """
  expect lightstrip(:drop, wall) == printed(report)
}

test "drop adds nothing to load's report if no lamp is powered" with scenarios {
  wall = "lamp o 1A\ncontroller C\nvolts o 4V 5V\nresistance o 1ohm\nlimit o 0A\ndrawing:\nCo"
  report = "UNPOWERED: 1 lamp, needing 1.000 A\n  C:0 at 7:2"
  expect lightstrip(:drop, wall) == faulty(report, "a lamp is unpowered or a supply is overloaded")
}

test "drop reports lamps whose supply is too high, which dimming doesn't help" with scenarios {
  wall = "lamp o 1A\nsupply A 2A\ncontroller C\nvolts A 6V\nvolts o 3V 5V\nresistance o 1ohm\ndrawing:\nCAoo"
  report = """
    feed  at      load  lamps  numbers
    A     8:2  2.000 A      2  C:0-1

    supply     load   rating  status
    A       2.000 A  2.000 A  0.000 A to spare

    feed  at    lowest  lamp
    A     8:2  3.000 V  C:1

    HIGH: C:0-1 at 8:3
    """
  expect lightstrip(:drop, wall) == faulty(report, "a lamp's voltage is too high")
}

test "drop lists low, high and hot, and how far to dim" with scenarios {
  wall = """
    lamp o 60mA
    supply A 1A
    supply B 1A
    controller C
    volts A 5V
    volts B 12V
    volts o 4.5V 5.5V
    resistance o 1ohm
    limit o 200mA
    drawing:
    CAoooo~Bo
    """
  report = """
    feed  at       load  lamps  numbers
    A     11:2  0.240 A      4  C:0-3
    B     11:8  0.060 A      1  C:4

    supply     load   rating  status
    A       0.240 A  1.000 A  0.760 A to spare
    B       0.060 A  1.000 A  0.940 A to spare

    feed  at      lowest  lamp
    A     11:2   4.400 V  C:3
    B     11:8  11.940 V  C:4

    LOW: C:2-3 at 11:5
    HIGH: C:4 at 11:9
    HOT: 11:3 carries 0.240 A, limit 0.200 A
    DIM TO: 83%
    """
  causes = "a lamp's voltage is too low, and a lamp's voltage is too high, and the wiring runs hot"
  expect lightstrip(:drop, wall) == faulty(report, causes)
}

test "drop counts a feed's lead and copper cable" with scenarios {
  wall = """
    lamp o 1A
    supply A 10A
    controller C
    volts A 12V
    volts o 11V 13V
    resistance o 15mohm
    resistance A 2m 1.5mm2
    resistance =: 0.5m 0.75mm2
    limit =: 4A
    drawing:
        A
        :
        :
    C>ooooo
    """
  report = """
    feed  at       load  lamps  numbers
    A     11:5  5.000 A      5  C:0-4

    supply     load    rating  status
    A       5.000 A  10.000 A  5.000 A to spare

    feed  at      lowest  lamp
    A     11:5  11.413 V  C:0

    HOT: 12:5 carries 5.000 A, limit 4.000 A
    DIM TO: 80%
    """
  expect lightstrip(:drop, wall) == faulty(report, "the wiring runs hot")
}

test "drop keeps load's faults, and a run of low lamps may span feeds" with scenarios {
  wall = """
    lamp o 1A
    supply A 5A
    supply B 5A
    controller C
    volts AB 5V
    volts o 1.5V 5.5V
    resistance o 1ohm
    drawing:
    CAooooooB~oo
    """
  report = """
    feed  at      load  lamps  numbers
    A     9:2  3.000 A      3  C:0-2
    B     9:9  3.000 A      3  C:3-5

    supply     load   rating  status
    A       3.000 A  5.000 A  2.000 A to spare
    B       3.000 A  5.000 A  2.000 A to spare

    UNPOWERED: 2 lamps, needing 2.000 A
      C:6-7 at 9:11

    JOINED: A at 9:2, B at 9:9

    feed  at    lowest  lamp
    A     9:2  0.000 V  C:2
    B     9:9  0.000 V  C:3

    LOW: C:1-4 at 9:4
    DIM TO: 58%
    """
  load_causes = "a lamp is unpowered or a supply is overloaded, and supplies are joined"
  expect lightstrip(:drop, wall) == faulty(report, "{load_causes}, and a lamp's voltage is too low")
}

test "840 lamps that are fed at both ends pass load, but not drop" with scenarios {
  settings: [Str] = ["volts A 5V", "volts o 4.5V 5.5V", "resistance o 1mohm", "limit o 5A"]
  wall = sketch_with(settings, ["CA{"o".repeat(840)}A"]).replace("200mA", "60A")
  load = lightstrip(:load, wall)
  expect load.exit_code == 0
  report = """
    {load.stdout}
    feed  at       lowest  lamp
    A     31:2    0.000 V  C:419
    A     31:843  0.000 V  C:420

    LOW: C:20-819 at 31:23
    HOT: 31:3 carries 25.200 A, limit 5.000 A
    HOT: 31:842 carries 25.200 A, limit 5.000 A
    UNSURE: the wiring fed at 31:2 may share 50.400 A unevenly, lowest limit 5.000 A
    DIM TO: 9%
    """
  expect lightstrip(:drop, wall)
    == faulty(report, "a lamp's voltage is too low, and the wiring runs hot")
}

test "HOT names one character for a feed, and DIM TO allows for the others" with scenarios {
  wall = """
    lamp o 1A
    supply A 30A
    controller C
    volts A 5V
    volts o 4.5V 5.5V
    resistance o 1mohm
    limit A 7A
    limit - 0.5A
    drawing:
    CAoooooooo-oo
    """
  report = """
    feed  at        load  lamps  numbers
    A     10:2  10.000 A     10  C:0-9

    supply      load    rating  status
    A       10.000 A  30.000 A  20.000 A to spare

    feed  at     lowest  lamp
    A     10:2  4.945 V  C:9

    HOT: 10:2 carries 10.000 A, limit 7.000 A
    DIM TO: 25%
    """
  expect lightstrip(:drop, wall) == faulty(report, "the wiring runs hot")
}

test "DIM TO brings a supply within its rating too" with scenarios {
  wall = """
    lamp o 1A
    supply A 1A
    controller C
    volts A 5V
    volts o 4.5V 5.5V
    resistance o 1mohm
    limit o 3A
    drawing:
    CAoooo
    """
  report = """
    feed  at      load  lamps  numbers
    A     9:2  4.000 A      4  C:0-3

    supply     load   rating  status
    A       4.000 A  1.000 A  OVERLOADED by 3.000 A

    feed  at    lowest  lamp
    A     9:2  4.990 V  C:3

    HOT: 9:3 carries 4.000 A, limit 3.000 A
    DIM TO: 25%
    """
  causes = "a lamp is unpowered or a supply is overloaded, and the wiring runs hot"
  expect lightstrip(:drop, wall) == faulty(report, causes)
}

test "DIM TO appears for overloads alone, and leaves out unpowered lamps" with scenarios {
  wall = """
    lamp o 1A
    supply A 2A
    supply B 1.5A
    controller C
    volts AB 5V
    volts o 4.5V 5.5V
    resistance o 1mohm
    drawing:
    CAoo~Boo~Ao~oooo
    """
  report = """
    feed  at       load  lamps  numbers
    A     9:2   2.000 A      2  C:0-1
    B     9:6   2.000 A      2  C:2-3
    A     9:10  1.000 A      1  C:4

    supply     load   rating  status
    A       3.000 A  2.000 A  OVERLOADED by 1.000 A
    B       2.000 A  1.500 A  OVERLOADED by 0.500 A

    UNPOWERED: 4 lamps, needing 4.000 A
      C:5-8 at 9:13

    feed  at     lowest  lamp
    A     9:2   4.997 V  C:1
    B     9:6   4.997 V  C:3
    A     9:10  4.999 V  C:4

    DIM TO: 66%
    """
  expect lightstrip(:drop, wall) == faulty(report, "a lamp is unpowered or a supply is overloaded")
}
