// When `drop` prints an UNSURE line, and where.
import server/scenarios
import ./runner { faulty, lightstrip, printed }

test "drop is unsure of a strip with two feeds, and still exits with 0" with scenarios {
  wall = """
    lamp o 1A
    supply A 10A
    controller C
    volts A 12V
    volts o 11V 13V
    resistance o 5mohm
    resistance - 5m 1mm2
    limit o 3A
    drawing:
    CAooooo-A
    """
  report = """
    feed  at       load  lamps  numbers
    A     10:2  3.000 A      3  C:0-2
    A     10:9  2.000 A      2  C:3-4

    supply     load    rating  status
    A       5.000 A  10.000 A  5.000 A to spare

    feed  at      lowest  lamp
    A     10:2  11.970 V  C:2
    A     10:9  11.635 V  C:3

    UNSURE: the wiring fed at 10:2 may share 5.000 A unevenly, lowest limit 3.000 A
    """
  expect lightstrip(:drop, wall) == printed(report)
}

test "drop is unsure of one feed's wiring if it has a loop" with scenarios {
  wall = """
    lamp o 1A
    supply A 10A
    controller C
    volts A 5V
    volts o 4.5V 5.5V
    resistance o 0.01ohm
    resistance = 0.2ohm
    resistance - 0.05ohm
    limit - 1A
    drawing:
      A=+
      : :
    C-o-oo
    """
  report = """
    feed  at       load  lamps  numbers
    A     11:3  3.000 A      3  C:0-2

    supply     load    rating  status
    A       3.000 A  10.000 A  7.000 A to spare

    feed  at     lowest  lamp
    A     11:3  4.570 V  C:2

    UNSURE: the wiring fed at 11:3 may share 3.000 A unevenly, lowest limit 1.000 A
    """
  expect lightstrip(:drop, wall) == printed(report)
}

test "drop is sure of lamps that add up to the limit, and of a cable that crosses itself"
    with scenarios {
  wall = """
    lamp o 1A
    supply A 10A
    controller C
    volts A 5V
    volts o 4.5V 5.5V
    resistance o 1mohm
    limit o 3A
    limit | 2A
    drawing:
               +-+
               | |
    CAoooA~Aoo-#-+
               |
               o
    """
  report = """
    feed  at       load  lamps  numbers
    A     12:2  2.000 A      2  C:0-1
    A     12:6  1.000 A      1  C:2
    A     12:8  3.000 A      3  C:3-5

    supply     load    rating  status
    A       6.000 A  10.000 A  4.000 A to spare

    feed  at     lowest  lamp
    A     12:2  4.997 V  C:1
    A     12:6  4.999 V  C:2
    A     12:8  4.994 V  C:5
    """
  expect lightstrip(:drop, wall) == printed(report)
}

test "UNSURE lines follow their first feeds' order, between HOT and DIM TO" with scenarios {
  wall = """
    lamp o 1A
    supply A 20A
    controller C
    volts A 5V
    volts o 4.5V 5.5V
    resistance o 1mohm
    limit o 3A
    limit : 2.5A
    drawing:
                  A
                  :
    CAooooooooA~Aooo
    """
  report = """
    feed  at        load  lamps  numbers
    A     10:15  2.000 A      2  C:9-10
    A     12:2   4.000 A      4  C:0-3
    A     12:11  4.000 A      4  C:4-7
    A     12:13  1.000 A      1  C:8

    supply      load    rating  status
    A       11.000 A  20.000 A  9.000 A to spare

    feed  at      lowest  lamp
    A     10:15  4.997 V  C:10
    A     12:2   4.990 V  C:3
    A     12:11  4.990 V  C:4
    A     12:13  4.999 V  C:8

    HOT: 12:3 carries 4.000 A, limit 3.000 A
    HOT: 12:10 carries 4.000 A, limit 3.000 A
    UNSURE: the wiring fed at 10:15 may share 3.000 A unevenly, lowest limit 2.500 A
    UNSURE: the wiring fed at 12:2 may share 8.000 A unevenly, lowest limit 3.000 A
    DIM TO: 75%
    """
  expect lightstrip(:drop, wall) == faulty(report, "the wiring runs hot")
}

test "each stretch is judged by itself, whether it's joined, looped or unfed" with scenarios {
  wall = """
    lamp o 1A
    supply A 10A
    supply B 10A
    controller C
    volts AB 5V
    volts o 4.5V 5.5V
    resistance o 1mohm
    limit o 2A
    limit = 1A
    drawing:
    CAoooB~Aoo~o-o
             : : :
           +=+ +=+
           : :
           +=+
    """
  report = """
    feed  at       load  lamps  numbers
    A     11:2  2.000 A      2  C:0-1
    B     11:6  1.000 A      1  C:2
    A     11:8  2.000 A      2  C:3-4

    supply     load    rating  status
    A       4.000 A  10.000 A  6.000 A to spare
    B       1.000 A  10.000 A  9.000 A to spare

    UNPOWERED: 2 lamps, needing 2.000 A
      C:5-6 at 11:12

    JOINED: A at 11:2, B at 11:6

    feed  at     lowest  lamp
    A     11:2  4.997 V  C:1
    B     11:6  4.999 V  C:2
    A     11:8  4.997 V  C:4

    UNSURE: the wiring fed at 11:2 may share 3.000 A unevenly, lowest limit 2.000 A
    UNSURE: the wiring fed at 11:8 may share 2.000 A unevenly, lowest limit 1.000 A
    """
  causes = "a lamp is unpowered or a supply is overloaded, and supplies are joined"
  expect lightstrip(:drop, wall) == faulty(report, causes)
}
