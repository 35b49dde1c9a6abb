// What `load` prints, and its verdict.
import server/scenarios
import /src/helpers { sketch_of }
import ./runner { Command, faulty, lightstrip, printed }

test "load lists each feed and supply" with scenarios {
  wall = sketch_of(["CAoo-~B", " :", "Do*"])
  report = """
    feed  at          load  lamps  numbers
    A     11:2  0.192500 A      4  C:0-1 D:100-101
    B     11:7     0.000 A      0  none

    supply        load   rating  status
    A       0.192500 A  0.200 A  0.007500 A to spare
    B          0.000 A  0.120 A  0.120 A to spare
    """
  expect lightstrip(:load, wall) == printed(report)
}

test "load reports overloads and unpowered lamps, and exits with 3" with scenarios {
  wall = sketch_of(["Co~Booo~oo"])
  report = """
    feed  at       load  lamps  numbers
    B     11:4  0.180 A      3  C:1-3

    supply     load   rating  status
    A       0.000 A  0.200 A  0.200 A to spare
    B       0.180 A  0.120 A  OVERLOADED by 0.060 A

    UNPOWERED: 3 lamps, needing 0.180 A
      C:0 at 11:2
      C:4-5 at 11:9
    """
  causes = "a lamp is unpowered or a supply is overloaded"
  expect lightstrip(:load, wall) == faulty(report, causes)
}

test "a range of unpowered lamps doesn't run on into the next chain" with scenarios {
  wall = "lamp o 1A\ncontroller C\ncontroller D from 2\ndrawing:\nCoo Doo"
  report = """
    UNPOWERED: 4 lamps, needing 4.000 A
      C:0-1 at 5:2
      D:2-3 at 5:6
    """
  causes = "a lamp is unpowered or a supply is overloaded"
  expect lightstrip(:load, wall) == faulty(report, causes)
}

test "load reports joined supplies, and exits with 3" with scenarios {
  wall = """
    lamp o 60mA
    supply A 120mA
    supply B 60mA
    controller C
    drawing:
    CAoooB
    """
  report = """
    feed  at      load  lamps  numbers
    A     6:2  0.120 A      2  C:0-1
    B     6:6  0.060 A      1  C:2

    supply     load   rating  status
    A       0.120 A  0.120 A  0.000 A to spare
    B       0.060 A  0.060 A  0.000 A to spare

    JOINED: A at 6:2, B at 6:6
    """
  causes = "supplies are joined"
  expect lightstrip(:load, wall) == faulty(report, causes)
}

test "load lists each joined stretch, after the other faults" with scenarios {
  wall = """
    lamp o 60mA
    supply A 1A
    supply B 1A
    supply F 100mA
    controller C
    drawing:
           B
           :
    CAoAoooooFoo~oo

    F=A
    """
  report = """
    feed  at       load  lamps  numbers
    B     7:8   0.120 A      2  C:3-4
    A     9:2   0.060 A      1  C:0
    A     9:4   0.120 A      2  C:1-2
    F     9:10  0.180 A      3  C:5-7
    F     11:1  0.000 A      0  none
    A     11:3  0.000 A      0  none

    supply     load   rating  status
    A       0.180 A  1.000 A  0.820 A to spare
    B       0.120 A  1.000 A  0.880 A to spare
    F       0.180 A  0.100 A  OVERLOADED by 0.080 A

    UNPOWERED: 2 lamps, needing 0.120 A
      C:8-9 at 9:14

    JOINED: B at 7:8, A at 9:2, F at 9:10
    JOINED: F at 11:1, A at 11:3
    """
  causes = "a lamp is unpowered or a supply is overloaded, and supplies are joined"
  expect lightstrip(:load, wall) == faulty(report, causes)
}

test "supplies that a controller, a crossing or a ~ parts aren't joined" with scenarios {
  wall = """
    lamp o 60mA
    supply A 1A
    supply B 1A
    controller C
    drawing:
            B
            :
    B=CAooA-#-o~Boo
            :
            B
    """
  report = """
    feed  at       load  lamps  numbers
    B     6:9   0.000 A      0  none
    B     8:1   0.000 A      0  none
    A     8:4   0.060 A      1  C:0
    A     8:7   0.120 A      2  C:1-2
    B     8:13  0.120 A      2  C:3-4
    B     10:9  0.000 A      0  none

    supply     load   rating  status
    A       0.180 A  1.000 A  0.820 A to spare
    B       0.120 A  1.000 A  0.880 A to spare
    """
  expect lightstrip(:load, wall) == printed(report)
}

test "the other commands ignore joined supplies" with scenarios {
  command = each(Command.numbers, :map, :paint)
  unfed = lightstrip(command, sketch_of(["C-ooo-"]), "rgb")
  expect lightstrip(command, sketch_of(["CAoooB"]), "rgb")
    == printed(unfed.stdout.trim_suffix("\n"))
}
