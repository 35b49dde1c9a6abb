// What `numbers` prints.
import server/scenarios
import /src/helpers { sketch_of }
import ./runner { lightstrip, printed }

test "numbers shows a chain where it's drawn" with scenarios {
  wall = sketch_of(["C>oooooo+", "        |", "  oo-ooo<"])
  report = """
    controller  lamps  numbers
    C              11  0-10

    The grid is 6 wide and 2 high.
      0  1  2  3  4  5
     10  9     8  7  6
    """
  expect lightstrip(:numbers, wall) == printed(report)
}

test "numbers names the controller if there are several" with scenarios {
  wall = sketch_of(["C-", "", "Do"])
  report = """
    controller  lamps  numbers
    C               0  none
    D               1  100

    The grid is 1 wide and 1 high.
     D:100
    """
  expect lightstrip(:numbers, wall) == printed(report)
}

test "numbers lines up three chains, whatever their names" with scenarios {
  wall = "lamp o 1A\ncontroller É\ncontroller F\ncontroller G\ndrawing:\nGo Éo Fo"
  expect lightstrip(:numbers, wall).stdout.lines().last() == " G:0 É:0 F:0"
}

test "numbers lists chains as they're drawn, and pads to the widest label" with scenarios {
  wall = """
    lamp o 60mA
    controller C
    controller D from 99
    controller E
    drawing:
      oo-o<D

    C>ooo  E-
    """
  report = """
    controller  lamps  numbers
    D               3  99-101
    C               3  0-2
    E               0  none

    The grid is 4 wide and 2 high.
     D:101 D:100        D:99
       C:0   C:1   C:2
    """
  expect lightstrip(:numbers, wall) == printed(report)
}
