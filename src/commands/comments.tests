// How the commands treat comments, and what could be mistaken for one.
import server/scenarios
import /src/helpers { sketch_of }
import ./runner { Command, faulty, lightstrip, printed, refused }

const swallowed = "this comment goes on after a carriage return, so end its line with LF or CR LF"

// Makes a sketch with lamp o, supply A and controller C, and these lines from line 4.
fn below_legend(lines: Str) -> Text { "lamp o 60mA GRB\nsupply A 1A\ncontroller C\n{lines}\n" }

test "numbers ignores the comments beside a staircase" with scenarios {
  lines = """
    drawing:
       oooo<+  // top step
            |
    CA>oooo-+  // bottom step, fed from the closet
    """
  report = """
    controller  lamps  numbers
    C               8  0-7

    The grid is 4 wide and 2 high.
     7 6 5 4
     0 1 2 3
    """
  expect lightstrip(:numbers, below_legend(lines)) == printed(report)
}

test "load counts no lamp or feed that's in a comment" with scenarios {
  lines = "drawing:\nCAoooo//oooo-A // spare strip, not fitted"
  report = """
    feed  at      load  lamps  numbers
    A     5:2  0.240 A      4  C:0-3

    supply     load   rating  status
    A       0.240 A  1.000 A  0.760 A to spare
    """
  expect lightstrip(:load, below_legend(lines)) == printed(report)
}

test "drop takes no feed or limit from a comment" with scenarios {
  lines = """
    volts A 5V
    volts o 4.5V 5.5V
    resistance o 1ohm
    drawing:
    //   A, if the far end is dim
    CAoooo // limit o 1mA
    """
  report = """
    feed  at      load  lamps  numbers
    A     9:2  0.240 A      4  C:0-3

    supply     load   rating  status
    A       0.240 A  1.000 A  0.760 A to spare

    feed  at    lowest  lamp
    A     9:2  4.400 V  C:3

    LOW: C:2-3 at 9:5
    DIM TO: 83%
    """
  expect lightstrip(:drop, below_legend(lines)) == faulty(report, "a lamp's voltage is too low")
}

test "map counts a comment's line in its places" with scenarios {
  lines = "drawing:\n// oooo was here\nC>ooo\t//\t階段 v | é\n//"
  rows = """
    controller,number,x,y,line,column
    C,0,0,0,6,3
    C,1,1,0,6,4
    C,2,2,0,6,5
    """
  expect lightstrip(:map, below_legend(lines)) == printed(rows)
}

test "paint needs no color for a lamp that's in a comment" with scenarios {
  lines = """
    drawing:
    C>oo+ // upper shelf
        | // behind the post: ooo
      oo+ // lower shelf
    """
  rows = """
    controller,number,first,second,third
    C,0,0,255,0
    C,1,255,0,0
    C,2,0,0,0
    C,3,0,0,255
    """
  expect lightstrip(:paint, below_legend(lines), "rg\nb.\n") == printed(rows)
}

test "a line with only a comment parts the wiring" with scenarios {
  lines = "drawing:\nC>oo+\n//  |\n  ooo"
  expect lightstrip(:numbers, below_legend(lines))
    == refused("wall:7:3", "no controller's signal reaches this lamp")
}

test "a single slash starts no comment" with scenarios {
  lines = "drawing:\nCAoooo / shelf // one slash"
  expect lightstrip(:load, below_legend(lines))
    == refused("wall:5:8", "'/' isn't wiring, and hasn't been declared")
}

test "every command refuses a row of slash lamps, and doesn't leave it out" with scenarios {
  lines = """
    lamp / 60mA
    drawing:
    CAoo+
        |
      //+
    """
  expect lightstrip(each(Command.all), below_legend(lines))
    == refused("wall:4:1", "'/' is kept for comments, so choose another character")
}

test "every command refuses a slash as a lamp, so a typo can't turn lamps into a comment"
    with scenarios {
  wall = "lamp o 60mA\nlamp / 60mA\nsupply A 100mA\ncontroller C\ndrawing:\nCAo//oo0oo\n"
  expect lightstrip(each(Command.all), wall)
    == refused("wall:2:1", "'/' is kept for comments, so choose another character")
}

test "every command refuses a comment that would swallow rows or a limit" with scenarios {
  (lines, place) = each(
    ("drawing:\nCAoo+ // top\r    |\r oooo\r", "5:7"),
    ("// thin strip\rlimit o 1mA\ndrawing:\nCAoo", "4:1"),
  )
  expect lightstrip(each(Command.all), below_legend(lines)) == refused("wall:{place}", swallowed)
}

test "paint refuses a comment that would swallow a color" with scenarios {
  flag = "// dusk\rcolor r 100000\npicture:\nr"
  expect lightstrip(:paint, sketch_of(["Co"]), flag) == refused("flag:1:1", swallowed)
}

test "paint refuses a comment that would swallow the picture's heading" with scenarios {
  flag = "color o ff8800\n// dusk\rpicture:\no\n"
  expect lightstrip(:paint, sketch_of(["Co"]), flag) == refused("flag:2:1", swallowed)
}
