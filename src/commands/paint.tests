// What `paint` prints, and the pictures that it refuses.
import server/scenarios
import /src/helpers { sketch_of }
import ./runner { lightstrip, printed, refused }

test "paint reverses a row whose strip runs backward" with scenarios {
  wall = sketch_of(["C>oo+", "    |", "  oo<"])
  flag = "rg\nbw\n"
  rows = """
    controller,number,first,second,third
    C,0,255,0,0
    C,1,0,255,0
    C,2,255,255,255
    C,3,0,0,255
    """
  expect lightstrip(:paint, wall, flag) == printed(rows)
}

test "paint takes a row that begins with slashes, and each lamp's channel order" with scenarios {
  wall = "lamp o 60mA\nlamp x 20mA bgr\ncontroller C\ndrawing:\nC>ox+\n    |\n  x-o\n"
  flag = "color / #010203\ncolor r 100000\npicture:\n//w\n\nr g\n"
  rows = """
    controller,number,first,second,third
    C,0,1,2,3
    C,1,3,2,1
    C,2,0,255,0
    C,3,0,0,16
    """
  expect lightstrip(:paint, wall, flag) == printed(rows)
}

test "a mistake in a picture names the picture's file" with scenarios {
  expect lightstrip(:paint, sketch_of(["Co"]), "color\npicture:\nr")
    == refused("flag:1:1", "expected a line like 'color o ff8800'")
}

test "a picture of the wrong size prints no values" with scenarios {
  expect lightstrip(:paint, sketch_of(["Co"]), "rg")
    == refused("flag", "the picture is 2 wide and 1 high, but the lamps' grid is 1 wide and 1 high")
}
