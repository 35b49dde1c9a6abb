// What `map` prints.
import server/scenarios
import /src/helpers { sketch_of }
import ./runner { lightstrip, printed }

test "map lists positions in wiring order" with scenarios {
  wall = sketch_of(["Co-o", "   |", " o-o"])
  rows = """
    controller,number,x,y,line,column
    C,0,0,0,11,2
    C,1,1,0,11,4
    C,2,1,1,13,4
    C,3,0,1,13,2
    """
  expect lightstrip(:map, wall) == printed(rows)
}

test "a controller's name can't break the CSV" with scenarios {
  wall = "lamp o 1A\ncontroller ,\ndrawing:\n,o"
  expect lightstrip(:map, wall).stdout.lines()[1] == `",",0,0,0,4,2`
}
