// What the commands print for other programs to read. Each is CSV, with a row for each lamp in
// wiring order.
import csv
import ./layout { Lamp }
import ./paint { Channels }

pub fn position_map(lamps: [Lamp]) -> Text {
  var writer = csv.Writer.for_programs(',', :lf)
  writer.write_row(["controller", "number", "x", "y", "line", "column"])
  for lamp in lamps {
    write_lamp(edit writer, lamp, [
      lamp.position.x,
      lamp.position.y,
      lamp.place.line,
      lamp.place.column,
    ])
  }

  writer.take_text()
}

pub fn color_values(lamps: [Lamp], values: [Channels]) -> Text {
  require values.size == lamps.size

  var writer = csv.Writer.for_programs(',', :lf)
  writer.write_row(["controller", "number", "first", "second", "third"])
  for index, lamp in lamps {
    write_lamp(edit writer, lamp, values[index].map(value => Int(value)))
  }

  writer.take_text()
}

fn write_lamp(edit writer: csv.Writer, lamp: Lamp, values: [Int]) {
  writer.write_cell("{lamp.controller}")
  writer.write_cell("{lamp.number}")
  for value in values { writer.write_cell("{value}") }
  writer.end_row()
}
