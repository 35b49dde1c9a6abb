// Turns a picture into the values that each lamp is sent.
import ./grid { Grid }
import ./layout { Lamp }
import ./legend { ChannelOrder }
import ./picture { Color, Picture }
import ./source { Mistake }

pub type Channels = [u8; 3]

// The values are those of the color at the lamp's position, in the order that its letters spell.
spec fn shows(image: Picture, lamp: Lamp, values: Channels) -> Bool {
  color_for(image, lamp) is some(color) and every index in 0..3 {
    values[index] == value_named(color, lamp.kind.order.name[index])
  }
}

spec fn color_for(image: Picture, lamp: Lamp) -> Color? {
  (x, y) = (lamp.position.x, lamp.position.y)
  if y < image.rows.size and x < image.rows[y].size { image.rows[y][x] } else { none }
}

spec fn value_named(color: Color, letter: u8) -> u8 {
  if letter == 'r' { color.red } else if letter == 'g' { color.green } else { color.blue }
}

// The picture has the grid's size, and a color for every lamp.
spec fn fits(image: Picture, lamp_grid: Grid, lamps: [Lamp]) -> Bool {
  image.rows.size == lamp_grid.height()
    and (every row in image.rows { row.size <= lamp_grid.width() })
    and (lamp_grid.width() == 0 or any row in image.rows { row.size == lamp_grid.width() })
    and every lamp in lamps { color_for(image, lamp) is not none }
}

// Returns the values for each of `lamps`, in the same order.
pub fn values(image: Picture, lamp_grid: Grid, lamps: [Lamp]) -> List<Channels> {
  proved require layout.are_placed(lamp_grid, lamps)

  claim never panics
  claim succeeds == fits(image, lamp_grid, lamps)
  claim if succeeds {
    result.size == lamps.size and every index, lamp in lamps { shows(image, lamp, result[index]) }
  }

  if image.width() != lamp_grid.width() or image.height() != lamp_grid.height() {
    given = "{image.width()} wide and {image.height()} high"
    needed = "{lamp_grid.width()} wide and {lamp_grid.height()} high"
    fail Mistake { message: "the picture is {given}, but the lamps' grid is {needed}" }
  }

  var painted = List<Channels>()
  for lamp in lamps {
    color = image.color_at(lamp.position) else {
      position = "x {lamp.position.x}, y {lamp.position.y}"
      fail Mistake { message: "lamp {lamp.controller}:{lamp.number} has no color, at {position}" }
    }

    painted.push(in_order(color, lamp.kind.order))
  }

  painted
}

fn in_order(color: Color, order: ChannelOrder) -> Channels {
  Color { red, green, blue } = color
  match order {
    :rgb => [red, green, blue]
    :rbg => [red, blue, green]
    :grb => [green, red, blue]
    :gbr => [green, blue, red]
    :brg => [blue, red, green]
    :bgr => [blue, green, red]
  }
}
