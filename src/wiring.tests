import ./helpers { sketch_of }

// Lists each joined pair once, by the indexes of its pieces.
fn joins(rows: [Str], circuit: Circuit) -> Text {
  joined = links(sketch.parse(sketch_of(rows)).pieces, circuit)
  var pairs = List<Text>()
  for piece, neighbors in joined {
    for neighbor in neighbors {
      if piece < neighbor and joined[neighbor].has(piece) { pairs.push("{piece}-{neighbor}") }
    }
  }

  pairs.join(" ")
}

test "lamps, feeds, arrows and joints connect on every side" {
  middle = each("o", "A", ">", "+")
  expect joins([" o", "o{middle}o", " o"], each(Circuit.all)) == "0-2 1-2 2-3 2-4"
}

test "straight cable connects only at its ends" {
  circuit = each(Circuit.all)
  expect joins([" o", "o-o", " o"], circuit) == "1-2 2-3"
  expect joins([" o", "o|o", " o"], circuit) == "0-2 2-4"
}

test "cables that cross don't connect" {
  expect joins([" o", "o#o", " o"], each(Circuit.all)) == "0-3 1-2 2-4 3-5"
}

test "nothing connects across a gap or a diagonal" {
  expect joins(["o o", " o", "", " o"], each(Circuit.all)) == ""
}

test "power wire carries no signal" {
  expect joins(["o=", ":"], :power) == "0-1 0-2"
  expect joins(["o=", ":"], :signal) == ""
}

test "signal wire and controllers carry no power" {
  expect joins(["Co~", " !"], :signal) == "0-1 1-2 1-3"
  expect joins(["Co~", " !"], :power) == ""
}

// These are README.md's table of characters.
const connect_across = "oAC+><^v#-=~"
const connect_down = "oAC+><^v#|:!"
const carry_signal = "oAC+><^v#-|~!"
const carry_power = "oA+><^v#-|=:"

test "every two characters are joined just when the table says so" {
  symbols = " oAC+><^v#-|=:~!".char_list()
  (gap, connecting) = each(("", connect_across), ("\n", connect_down))
  (circuit, carrying) = each((Circuit.signal, carry_signal), (Circuit.power, carry_power))
  for first in symbols {
    for second in symbols {
      // A controller can't be drawn twice, and a sketch needs a lamp.
      rows = ["{first}{gap}{if second == 'C' { 'D' } else { second }}\n\no"[..]]
      is_joined = [first, second].all(
        symbol => connecting.contains("{symbol}") and carrying.contains("{symbol}")
      )
      expect joins(rows, circuit).words().count() == Int(is_joined)
    }
  }
}
