import ./helpers { sketch_of }
import ./sketch { Sketch }

// The lines stand above the legend, so the first of them is line 1.
fn sketch_below(lines: Str) -> Sketch { sketch.parse("{lines}\n{sketch_of(["Co"])}") }

fn refusal(lines: Str) -> Text { helpers.refusal(() => sketch_below(lines)) }

test "a line gives its value to each character that it names" {
  drawn = sketch_below("""
    volts AB 5V
    volts o 5V 5V  // exactly
    resistance oA 15mohm
    resistance -|v 0.5m 1.5mm2
    limit o=# 5A
    """)
  five = 5_000_000_000_000
  expect drawn.settings_of('A') == Settings { voltage: five, resistance: 15_000 }
  expect drawn.settings_of('B') == Settings { voltage: five }
  expect drawn.settings_of('o')
    == Settings { range: Range { least: five, most: five }, resistance: 15_000, limit: 5_000_000 }
  for symbol in "-|v".chars {
    expect drawn.settings_of(symbol) == Settings { resistance: 11_667 }
  }

  for symbol in "=#".chars {
    expect drawn.settings_of(symbol) == Settings { limit: 5_000_000 }
  }

  for symbol in "*+^".chars { expect drawn.settings_of(symbol) == Settings {} }
}

test "a limit is a current, so it may be above 10000 and have six decimals" {
  expect sketch_below("limit o 20000.000001A").settings_of('o').limit == 20_000_000_001
}

test "a malformed line says what was expected" {
  expect refusal(each("volts", "volts A", "volts 5V", "volts o 1V 2V 3V"))
    == "1:1: expected a line like 'volts A 5V' or 'volts o 4.5V 5.5V'"
  expect refusal("resistance o")
    == "1:1: expected a line like 'resistance o 15mohm' or 'resistance -| 0.5m 1.5mm2'"
  expect refusal("limit o = 5A") == "1:1: expected a line like 'limit o= 5A'"
  expect refusal("limit o 5V") == "1:1: '5V' isn't a current, such as 60mA or 2.5A"
}

test "a bad number is named, with the unit that it needs" {
  (line, word, unit) = each(
    ("volts A 5", "5", "V"),
    ("volts o 1V 10001V", "10001V", "V"),
    ("resistance - 1m", "1m", "ohm or mohm"),
    ("resistance - 1mm2 1m", "1mm2", "m"),
    ("resistance - 1m 0.0001mm2", "0.0001mm2", "mm2"),
  )
  expect refusal(line)
    == "1:1: '{word}' isn't a number from 0 to 10000 with at most three decimals, followed by {unit}"
}

test "a cable needs an area, and a range runs upward" {
  expect refusal("resistance - 0m 0mm2") == "1:1: a cable's area can't be zero"
  expect refusal("volts o 5.001V 5V") == "1:1: the least voltage, 5.001V, is above the most, 5V"
}

test "a supply has one voltage, a lamp has two, and wiring has none" {
  expect refusal("volts Ao 5V")
    == "1:1: 'o' is a lamp, so it takes two voltages, its least and its most"
  expect refusal("volts oA 4V 5V") == "1:1: 'A' is a supply, so it takes one voltage"
  symbol = each("-|+#=:<>^v".char_list())
  expect refusal("volts {symbol} {each("5V", "4V 5V")}")
    == "1:1: '{symbol}' is wiring, so it can't be given volts"
}

test "a character has to be known, and carry power" {
  (keyword, value) = each(("volts", "5V"), ("resistance", "1ohm"), ("limit", "1A"))
  expect refusal("{keyword} Ax {value}") == "1:1: 'x' isn't wiring, and hasn't been declared"
  symbol = each('~', '!', 'C')
  expect refusal("{keyword} A{symbol} {value}") == "1:1: '{symbol}' carries no power"
}

test "a character's setting isn't repeated, even with the same value" {
  expect refusal("volts AB 5V\n\nvolts B 5V") == "3:1: 'B' is given its volts twice"
  expect refusal("resistance - 0ohm\nresistance |- 1m 1mm2")
    == "2:1: '-' is given its resistance twice"
  expect refusal("limit oo 1A") == "1:1: 'o' is given its limit twice"
}
