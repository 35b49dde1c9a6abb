import ./declarations { parse }
import ./helpers

fn refusal(text: Str) -> Text { helpers.refusal(() => parse(text.lines())) }

fn Legend.only_part(self, symbol: Char) -> Part {
  some([part]) = @parts(symbol) else panic("the symbol draws one part")
  part
}

test "lamps, supplies and controllers are declared" {
  symbols = parse([
    "// The hall",
    "lamp o 60mA",
    "lamp ● 0.02A GRB  // the small ones",
    "",
    "supply B 2A",
    "  supply A 500mA",
    "controller 1",
    "controller 2 from 100",
  ]).legend
  expect symbols.only_part('o') == :lamp(LampType { rating: 60_000, order: :rgb })
  expect symbols.only_part('●') == :lamp(LampType { rating: 20_000, order: :grb })
  expect symbols.only_part('1') == :controller(Controller { name: '1', first_number: 0 })
  expect symbols.only_part('2') == :controller(Controller { name: '2', first_number: 100 })
  expect symbols.supplies()
    == [Supply { name: 'B', rating: 2_000_000 }, Supply { name: 'A', rating: 500_000 }]
  expect symbols.parts('x') is none
}

test "a character has one meaning" {
  expect refusal("lamp o 1A\n\nsupply o 1A") == "3:1: 'o' is declared twice"
  expect refusal("lamp v 1A") == "1:1: 'v' draws wiring, so choose another character"
}

test "a symbol fills one column" {
  word = each("oo", "灯", "\u{301}", "\u{a0}", "\u{1b}")
  expect refusal("lamp {word} 1A")
    == "1:1: '{word}' isn't a single character that is one column wide"
}

test "a malformed declaration says what was expected" {
  expect refusal("bulb o 1A")
    == "1:1: expected 'lamp', 'supply', 'controller', 'volts', 'resistance', 'limit' or 'drawing:'"
  expect refusal(each("supply", "supply A", "supply A 1 A"))
    == "1:1: expected a line like 'supply A 10A'"
  expect refusal("lamp o 60") == "1:1: '60' isn't a current, such as 60mA or 2.5A"
  expect refusal("lamp o 1A RGG") == "1:1: 'RGG' isn't a channel order, such as RGB or GRB"
  number = each("-1", "x", "9223372036854775807")
  expect refusal("controller C from {number}")
    == "1:1: '{number}' isn't a lamp number, such as 0 or 100"
}
