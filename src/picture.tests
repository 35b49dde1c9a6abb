import ./helpers { LineEnd }

fn refusal(text: Str) -> Text { helpers.refusal(() => parse(text)) }

fn colors(text: Str) -> Text {
  parse(text).rows.map(row => row.map(color => hex(color)).join(" ")).join("; ")
}

fn hex(cell: Color?) -> Text {
  color = cell else return "-"
  [color.red, color.green, color.blue].map(value => Int(value).hex(2)).join("")
}

test "the standard colors need no declaration" {
  expect colors(".rgb\ncmyw") == "000000 ff0000 00ff00 0000ff; 00ffff ff00ff ffff00 ffffff"
}

test "a picture can add colors, and replace standard ones" {
  expect colors("// Dusk\ncolor ░ #FF8801\ncolor r 100000\npicture:\n░rg") == "ff8801 100000 00ff00"
}

test "a space has no color, and a blank line is no row" {
  text = "\n r  \r\n\ng\n\n"
  expect colors(text) == "- ff0000; 00ff00"
  expect parse(text).width() == 2 and parse(text).height() == 2
}

test "a picture's rows have no comments" {
  expect colors("color / 010203\npicture:\nr//g") == "ff0000 010203 010203 00ff00"
  expect refusal("rg // top").starts_with("1:4: '/' isn't a color")
  expect refusal("color / 010203\npicture:\nr//\rg").starts_with("3:4: '\r' isn't a color")
}

test "a comment can't swallow a picture's heading or its first row" {
  (text, place) =
    each(("color o ff8800\n// dusk\rpicture:\no", "2:1"), ("picture: // dusk\rr\ng", "1:10"))
  expect refusal(text).starts_with("{place}: this comment goes on after a carriage return")
}

test "mistakes are refused with their place" {
  expect refusal("rg\nrx")
    == "2:2: 'x' isn't a color (declare your own above a line that says 'picture:')"
  expect refusal("color o ff8800\npicture:\n\nox").starts_with("4:2: 'x' isn't a color")
  expect refusal("color o\npicture:") == "1:1: expected a line like 'color o ff8800'"
  expect refusal("color o 000000\ncolor o 000000\npicture:") == "2:1: 'o' is declared twice"
  digits = each("fff", "ff880000", "gg0000", "+12345", "##ff8800")
  expect refusal("color o {digits}\npicture:")
    == "1:1: '{digits}' isn't six hex digits, such as ff8800"
}

test "however its lines end, all of a picture is read or it's refused" (
  choices: [(Bool, LineEnd); 4],
) {
  lines: [Str] = ["", "color r 100000", "color g 001000", "picture:", "rg", "gr"]
  found = colors(helpers.with_any_endings(lines, choices)) catch _ {
    expect choices.any(((_, end)) => end is :cr)
    return
  }

  expect found == "100000 001000; 001000 100000"
}
