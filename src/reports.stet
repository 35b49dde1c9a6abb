// What the commands print for people to read.
import unicode
import ./layout { Chain, Layout }

// Lists the chains, and then shows each lamp's number at its position.
pub fn numbers(plan: Layout) -> Text {
  var rows: List<List<Text>> = [["controller", "lamps", "numbers"]]
  for chain in plan.chains {
    rows.push(["{chain.controller.name}", "{chain.lamps.size}", number_range(chain)])
  }

  summary = unicode.format_table(rows, [:left, :right])
  size = "The grid is {plan.grid.width()} wide and {plan.grid.height()} high."
  "{summary}\n{size}\n{number_grid(plan)}"
}

fn number_range(chain: Chain) -> Text {
  first = chain.lamps.first() else return "none"
  span(first.number, chain.lamps[chain.lamps.size - 1].number)
}

fn span(first: Int, last: Int) -> Text {
  if first == last { "{first}" } else { "{first} to {last}" }
}

fn number_grid(plan: Layout) -> Text {
  var rows = List.filled(plan.grid.height(), List<(Size, Text)>()), widest = 0
  for chain in plan.chains {
    prefix = if plan.chains.size > 1 { "{chain.controller.name}:" } else { "" }
    for lamp in chain.lamps {
      label = "{prefix}{lamp.number}"
      widest = max(widest, label.char_count())
      rows[lamp.position.y].push((lamp.position.x, label))
    }
  }

  var output = ""
  for row in rows {
    var columns_filled = 0
    for (x, label) in row.sorted() {
      output.add(label.pad_start((x + 1 - columns_filled) * (widest + 1)))
      columns_filled = x + 1
    }

    output.add("\n")
  }

  output
}
