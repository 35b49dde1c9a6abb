// What the commands print for people to read.
import unicode
import ./drop_check { DropCheck }
import ./drops { Drops, Lowest }
import ./joined_supplies { Group }
import ./layout { Chain, Lamp, Layout }
import ./loads { FeedLoad, Loads, SupplyLoad }
import ./units { current_text, voltage_text }
import ./unsure { Warning }

// Lists the chains, and then shows each lamp's number at its position.
pub fn numbers(plan: Layout) -> Text {
  var rows: List<List<Text>> = [["controller", "lamps", "numbers"]]
  for chain in plan.chains {
    rows.push(["{chain.controller.name}", "{chain.lamps.size}", number_range(chain)])
  }

  summary = unicode.format_table(rows, [:left, :right])
  size = "The grid is {plan.grid.width()} wide and {plan.grid.height()} high."
  "{summary}\n{size}\n{number_grid(plan)}"
}

fn number_range(chain: Chain) -> Text {
  first = chain.lamps.first() else return "none"
  span(first.number, chain.lamps[chain.lamps.size - 1].number)
}

fn span(first: Int, last: Int) -> Text {
  if first == last { "{first}" } else { "{first}-{last}" }
}

fn number_grid(plan: Layout) -> Text {
  var rows = List.filled(plan.grid.height(), List<(Size, Text)>()), widest = 0
  for chain in plan.chains {
    prefix = if plan.chains.size > 1 { "{chain.controller.name}:" } else { "" }
    for lamp in chain.lamps {
      label = "{prefix}{lamp.number}"
      widest = max(widest, label.char_count())
      rows[lamp.position.y].push((lamp.position.x, label))
    }
  }

  var output = ""
  for row in rows {
    var columns_filled = 0
    for (x, label) in row.sorted() {
      output.add(label.pad_start((x + 1 - columns_filled) * (widest + 1)))
      columns_filled = x + 1
    }

    output.add("\n")
  }

  output
}

pub fn load(totals: Loads) -> Text {
  var sections = List<Text>()
  if not totals.feeds.is_empty() { sections.push(feed_table(totals.feeds)) }
  if not totals.supplies.is_empty() { sections.push(supply_table(totals.supplies)) }
  if not totals.unpowered.is_empty() { sections.push(unpowered_list(totals.unpowered)) }
  if not totals.joined.is_empty() { sections.push(joined_list(totals.joined)) }
  sections.join("\n")
}

// Says why the power didn't pass `load`'s check.
pub fn load_fault(totals: Loads) -> Text {
  var causes = List<Text>()
  if not totals.has_enough_power() { causes.push("a lamp is unpowered or a supply is overloaded") }
  if not totals.joined.is_empty() { causes.push("supplies are joined") }
  causes.join(", and ")
}

fn feed_table(feeds: [FeedLoad]) -> Text {
  var rows: List<List<Text>> = [["feed", "at", "load", "lamps", "numbers"]]
  for feed in feeds {
    labels = runs(feed.lamps).map(run => run.label())
    rows.push([
      "{feed.supply}",
      "{feed.place}",
      current_text(feed.microamps),
      "{feed.lamps.size}",
      if labels.is_empty() { "none" } else { labels.join(" ") },
    ])
  }

  unicode.format_table(rows, [:left, :left, :right, :right])
}

fn supply_table(supplies: [SupplyLoad]) -> Text {
  var rows: List<List<Text>> = [["supply", "load", "rating", "status"]]
  for total in supplies {
    rating = total.supply.rating
    margin = current_text((total.microamps - rating).abs())
    status = if total.is_overloaded() { "OVERLOADED by {margin}" } else { "{margin} to spare" }
    rows.push(["{total.supply.name}", current_text(total.microamps), current_text(rating), status])
  }

  unicode.format_table(rows, [:left, :right, :right])
}

fn unpowered_list(lamps: [Lamp]) -> Text {
  needed = current_text(loads.total(lamps))
  var output = "UNPOWERED: {lamps.size.with_noun("lamp", "lamps")}, needing {needed}\n"
  for run in runs(lamps) { output.add("  {run.label()} at {run.first.place}\n") }
  output
}

fn joined_list(groups: [Group]) -> Text {
  var output = ""
  for group in groups {
    feeds = group.map(feed => "{feed.supply} at {feed.place}")
    output.add("JOINED: {feeds.join(", ")}\n")
  }

  output
}

pub fn drop(checked: DropCheck) -> Text {
  claim before load(totals) { totals == checked.loads }

  var sections: List<Text> = [load(checked.loads)]
  if not checked.drops.lowest.is_empty() { sections.push(lowest_table(checked.drops.lowest)) }
  findings = finding_list(checked.drops, checked.warnings)
  if not findings.is_empty() { sections.push(findings) }
  sections.join("\n")
}

// Says why the power didn't pass `drop`'s checks, which include `load`'s.
pub fn drop_fault(checked: DropCheck) -> Text {
  var causes = List<Text>()
  if not checked.loads.is_sound() { causes.push(load_fault(checked.loads)) }
  if not checked.drops.low.is_empty() { causes.push("a lamp's voltage is too low") }
  if not checked.drops.high.is_empty() { causes.push("a lamp's voltage is too high") }
  if not checked.drops.hot.is_empty() { causes.push("the wiring runs hot") }
  causes.join(", and ")
}

fn lowest_table(feeds: [Lowest]) -> Text {
  var rows: List<List<Text>> = [["feed", "at", "lowest", "lamp"]]
  for feed in feeds {
    label = "{feed.lamp.controller}:{feed.lamp.number}"
    rows.push(["{feed.supply}", "{feed.place}", voltage_text(feed.picovolts), label])
  }

  unicode.format_table(rows, [:left, :left, :right])
}

fn finding_list(judged: Drops, warnings: [Warning]) -> Text {
  var output = ""
  for run in runs(judged.low) { output.add("LOW: {run.label()} at {run.first.place}\n") }
  for run in runs(judged.high) { output.add("HIGH: {run.label()} at {run.first.place}\n") }
  for spot in judged.hot {
    carried = current_text(spot.microamps)
    output.add("HOT: {spot.place} carries {carried}, limit {current_text(spot.limit)}\n")
  }

  for warning in warnings {
    risk = "may share {current_text(warning.microamps)} unevenly"
    limit = current_text(warning.limit)
    output.add("UNSURE: the wiring fed at {warning.place} {risk}, lowest limit {limit}\n")
  }

  if judged.dim_to is some(percentage) { output.add("DIM TO: {percentage}%\n") }
  output
}

// Lamps with consecutive numbers on one chain.
type Run { first: Lamp, last_number: Int }

fn Run.label(self) -> Text { "{@first.controller}:{span(@first.number, @last_number)}" }

fn Run.continues_with(self, lamp: Lamp) -> Bool {
  lamp.controller == @first.controller and lamp.number == @last_number + 1
}

fn runs(lamps: [Lamp]) -> List<Run> {
  var found = List<Run>()
  for lamp in lamps {
    if found.last() is some(run) and run.continues_with(lamp) {
      found[found.size - 1].last_number = lamp.number
    } else {
      found.push(Run { first: lamp, last_number: lamp.number })
    }
  }

  found
}
