// Everyone's day as plain text, for the printer.
import ./clock { Quarter, Span }
import ./language { Language }
import ./plan { Plan }

pub fn text(day: Plan) -> Text {
  var sheet = "Break lanes for {day.hours().text()}\n"
  for lane in 0..day.agents.size { sheet.add("\n{agent_day(day, lane)}") }
  sheet + "\n" + shortages(day)
}

fn agent_day(day: Plan, lane: Size) -> Text {
  owner = day.agents[lane]
  languages = Language.all.filter(line => owner.speaks.at(line)).map(line => line.title)
  var rows = "{owner.name}\n  Shift {owner.shift.text()}, speaks {languages.join(", ")}\n"
  for stretch in stretches(owner.shift, quarter => day.activity(lane, quarter)) {
    doing = match day.activity(lane, stretch.start) {
      :calls(line) => "{line.title} calls"
      :away(index) => owner.breaks[index].kind.name.upper_ascii() + owner.breaks[index].protection()
      :off => panic("an agent on shift has a line or a break")
    }

    rows.add("  {stretch.text()}  {doing}\n")
  }

  rows
}

fn shortages(day: Plan) -> Text {
  var rows = ""
  for stretch in stretches(day.hours(), quarter => short_lines(day, quarter)) {
    short = short_lines(day, stretch.start)
    if not short.is_empty() { rows.add("  {stretch.text()}  {short}\n") }
  }

  if rows.is_empty() { return "Every line is covered.\n" }
  "Short by {clock.minutes(day.total_shortage())} agent-minutes\n{rows}"
}

fn short_lines(day: Plan, quarter: Quarter) -> Text {
  coverage = day.coverage(quarter)
  Language.all
    .filter(line => coverage.shortage(line) > 0)
    .map(line => "{line.title} is {coverage.shortage(line)} short")
    .join(", ")
}

// Splits a span wherever the value changes.
fn stretches<T: Equal>(whole: Span, value: fn(Quarter) -> T) -> List<Span> {
  var found = List<Span>(), start = whole.start
  for end in whole.start + 1..=whole.end {
    if end < whole.end and value(end) == value(start) { continue }
    found.push(Span { start, end })
    start = end
  }

  found
}
