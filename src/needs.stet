// The number of agents needed on each line, for each quarter hour of the day.
import ./clock { Quarter, Span, quarters_per_day }
import ./language { Need }
import ./spreadsheet { Mistake, Row }

// `hours` is the whole day that's being planned.
pub data Needs { hours: Span, by_quarter: List<Need> } where by_quarter.size == hours.length()

pub fn Needs.at(self, quarter: Quarter) -> Need {
  require @hours.has(quarter)

  @by_quarter[quarter - @hours.start]
}

// A quarter hour that's left out is a mistake, since taking it as 0 would hide its shortages.
pub fn parse(text: Str) -> Needs {
  sheet = spreadsheet.read(text, ["time", "arabic", "english", "french"])
  first = sheet.rows.first()
    else fail sheet.damage else Mistake { message: "there are no quarter hours" }
  start = first.time("time")

  var by_quarter = List<Need>()
  for index, row in sheet.rows {
    if index >= quarters_per_day { fail row.mistake("the day is already 24 hours long") }
    if row.time("time") != (start + index) % quarters_per_day {
      fail row.mistake("the next quarter hour is {clock.label(start + index)}")
    }

    by_quarter.push(Need {
      arabic: headcount(row, "arabic"),
      english: headcount(row, "english"),
      french: headcount(row, "french"),
    })
  }

  if sheet.damage is some(mistake) { fail mistake }
  Needs { hours: Span { start, end: start + by_quarter.size }, by_quarter }
}

fn headcount(row: Row, column: Str) -> u32 {
  number = row.cell(column).parse_digits(10)
    else fail row.mistake("{column} must be a whole number of agents")
  u32.of(number) else fail row.mistake("{column} is too large")
}
