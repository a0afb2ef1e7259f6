import ./office { needs_csv, plan_from, roster_csv, small_plan }

test "it has everyone's lines and breaks, and then the shortages" {
  expect text(small_plan()) == """
    Break lanes for 12:00-14:00

    Mona
      Shift 12:00-14:00, speaks English, French
      12:00-12:15  French calls
      12:15-12:45  MEAL
      12:45-14:00  French calls

    Karim
      Shift 12:00-14:00, speaks Arabic, French
      12:00-12:15  Arabic calls
      12:15-12:45  French calls
      12:45-14:00  Arabic calls

    Omar
      Shift 12:00-13:45, speaks Arabic
      12:00-13:00  Arabic calls
      13:00-13:15  PRAYER, protected within 12:45-13:30
      13:15-13:45  Arabic calls

    Sara
      Shift 12:00-14:00, speaks English
      12:00-14:00  English calls

    Short by 30 agent-minutes
      12:15-12:45  Arabic is 1 short

    """
}

test "it follows the moves" {
  var day = small_plan()
  day.move_break(0, 0, 54)
  expect text(day).contains("  12:00-13:30  French calls\n  13:30-14:00  MEAL\n")
  expect text(day).ends_with("\nEvery line is covered.\n")
}

test "two breaks in a row are listed apart, and so are different shortages" {
  sheet = text(
    plan_from(
      roster_csv + "Mona,meal,12:45,13:00,,,,",
      needs_csv.replace("12:30,2,1,1", "12:30,2,4,1"),
    )
  )
  expect sheet.contains("  12:15-12:45  MEAL\n  12:45-13:00  MEAL\n")
  expect sheet.ends_with("""
      12:15-12:30  Arabic is 1 short
      12:30-12:45  Arabic is 1 short, English is 3 short
      12:45-13:00  Arabic is 1 short

    """)
}

test "when lines have an equal claim to an agent, Arabic comes first, and then English" {
  day = plan_from(
    office.roster_of(["Mona,shift,08:00,08:30,Arabic English French,,"]),
    "time,arabic,english,french\n08:00,1,1,1\n08:15,0,1,1",
  )
  expect text(day).ends_with("""
      08:00-08:15  Arabic calls
      08:15-08:30  English calls

    Short by 45 agent-minutes
      08:00-08:15  English is 1 short, French is 1 short
      08:15-08:30  French is 1 short

    """)
}

// Reads rows such as "  12:00-12:30  MEAL", and gives each of their quarter hours a row of its own.
fn by_quarter(rows: [Str]) -> List<Text> {
  rows.flat_map(row => {
    [from, to] = [row[2..7], row[8..13]].map(time => clock.parse(time) else panic("not a time"))
      else panic("not two times")
    List.filled_by((to - from).floor_mod(96), after => "{clock.label(from + after)} {row[15..]}")
  })
}

test "on any day, the sheet reads back as the plan" (drawn: office.SmallDay) {
  day = drawn.loaded()
  sheet = text(day)
  sections = sheet.trim_end().split_text("\n\n").list()
  expect sections.size == day.agents.size + 2
  for lane, owner in day.agents {
    rows = sections[lane + 1].lines()
    expect rows[0] == owner.name
    expect by_quarter(rows[2..]) == List.filled_by(owner.shift.length(), after => {
      quarter = owner.shift.start + after
      doing = if owner.breaks.first_where(pause => pause.time.has(quarter)) is some(pause) {
        pause.kind.name.upper_ascii() + pause.protection()
      } else {
        "{day.lines_at(quarter)[lane]?.title else "no"} calls"
      }

      "{clock.label(quarter)} {doing}"
    })
  }

  var wanted = List<Text>(), minutes = 0
  for quarter in day.hours().start..day.hours().end {
    var short = List<Text>()
    for line in Language.all {
      missing = day.needs.at(quarter).at(line) - day.lines_at(quarter).count(each => each == line)
      if missing <= 0 { continue }
      short.push("{line.title} is {missing} short")
      minutes += 15 * missing
    }

    if not short.is_empty() { wanted.push("{clock.label(quarter)} {short.join(", ")}") }
  }

  summary = sections[sections.size - 1].lines()
  expect summary[0]
    == if minutes == 0 { "Every line is covered." } else { "Short by {minutes} agent-minutes" }
  expect by_quarter(summary[1..]) == wanted
}
