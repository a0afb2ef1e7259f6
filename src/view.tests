// A Session runs the view with no terminal. These helpers also serve the view_*.tests files, which
// have a subject each. The tests here are of the chart, the cursor, the layout and the help.
import ./office { needs_of, roster_heading, small_plan }

pub const up = "\x1b[A"
pub const down = "\x1b[B"
pub const right = "\x1b[C"
pub const left = "\x1b[D"
pub const back_tab = "\x1b[Z"
pub const page_up = "\x1b[5~"
pub const page_down = "\x1b[6~"
pub const home = "\x1b[H"
pub const end = "\x1b[F"
pub const escape = "\x1b"

pub fn type_keys(edit app: App, keys: Str, size: (Int, Int) = (80, 24)) -> Text {
  var session = ui.Session.new(size)
  session.send_keys(keys)
  session.render((edit provider) => with ui.View = edit provider { show(edit app) }).text()
}

pub fn screen_after(keys: Str) -> Text {
  var app = App.new(small_plan())
  type_keys(edit app, keys)
}

pub fn top_rows(screen: Str, count: Size) -> List<Text> {
  screen.lines()[..count].filter(row => not row.starts_with("──")).map(row => copy row.trim())
}

pub fn expected_effect(change: Int) -> Text {
  minutes = 15 * change
  if minutes < 0 {
    "fills {-minutes} min"
  } else if minutes > 0 {
    "opens {minutes} min"
  } else {
    "no change"
  }
}

// Thirty agents with no breaks, and a whole day that's short of 12 French speakers at its end.
fn large_app() -> App {
  var roster = "{roster_heading}\n"
  for number in 1..=30 { roster.add("Agent {number},shift,00:00,08:00,Arabic,,\n") }
  needs = needs_of(0, 96, quarter => if quarter == 95 { "0,0,12" } else { "0,0,0" })
  App.new(office.plan_from(roster, needs))
}

test "the screen has a lane for each agent, and each line's shortages" {
  expect screen_after("").lines()[..14].map(line => line.trim_end()).join("\n")
    == """
      Break lanes  12:00-14:00   Short by 30 agent-minutes
                  12:00           13:00
      > Mona   EF F───mmmmmmmmF───────────────────
        Karim A F A───F───────A───────────────────
        Omar  A   A───────────────ppppA───────
        Sara   E  E───────────────────────────────
      ────────────▼───────────────────────────────
        Arabic    ·   1   1   ·   ·   +   +   +
        English   ·   ·   ·   ·   ·   ·   ·   ·
        French    ·   ·   ·   ·   ·   ·   ·   ·
      {"─".repeat(80)}
      12:00  Arabic has 2, needs 2  English has 1, needs 1  French has 1, needs 1
      """
      + "\nNo line is short in this quarter hour.\nMona: French calls"
}

// Each quarter hour is four columns wide, and begins after a name such as "Agent 0".
fn cell(row: Str, after: Int) -> Text { "{row.char_list().get(14 + 4 * after) else ' '}" }

test "on any day, the chart and its title read back as the plan" (drawn: office.SmallDay) {
  var app = App.new(drawn.loaded())
  screen = type_keys(edit app, "\t1")
  (day, rows) = (app.plan, screen.lines())
  for lane, owner in day.agents {
    var shown = " "
    for after in 0..day.hours().length() {
      quarter = day.hours().start + after

      // A stroke carries on with the line before it.
      if cell(rows[2 + lane], after) is not "─" | "═" { shown = cell(rows[2 + lane], after) }
      pause = owner.breaks.first_where(each => each.time.has(quarter))
      expect shown == (pause?.kind.letter else day.lines_at(quarter)[lane]?.letter else " ")
    }
  }

  var minutes = 0
  for after, need in day.needs.by_quarter {
    for index, line in Language.all {
      missing = need.at(line) - day.lines_at(day.hours().start + after).count(each => each == line)
      mark: Text = if missing > 0 { "{missing}" } else if missing == 0 { "·" } else { "+" }
      expect cell(rows[3 + day.agents.size + index], after) == mark
      minutes += 15 * max(missing, 0)
    }
  }

  verdict = if minutes == 0 { "Every line is covered" } else { "Short by {minutes} agent-minutes" }
  expect rows[0].trim_end().ends_with(verdict)
}

test "the arrows move the cursor, which stops at the edges" {
  expect screen_after(up + left + right).contains("Mona: meal 12:15-12:45")
  expect screen_after(down + right).contains("12:15  Arabic has 1, needs 2")
  expect screen_after(page_down + up + end).contains("Omar: off, the shift is 12:00-13:45")
}

test "Tab goes round the breaks, and a protected one shows its window" {
  omar = screen_after(each("\t\t", back_tab, "\t" + right + back_tab))
  expect omar.contains("Omar: prayer 13:00-13:15, protected within 12:45-13:30")
  expect omar.contains("A───────────════ppppA═══────")
  expect screen_after("\t\t\t").contains("Mona: meal")
}

test "n goes round the shortages, to a break that causes each" {
  screen = screen_after(down + each("n", "nnn"))
  expect screen.contains("12:15  Arabic has 1, needs 2") and screen.contains("Mona: meal")
  expect screen.contains("Arabic and French need 3, and only 2 available agents speak either.")
  expect screen_after("n1n").contains("There are no shortages.")
}

test "n goes to the topmost break that causes a shortage, even if it has no other time" {
  roster = office.pair_roster(["Mona,prayer,12:00,12:15,,12:00,12:15", "Omar,rest,12:00,12:15,,,"])
  var app = App.new(office.plan_from(roster, office.steady_needs(8, 16)))
  screen = type_keys(edit app, "n")
  expect screen.contains("Mona: prayer 12:00-12:15")
  expect screen.contains("There's no other time for it.")
}

test "n says so if moving breaks can't help" {
  var app = large_app()
  screen = type_keys(edit app, "n")
  expect screen.contains("French needs 12, and nobody available speaks it.")
  expect screen.contains("Nobody who could help is on a break then.")
}

test "a large team and a long day scroll to the cursor" {
  var app = large_app()
  first = type_keys(edit app, "\t")
  expect first.contains("> Agent 1 ") and first.contains("▶") and not first.contains("Agent 30")
  last = type_keys(edit app, page_down.repeat(3) + end)
  expect last.contains("> Agent 30") and last.contains("-30 of 30") and last.contains("◀")
  expect last.contains("··!") and last.contains("French has 0, needs 12")
}

test "an ordinary screen shows every line's figures when they have two digits" {
  var roster = "{roster_heading}\n"
  for number in 0..33 {
    roster.add("Agent {number},shift,12:00,12:15,{Language.all[number % 3].title},,\n")
  }

  var app = App.new(office.plan_from(roster, "time,arabic,english,french\n12:00,12,11,25"))
  expect type_keys(edit app, "").contains("French has 11, needs 25")
}

type Columns = Int where 40 <= it <= 120

// The screen without the chart, the list of keys, or any spaces.
fn words_around_chart(screen: Str) -> Text {
  rows = screen.lines()
  ruler = rows.find_where(row => row.contains("12:00") and not row.contains("Break"))
    else panic("there's no chart")
  separator = rows.find_last_where(row => row.starts_with("──")) else panic("there's no separator")
  (rows[..ruler] + rows[separator + 1..rows.size - 1]).join("").replace(" ", "")
}

test "a narrow screen says all that a wide one does, whatever the names and the needs" (
  columns: Columns,
  need: (u32, u32, u32),
  more_names: office.Start,
) {
  name = "Mona{" Abdel Rahman".repeat(more_names)}"
  var roster = "{roster_heading}\n"
    + "{name},shift,12:00,14:00,Arabic French,,\n{name},prayer,12:00,12:15,,12:00,14:00\n"
  for number in 0..40 {
    roster.add("Agent {number},shift,12:00,14:00,{Language.all[number % 3].title},,\n")
  }

  needs = office.steady_needs(12, 14, "{need.0},{need.1},{need.2}")
  var app = App.new(office.plan_from(roster, needs))
  narrow = words_around_chart(type_keys(edit app, "", (columns, 36)))
  expect narrow == words_around_chart(type_keys(edit app, "", (300, 36)))
  expect narrow.contains("Frenchhas13,needs{need.2}") and narrow.contains("[6]")
}

test "a save that failed is shown in half of an ordinary screen" {
  var app = App.new(small_plan())
  app.save_problem = "the disk is full"
  expect type_keys(edit app, "\t1", (80, 12)).contains("Not saved: the disk is full")
}

test "on any screen with room for them, the messages are shown whole" (
  drawn: office.SmallDay,
  columns: Columns,
  spare_rows: office.Start,
) {
  var app = App.new(drawn.plan())
  _ = type_keys(edit app, "\t")
  app.notice = "Not printed: day-sheet.txt is one of the files that were loaded."
  app.save_problem = "something else has changed roster.csv. Press r to load it."
  shown = type_keys(edit app, "", (columns, 5 + spare_rows)).words().list().join(" ")
  expect shown.replace("- ", "-").contains("{app.notice} Not saved: {app.save_problem}")
}

test "it can be drawn on a screen of any size" {
  var app = App.new(small_plan())
  _ = type_keys(edit app, "\t" + end, (each(0, 1, 12, 13, 19, 200), each(0, 1, 6, 11, 60)))
  expect app.quarter == 55
}

test "? explains the chart, and keys move nothing until it's closed" {
  expect screen_after("?").contains("mm meal  pp prayer  cc coaching  rr rest")
  closed = screen_after("\t?>1" + each("?", "q", escape))
  expect closed.contains("Mona: meal 12:15-12:45") and not closed.contains("Help")
}

test "the help fits on an ordinary screen, from its first row to its last" {
  shown = screen_after("?")
  expect shown.contains(
    each(
      "Help",
      "Calls ",
      "s       mark",
      "x       pin",
      "a       propose",
      "A       the same",
      "close",
    )
  )
}

test "the list of keys fits on the last row of an ordinary screen" {
  var app = large_app()
  expect type_keys(edit app, "").lines()[23].trim_end()
    == "tab break  n gap  < earlier  > later  a arrange  u undo  p print  ? help  q quit"
}
