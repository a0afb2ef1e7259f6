// A Session runs the view with no terminal.
import random
import ./model
import ./office { needs_of, pair_needs, pair_roster, roster_heading, small_plan }
import ./plan { BreakId, Plan }
import ./proposal_rules { Scope }
import ./roster as roster_file

const up = "\x1b[A"
const down = "\x1b[B"
const right = "\x1b[C"
const left = "\x1b[D"
const back_tab = "\x1b[Z"
const page_down = "\x1b[6~"
const end = "\x1b[F"

fn type_keys(edit app: App, keys: Str, size: (Int, Int) = (80, 24)) -> Text {
  var session = ui.Session.new(size)
  session.send_keys(keys)
  session.render((edit provider) => with ui.View = edit provider { show(edit app) }).text()
}

fn screen_after(keys: Str) -> Text {
  var app = App.new(small_plan())
  type_keys(edit app, keys)
}

// Thirty agents with no breaks, and a whole day that's short of 12 French speakers at its end.
fn large_app() -> App {
  var roster = "{roster_heading}\n"
  for number in 1..=30 { roster.add("Agent {number},shift,00:00,08:00,Arabic,,\n") }
  needs = needs_of(0, 96, quarter => if quarter == 95 { "0,0,12" } else { "0,0,0" })
  App.new(office.plan_from(roster, needs))
}

test "the screen has a lane for each agent, and each line's shortages" {
  expect screen_after("").lines()[..14].map(line => line.trim_end()).join("\n")
    == """
      Break lanes  12:00-14:00   Short by 30 agent-minutes
                  12:00           13:00
      > Mona   EF F───mmmmmmmmF───────────────────
        Karim A F A───F───────A───────────────────
        Omar  A   A───────────────ppppA───────
        Sara   E  E───────────────────────────────
      ────────────▼───────────────────────────────
        Arabic    ·   1   1   ·   ·   +   +   +
        English   ·   ·   ·   ·   ·   ·   ·   ·
        French    ·   ·   ·   ·   ·   ·   ·   ·
      {"─".repeat(80)}
      12:00  Arabic has 2, needs 2  English has 1, needs 1  French has 1, needs 1
      """
      + "\nNo line is short in this quarter hour.\nMona: French calls"
}

test "the arrows move the cursor, which stops at the edges" {
  expect screen_after(up + left + right).contains("Mona: meal 12:15-12:45")
  expect screen_after(down + right).contains("12:15  Arabic has 1, needs 2")
  expect screen_after(page_down + up + end).contains("Omar: off, the shift is 12:00-13:45")
}

test "Tab goes round the breaks, and a protected one shows its window" {
  omar = screen_after(each("\t\t", back_tab, "\t" + right + back_tab))
  expect omar.contains("Omar: prayer 13:00-13:15, protected within 12:45-13:30")
  expect omar.contains("A───────────════ppppA═══────")
  expect screen_after("\t\t\t").contains("Mona: meal")
}

test "a large team and a long day scroll to the cursor" {
  var app = large_app()
  first = type_keys(edit app, "\t")
  expect first.contains("> Agent 1 ") and first.contains("▶") and not first.contains("Agent 30")
  last = type_keys(edit app, page_down.repeat(3) + end)
  expect last.contains("> Agent 30") and last.contains("-30 of 30") and last.contains("◀")
  expect last.contains("··!") and last.contains("French has 0, needs 12")
}

test "an ordinary screen shows every line's figures when they have two digits" {
  var roster = "{roster_heading}\n"
  for number in 0..33 {
    roster.add("Agent {number},shift,12:00,12:15,{Language.all[number % 3].title},,\n")
  }

  var app = App.new(office.plan_from(roster, "time,arabic,english,french\n12:00,12,11,25"))
  expect type_keys(edit app, "").contains("French has 11, needs 25")
}

type Columns = Int where 40 <= it <= 120

// The screen without the chart, the list of keys, or any spaces.
fn words_around_chart(screen: Str) -> Text {
  rows = screen.lines()
  ruler = rows.find_where(row => row.contains("12:00") and not row.contains("Break"))
    else panic("there's no chart")
  separator = rows.find_last_where(row => row.starts_with("──")) else panic("there's no separator")
  (rows[..ruler] + rows[separator + 1..rows.size - 1]).join("").replace(" ", "")
}

test "a narrow screen says all that a wide one does, whatever the names and the needs" (
  columns: Columns,
  need: (u32, u32, u32),
  more_names: office.Start,
) {
  name = "Mona{" Abdel Rahman".repeat(more_names)}"
  var roster = "{roster_heading}\n"
    + "{name},shift,12:00,14:00,Arabic French,,\n{name},prayer,12:00,12:15,,12:00,14:00\n"
  for number in 0..40 {
    roster.add("Agent {number},shift,12:00,14:00,{Language.all[number % 3].title},,\n")
  }

  needs = office.steady_needs(12, 14, "{need.0},{need.1},{need.2}")
  var app = App.new(office.plan_from(roster, needs))
  narrow = words_around_chart(type_keys(edit app, "", (columns, 36)))
  expect narrow == words_around_chart(type_keys(edit app, "", (300, 36)))
  expect narrow.contains("Frenchhas13,needs{need.2}") and narrow.contains("[6]")
}

test "a save that failed is shown in half of an ordinary screen" {
  var app = App.new(small_plan())
  app.save_problem = "the disk is full"
  expect type_keys(edit app, "\t1", (80, 12)).contains("Not saved: the disk is full")
}

test "on any screen with room for them, the messages are shown whole" (
  drawn: office.SmallDay,
  columns: Columns,
  spare_rows: office.Start,
) {
  var app = App.new(drawn.plan())
  _ = type_keys(edit app, "\t")
  app.notice = "Not printed: day-sheet.txt is one of the files that were loaded."
  app.save_problem = "something else has changed roster.csv. Press r to load it."
  shown = type_keys(edit app, "", (columns, 5 + spare_rows)).words().list().join(" ")
  expect shown.replace("- ", "-").contains("{app.notice} Not saved: {app.save_problem}")
}

test "it can be drawn on a screen of any size" {
  var app = App.new(small_plan())
  _ = type_keys(edit app, "\t" + end, (each(0, 1, 12, 13, 19, 200), each(0, 1, 6, 11, 60)))
  expect app.quarter == 55
}

test "moving a break reassigns the agents at once" {
  screen = screen_after("\t" + each(">>>>>", ",......"))
  expect screen.contains("Every line is covered") and screen.contains("Mona: meal 13:30-14:00")
  expect screen.contains("Karim A F A───────────────────────F───────")
}

test "a move says what it did to the shortage, until the next key" {
  expect screen_after("\t>").contains("Moved Mona's meal to 12:30: no change.")
  expect screen_after("\t>>>>").contains("Moved Mona's meal to 13:15: fills 15 min.")
  expect screen_after("\t>>>><").contains("Moved Mona's meal to 13:00: opens 15 min.")
  expect not screen_after("\t>" + left).contains("Moved")
}

test "a break that can go no further stays whole, and says why" {
  early = screen_after("\t<<")
  expect early.contains("Any earlier, the meal would be outside the shift.")
  expect early.contains("Mona: meal 12:00-12:30")
  late = screen_after("\t\t>>")
  expect late.contains("Any later, the prayer would be outside its protected window, 12:45-13:30.")
  expect late.contains("Omar: prayer 13:15-13:30")
  expect screen_after(">").contains("There's no break under the cursor.")
}

test "a break hops over another" {
  roster = office.roster_csv + "Mona,coaching,12:45,13:15,,,,\n"
  var app = App.new(office.plan_from(roster, office.needs_csv))
  expect type_keys(edit app, "\t>").contains("Mona: meal 13:15-13:45")
}

test "undo takes back each move in turn" {
  var app = App.new(small_plan())
  expect type_keys(edit app, "\t>>\t<uu").contains("Mona: meal 12:30-13:00")
  expect type_keys(edit app, "uu").contains("There's nothing to undo.")
  expect app.plan == small_plan()
}

test "a selected break is offered other times, and a digit takes one" {
  offered = screen_after("\t")
  expect offered.contains(
    "[1] 13:15 fills 30 min    [2] 13:30 fills 30 min    [3] 13:00 fills 15 min"
  )
  expect offered.contains("[4] 12:00 no change       [5] 12:30 no change       [6] 12:45 no change")
  expect screen_after("\t2").contains("Moved Mona's meal to 13:30: fills 30 min.")
  expect screen_after("\t2u").contains("Mona: meal 12:15-12:45")
}

test "a digit with no offer moves nothing" {
  expect screen_after("1").contains("There's no break under the cursor.")
  expect screen_after("\t\t3").contains("There's no offer 3.")
  var app = App.new(
    office.plan_from(office.roster_csv.replace("12:45,13:30", "13:00,13:15"), office.needs_csv)
  )
  expect type_keys(edit app, "\t\t").contains("There's no other time for it.")
}

test "n goes round the shortages, to a break that causes each" {
  screen = screen_after(down + each("n", "nnn"))
  expect screen.contains("12:15  Arabic has 1, needs 2") and screen.contains("Mona: meal")
  expect screen.contains("Arabic and French need 3, and only 2 available agents speak either.")
  expect screen_after("n1n").contains("There are no shortages.")
}

test "n says so if moving breaks can't help" {
  var app = large_app()
  screen = type_keys(edit app, "n")
  expect screen.contains("French needs 12, and nobody available speaks it.")
  expect screen.contains("Nobody who could help is on a break then.")
}

test "? explains the chart, and keys move nothing until it's closed" {
  expect screen_after("?").contains("mm meal  pp prayer  cc coaching  rr rest")
  closed = screen_after("\t?>1" + each("?", "q", "\x1b"))
  expect closed.contains("Mona: meal 12:15-12:45") and not closed.contains("Help")
}

test "the help fits on an ordinary screen, from its first row to its last" {
  shown = screen_after("?")
  expect shown.contains(
    each(
      "Help",
      "Calls ",
      "s       mark",
      "x       pin",
      "a       propose",
      "A       the same",
      "close",
    )
  )
}

test "the list of keys fits on the last row of an ordinary screen" {
  var app = large_app()
  expect type_keys(edit app, "").lines()[23].trim_end()
    == "tab break  n gap  < earlier  > later  a arrange  u undo  p print  ? help  q quit"
}

test "whatever keys are pressed, breaks stay whole and in bounds, and can be put back" (
  drawn: office.SmallDay,
  choices: List<u8>,
) {
  keys: [Str] = [
    "\t",
    back_tab,
    "n",
    "<",
    ">",
    "1",
    "2",
    "6",
    "u",
    up,
    down,
    left,
    right,
    "x",
    "s",
    "s\ts",
    "a\r",
    "A\r",
  ]
  loaded = drawn.plan()
  var app = App.new(loaded)
  typed = choices.first_items(20)
  for choice in typed {
    _ = type_keys(edit app, keys[choice % keys.size])
    for lane, owner in app.plan.agents {
      for index, pause in owner.breaks {
        first = loaded.agents[lane].breaks[index]
        expect pause.time.length() == first.time.length() and owner.shift.contains(pause.time)
        expect (first.window else owner.shift).contains(pause.time)
      }
    }
  }

  _ = type_keys(edit app, "u".repeat(typed.size))
  expect app.plan == loaded
}

test "whatever hours the needs are given, the same roster's moves can be undone" (
  drawn: office.SmallDay,
  earlier: clock.TimeOfDay,
  later: office.Few,
  has_wide_windows: Bool,
  choices: [u8; 6],
) {
  keys: [Str] = ["\t", "\t<", "\t>", "\t1", "a\r", "\ts\ts"]
  hours = drawn.plan().hours()
  text =
    drawn.roster_csv().replace(",,,\n", if has_wide_windows { ",,00:00,24:00\n" } else { ",,,\n" })
  var app = App.new(Plan.new(drawn.plan().needs, roster_file.parse(text, hours).agents))
  for choice in choices { _ = type_keys(edit app, keys[choice % keys.size]) }

  wider = needs_of(hours.start + 96 - earlier % 80, hours.end + 96 + later, _ => "0,0,0")
  _ = app.replace_plan(
    office.plan_from(roster_file.parse(text, hours).text_with(app.plan.agents), wider)
  )
  _ = type_keys(edit app, "u".repeat(choices.size))
  expect app.plan == office.plan_from(text, wider)
}

// Any two texts with as many rows are put in the same new order by the same seed.
fn with_rows_shuffled(text: Str, seed: u64) -> Text {
  var rows = text.lines(), rng = random.new(seed)
  rng.shuffle(edit rows[1..])
  rows.join("\n")
}

// Names each pinned break, as in "Mona's meal at 12:00".
fn pinned_breaks(app: App) -> Set<Text> {
  Set.of(app.pins.map(((lane, index)) => {
    pause = app.plan.agents[lane].breaks[index]
    "{app.plan.agents[lane].name}'s {pause.kind.name} at {clock.label(pause.time.start)}"
  }))
}

test "with the rows in any order, her pins, undos and lost moves are as if she hadn't pressed r" (
  drawn: office.SmallDay,
  choices: [u8; 8],
  order: u64,
) {
  keys: [Str] = ["\tx", "\t<x", "\t>", "\t1", "a\r", "\ts\ts", "u"]
  first = drawn.loaded()
  roster = roster_file.parse(drawn.roster_csv(), first.hours())
  var unsorted = App.new(first)
  for choice in choices { _ = type_keys(edit unsorted, keys[choice % keys.size]) }

  sorted_text = with_rows_shuffled(roster.text_with(unsorted.plan.agents), order)
  sorted_roster = roster_file.parse(sorted_text, first.hours())
  var sorted = copy unsorted
  unpinned = sorted.replace_plan(Plan.new(first.needs, sorted_roster.agents))
  expect unpinned.is_empty()
  for _ in 0..=choices.size {
    expect pinned_breaks(sorted) == pinned_breaks(unsorted)
    expect sorted.moves_missing_from(first.agents) == unsorted.moves_missing_from(first.agents)
    expect sorted_roster.text_with(sorted.plan.agents)
      == with_rows_shuffled(roster.text_with(unsorted.plan.agents), order)

    sorted.undo()
    unsorted.undo()
  }
}

test "they can't once a shift, a break or a window has changed, since they might not fit" {
  (was, now) = each(
    ("Mona,shift,12:00", "Mona,shift,12:30"),
    ("13:45,,,,", "13:45,,13:00,14:00,"),
    ("Karim,shift", "Mona,rest,12:15,12:30,,,,\nKarim,shift"),
    ("Mona,", "Muna,"),
  )
  var app = App.new(small_plan())
  _ = type_keys(edit app, "\t1")
  saved = office.roster_csv.replace("meal,12:15,12:45", "meal,13:15,13:45")
  _ = app.replace_plan(office.plan_from(saved.replace(was, now), office.needs_csv))
  expect type_keys(edit app, "u").contains("There's nothing to undo.")
}

test "a digit does what the screen offered beside it" (drawn: office.SmallDay, tabs: office.Few) {
  var app = App.new(drawn.plan())
  screen = type_keys(edit app, "\t".repeat(tabs + 1))
  before = app.plan.total_shortage()
  for key in offer_keys {
    var taken = copy app
    _ = type_keys(edit taken, "{key}")
    if taken.plan == app.plan {
      expect not screen.contains("[{key}]")
      continue
    }

    words = expected_effect(taken.plan.total_shortage() - before)
    expect screen.contains("[{key}] {clock.label(taken.quarter)} {words}")
  }
}

fn expected_effect(change: Int) -> Text {
  minutes = 15 * change
  if minutes < 0 {
    "fills {-minutes} min"
  } else if minutes > 0 {
    "opens {minutes} min"
  } else {
    "no change"
  }
}

// Each quarter hour is four columns wide, and begins after a name such as "Agent 0".
fn cell(row: Str, after: Int) -> Text { "{row.char_list().get(14 + 4 * after) else ' '}" }

test "on any day, the chart and its title read back as the plan" (drawn: office.SmallDay) {
  var app = App.new(drawn.loaded())
  screen = type_keys(edit app, "\t1")
  (day, rows) = (app.plan, screen.lines())
  for lane, owner in day.agents {
    var shown = " "
    for after in 0..day.hours().length() {
      quarter = day.hours().start + after

      // A stroke carries on with the line before it.
      if cell(rows[2 + lane], after) is not "─" | "═" { shown = cell(rows[2 + lane], after) }
      pause = owner.breaks.first_where(each => each.time.has(quarter))
      expect shown == (pause?.kind.letter else day.lines_at(quarter)[lane]?.letter else " ")
    }
  }

  var minutes = 0
  for after, need in day.needs.by_quarter {
    for index, line in Language.all {
      missing = need.at(line) - day.lines_at(day.hours().start + after).count(each => each == line)
      mark: Text = if missing > 0 { "{missing}" } else if missing == 0 { "·" } else { "+" }
      expect cell(rows[3 + day.agents.size + index], after) == mark
      minutes += 15 * max(missing, 0)
    }
  }

  verdict = if minutes == 0 { "Every line is covered" } else { "Short by {minutes} agent-minutes" }
  expect rows[0].trim_end().ends_with(verdict)
}

test "x pins just the selected break, which its lane and its details show" {
  pinned = screen_after("\t\tx")
  expect pinned.contains("Omar: prayer 13:00-13:15, protected within 12:45-13:30, pinned")
  expect pinned.contains("════PPPPA═") and pinned.contains("F───mmmmmmmmF")
  expect screen_after("\t\txx" + left + right) == screen_after("\t\t")
  expect not screen_after("\t\tx\t").contains("pinned")
  expect screen_after("x").contains("There's no break under the cursor.")
  expect screen_after("?").contains("Pinned  MM meal  PP prayer  CC coaching  RR rest")
}

test "a pinned break can be moved by hand, and stays pinned" {
  expect screen_after("\tx" + each("1", ">>>>", "1>u")).contains("Mona: meal 13:15-13:45, pinned")
  expect screen_after("\txu").contains("There's nothing to undo.")
}

const escape = "\x1b"
const home = "\x1b[H"
const nothing_helps = "No arrangement was found that helps."

fn pair_app(breaks: [Str], quiet: [Str]) -> App {
  App.new(office.plan_from(pair_roster(breaks), pair_needs(quiet)))
}

fn top_rows(screen: Str, count: Size) -> List<Text> {
  screen.lines()[..count].filter(row => not row.starts_with("──")).map(row => copy row.trim())
}

test "a proposal lists its moves by their old times, and one u puts them all back" {
  var app = pair_app(
    ["Mona,meal,12:15,12:45,,11:45,12:45", "Mona,prayer,12:00,12:15,,12:00,12:30"],
    ["11:45-12:30"],
  )
  loaded = copy app.plan
  _ = type_keys(edit app, "\t<>1\t<>1")
  expect app.plan == loaded

  shown = type_keys(edit app, "a")
  expect top_rows(shown, 5) == [
    "Move 2 breaks: short by 0 agent-minutes, down from 15.",
    "Mona: prayer 12:00 to 12:15",
    "Mona: meal 12:15 to 11:45",
    "",
  ]
  expect shown.lines()[23].trim_end() == "enter take it  escape drop it  q quit without it"
  expect type_keys(edit app, "\r").contains("Moved 2 breaks: fills 15 min.")
  expect type_keys(edit app, "u").contains("Put back 2 breaks: opens 15 min.")
  expect app.plan == loaded and type_keys(edit app, "u").contains("There's nothing to undo.")
}

test "no other key touches the day, the pins or the cursor while a proposal is open" {
  var app = pair_app(["Mona,meal,12:00,12:30,,,"], ["13:30-14:00"])
  _ = type_keys(edit app, "\t>")
  (app.request, app.notice) = (none, "")
  before = copy app
  key = each(
    "<",
    ">",
    ",",
    ".",
    "1",
    "u",
    "x",
    "s",
    "r",
    "p",
    "a",
    "A",
    "n",
    "?",
    " ",
    "\t",
    down,
    right,
  )
  expect type_keys(edit app, "a" + key).contains("Move 1 break")
  _ = type_keys(edit app, escape)
  expect app == before
}

test "A leaves what starts before the cursor, and moves nothing to before it" {
  (quarter, key, expected) = each(
    (48, "A", "short by 0 agent-minutes, down from 30. Mona: meal 13:00 to 12:00"),
    (49, "A", "short by 15 agent-minutes, down from 30. Mona: meal 13:00 to 12:15"),
    (53, "A", nothing_helps),
    (53, "a", "short by 0 agent-minutes, down from 30. Mona: meal 13:00 to 12:00"),
  )
  var app = pair_app(["Mona,meal,13:00,13:30,,,"], ["12:00-12:30"])
  expect top_rows(type_keys(edit app, right.repeat(quarter - 32) + key), 24)
    .join(" ")
    .contains(expected)
}

test "A moves a break that starts at the cursor, and not one that's under way" {
  var app = pair_app(["Mona,meal,13:00,13:30,,,"], ["14:00-14:30"])
  expect type_keys(edit app, "\t" + right + "A").contains(nothing_helps)
  expect type_keys(edit app, left + "A").contains("Mona: meal 13:00 to 14:00")
}

test "a long proposal scrolls to every move, on an ordinary screen" {
  var roster = "{roster_heading}\n"
  for number in 0..60 {
    roster.add("Agent {number},shift,12:00,12:30,Arabic,,\nAgent {number},prayer,12:00,12:15,,,\n")
  }

  var app =
    App.new(office.plan_from(roster, "time,arabic,english,french\n12:00,60,0,0\n12:15,0,0,0"))
  first = type_keys(edit app, "a")
  expect first.contains("Agent 0: prayer 12:00 to 12:15") and not first.contains("Agent 59")
  last = type_keys(edit app, each(end, page_down.repeat(3), down.repeat(60)))
  expect last.contains("Agent 59: prayer 12:00 to 12:15") and not last.contains("Agent 0:")
  expect last.contains("Move 60 breaks: short by 0 agent-minutes, down from 900.")
}

test "a proposal can be drawn on a screen of any size, and leaves a failed save in view" {
  var app = pair_app(["Mona,meal,12:00,12:30,,,"], ["13:30-14:00"])
  _ = type_keys(edit app, "a" + end, (each(0, 1, 12, 200), each(0, 1, 3, 60)))
  expect app.proposal is not none
  app.save_problem = "the disk is full"
  expect type_keys(edit app, "", (80, 3)).contains("Not saved: the disk is full")
}

test "Enter does just what the screen said, and u undoes it in its turn" (seed: u64) {
  (day, scope) = model.tight_day(seed)
  var app = App.new(day)
  _ = type_keys(edit app, "\tx\t>")
  before = copy app.plan
  _ = type_keys(edit app, home + right.repeat(max(scope.earliest - day.hours().start, 0)))
  shown = type_keys(edit app, "A")
  _ = type_keys(edit app, "\r")
  after = copy app.plan
  expect model.is_allowed(
    before,
    Scope { pins: app.pins, earliest: app.quarter },
    model.starts_of(after),
  )
  if after == before {
    expect shown.contains(
      if before.total_shortage() == 0 { "There are no shortages." } else { nothing_helps }
    )
    return
  }

  var rows = List<Text>()
  for lane, owner in before.agents {
    for pause in owner.breaks.sorted_by(each => each.time.start) {
      now = after.agents[lane].breaks[owner.breaks.find(pause) else panic("it's one of them")].time
      if now == pause.time { continue }
      rows.push("{owner.name}: {pause.kind.name} {pause.time.text()[..5]} to {now.text()[..5]}")
    }
  }

  heading = "Move {rows.size.with_noun("break")}: short by {15 * after.total_shortage()} agent-minutes, down from {15 * before.total_shortage()}."
  expected = [heading] + expected_warnings(day) + rows + [""]
  expect top_rows(shown, expected.size + 1) == expected

  _ = type_keys(edit app, "\t<")
  if app.plan != after { _ = type_keys(edit app, "u") }
  expect app.plan == after
  _ = type_keys(edit app, "u")
  expect app.plan == before
  _ = type_keys(edit app, "u")
  expect app.plan == day
}

test "a proposal leaves French its last speaker, though an offer needn't" {
  roster = pair_roster(["Mona,meal,12:00,12:30,,12:00,13:00"])
    .replace("Mona,shift,08:00,16:00,Arabic", "Mona,shift,08:00,16:00,Arabic French")
  needs =
    pair_needs(["12:30-13:00"]).replace("12:30,1,0,0", "12:30,1,0,1").replace("08:00,2", "08:00,3")
  var app = App.new(office.plan_from(roster, needs))
  offered = type_keys(edit app, "\t")
  expect offered.contains("Short by 45") and offered.contains("[1] 12:30 fills 15 min")
  expect type_keys(edit app, "a").lines()[21..23].map(row => row.trim_end())
    == [nothing_helps, "Even with no breaks, the day is short by 15 agent-minutes."]
}

test "one agent may be a proposal's last speaker of two languages, and the shortage is shown" {
  roster = pair_roster(["Omar,meal,12:00,12:30,,12:00,13:00"])
    .replace("Mona,shift,08:00,16:00,Arabic", "Mona,shift,08:00,16:00,Arabic French")
  needs = pair_needs(["12:30-13:00"]).replace("12:30,1,0,0", "12:30,1,0,1")
  var app = App.new(office.plan_from(roster, needs))
  expect type_keys(edit app, "a").contains("Omar: meal 12:00 to 12:30")
  taken = type_keys(edit app, "\rn")
  expect taken.contains("Short by 15") and taken.contains("French has 0, needs 1")
}

fn expected_warnings(day: Plan) -> List<Text> {
  before_the_day = day.agents.map(owner => owner.breaks.map(_ => -clock.quarters_per_day))
  minutes = 15 * model.shortage(day, before_the_day)
  if minutes == 0 { return [] }
  ["Even with no breaks, the day is short by {minutes} agent-minutes."]
}

test "she's told just if the day is short with no breaks, with a proposal or without" (seed: u64) {
  (day, _) = model.tight_day(seed)
  var app = App.new(day)
  var shown = type_keys(edit app, each("a", end + "A"))
  if app.proposal is not none { shown = type_keys(edit app, end) }
  expect top_rows(shown, 24).filter(row => row.contains("Even with")) == expected_warnings(day)
}

const mona_question = "Swap Mona's meal with which break? Select it and press s."

fn trio_app(more_rows: Str = "") -> App {
  App.new(office.plan_from(office.trio_roster() + more_rows, office.trio_needs))
}

test "the question stays while the cursor moves, and at a key that does nothing" {
  var app = trio_app()
  key = each(up, down, left, right, home, end, "\x1b[5~", page_down, "\t", back_tab, "n", "z", "\r")
  expect type_keys(edit app, "\ts" + key).contains(mona_question) and app.request is none
}

test "another message doesn't hide the question" {
  var app = App.new(
    office.plan_from(office.trio_roster(), office.trio_needs.replace("15:00,1,0", "15:00,1,1"))
  )
  expect type_keys(edit app, "\tsnn").lines()[21..23].map(row => row.trim_end())
    == [mona_question, "Nobody who could help is on a break then."]
  expect type_keys(edit app, "s").lines()[21..23].map(row => row.trim_end())
    == [mona_question, "There's no break under the cursor. Tab selects one."]
}

test "s anywhere on the marked break drops the mark, as Esc does" {
  expect screen_after("\ts" + right + each("s", escape)) == screen_after("\t" + right)
}

test "any other command drops the mark, and does its usual job" {
  key = each("<", ">", ",", ".", "1", "6", "x", "a", "A", "u", "p", "r", "?", "q")
  var marked = trio_app(), plain = trio_app()
  expect type_keys(edit marked, "\ts").contains(mona_question)
  _ = type_keys(edit plain, "\t")
  expect type_keys(edit marked, key) == type_keys(edit plain, key) and marked == plain
}

test "one agent's breaks can be swapped, and a pin stays with its break" {
  var app = trio_app("Sara,rest,10:00,10:15,,,\nSara,coaching,15:45,16:00,,,\n")
  swapped = type_keys(edit app, "\t\t\txs\ts")
  expect swapped.contains("Swapped Sara's rest and Sara's coaching: no change.")
  expect top_rows(swapped, 24).has("Sara: rest 15:45-16:00, pinned")
  expect top_rows(type_keys(edit app, back_tab), 24).has("Sara: coaching 10:00-10:15")
}

test "a swap that doesn't fit says why, and leaves her to choose another break" {
  (row, reason) = each(
    ("Sara,rest,15:45,16:00,,,", "Mona's meal would be outside the shift"),
    (
      "Sara,prayer,15:00,15:15,,14:30,15:30",
      "Sara's prayer would be outside its protected window, 14:30-15:30",
    ),
  )
  var app = trio_app(row)
  _ = type_keys(edit app, "\ts\t\t")
  before = copy app
  refused = type_keys(edit app, "s")
  expect refused.contains("Not swapped: {reason}.") and refused.contains(mona_question)
  app.notice.clear()
  expect app == before
  expect type_keys(edit app, back_tab + "s").contains("Swapped Mona's meal and Omar's meal")
}

fn break_ids(day: Plan) -> List<BreakId> {
  var ids = List<BreakId>()
  for lane, owner in day.agents {
    for index in 0..owner.breaks.size { ids.push(BreakId { lane, index }) }
  }

  ids
}

// Does what s does on the break's last quarter hour, and returns its name.
fn choose(edit app: App, id: BreakId) -> Text {
  pause = app.plan.agents[id.lane].breaks[id.index]
  app.move_cursor(id.lane - app.lane, pause.time.end - 1 - app.quarter)
  app.mark_or_swap()
  "Agent {id.lane}'s {pause.kind.name}"
}

test "any two breaks are swapped just if they fit, with the effect that's said" (seed: u64) {
  (day, _) = model.tight_day(seed)
  was = model.starts_of(day)
  for first in break_ids(day) {
    for second in break_ids(day).filter(id => id != first) {
      var app = App.new(day), starts = copy was
      names = "{choose(edit app, first)} and {choose(edit app, second)}"
      starts[first.lane][first.index] = was[second.lane][second.index]
      starts[second.lane][second.index] = was[first.lane][first.index]
      if model.fits(day, starts) {
        change = model.shortage(day, starts) - model.shortage(day, was)
        expect app.notice == "Swapped {names}: {expected_effect(change)}."
        expect model.starts_of(app.plan) == starts
      } else {
        expect app.notice.starts_with("Not swapped") and app.plan == day and app.request is none
      }

      app.undo()
      expect app.plan == day
    }
  }
}
