// The keys that ask for a proposal, and the screen that shows it.
import ./app { App }
import ./clock
import ./model
import ./office { pair_needs, pair_roster, roster_heading }
import ./plan { Plan }
import ./proposal_rules { Scope }
import ./view { down, end, escape, home, left, page_down, right, top_rows, type_keys }

const nothing_helps = "No arrangement was found that helps."

fn pair_app(breaks: [Str], quiet: [Str]) -> App {
  App.new(office.plan_from(pair_roster(breaks), pair_needs(quiet)))
}

test "a proposal lists its moves by their old times, and one u puts them all back" {
  var app = pair_app(
    ["Mona,meal,12:15,12:45,,11:45,12:45", "Mona,prayer,12:00,12:15,,12:00,12:30"],
    ["11:45-12:30"],
  )
  loaded = copy app.plan
  _ = type_keys(edit app, "\t<>1\t<>1")
  expect app.plan == loaded

  shown = type_keys(edit app, "a")
  expect top_rows(shown, 5) == [
    "Move 2 breaks: short by 0 agent-minutes, down from 15.",
    "Mona: prayer 12:00 to 12:15",
    "Mona: meal 12:15 to 11:45",
    "",
  ]
  expect shown.lines()[23].trim_end() == "enter take it  escape drop it  q quit without it"
  expect type_keys(edit app, "\r").contains("Moved 2 breaks: fills 15 min.")
  expect type_keys(edit app, "u").contains("Put back 2 breaks: opens 15 min.")
  expect app.plan == loaded and type_keys(edit app, "u").contains("There's nothing to undo.")
}

test "no other key touches the day, the pins or the cursor while a proposal is open" {
  var app = pair_app(["Mona,meal,12:00,12:30,,,"], ["13:30-14:00"])
  _ = type_keys(edit app, "\t>")
  (app.request, app.notice) = (none, "")
  before = copy app
  key = each(
    "<",
    ">",
    ",",
    ".",
    "1",
    "u",
    "x",
    "s",
    "r",
    "p",
    "a",
    "A",
    "n",
    "?",
    " ",
    "\t",
    down,
    right,
  )
  expect type_keys(edit app, "a" + key).contains("Move 1 break")
  _ = type_keys(edit app, escape)
  expect app == before
}

test "A leaves what starts before the cursor, and moves nothing to before it" {
  (quarter, key, expected) = each(
    (48, "A", "short by 0 agent-minutes, down from 30. Mona: meal 13:00 to 12:00"),
    (49, "A", "short by 15 agent-minutes, down from 30. Mona: meal 13:00 to 12:15"),
    (53, "A", nothing_helps),
    (53, "a", "short by 0 agent-minutes, down from 30. Mona: meal 13:00 to 12:00"),
  )
  var app = pair_app(["Mona,meal,13:00,13:30,,,"], ["12:00-12:30"])
  expect top_rows(type_keys(edit app, right.repeat(quarter - 32) + key), 24)
    .join(" ")
    .contains(expected)
}

test "A moves a break that starts at the cursor, and not one that's under way" {
  var app = pair_app(["Mona,meal,13:00,13:30,,,"], ["14:00-14:30"])
  expect type_keys(edit app, "\t" + right + "A").contains(nothing_helps)
  expect type_keys(edit app, left + "A").contains("Mona: meal 13:00 to 14:00")
}

test "a long proposal scrolls to every move, on an ordinary screen" {
  var roster = "{roster_heading}\n"
  for number in 0..60 {
    roster.add("Agent {number},shift,12:00,12:30,Arabic,,\nAgent {number},prayer,12:00,12:15,,,\n")
  }

  var app =
    App.new(office.plan_from(roster, "time,arabic,english,french\n12:00,60,0,0\n12:15,0,0,0"))
  first = type_keys(edit app, "a")
  expect first.contains("Agent 0: prayer 12:00 to 12:15") and not first.contains("Agent 59")
  last = type_keys(edit app, each(end, page_down.repeat(3), down.repeat(60)))
  expect last.contains("Agent 59: prayer 12:00 to 12:15") and not last.contains("Agent 0:")
  expect last.contains("Move 60 breaks: short by 0 agent-minutes, down from 900.")
}

test "a proposal can be drawn on a screen of any size, and leaves a failed save in view" {
  var app = pair_app(["Mona,meal,12:00,12:30,,,"], ["13:30-14:00"])
  _ = type_keys(edit app, "a" + end, (each(0, 1, 12, 200), each(0, 1, 3, 60)))
  expect app.proposal is not none
  app.save_problem = "the disk is full"
  expect type_keys(edit app, "", (80, 3)).contains("Not saved: the disk is full")
}

test "a proposal leaves French its last speaker, though an offer needn't" {
  roster = pair_roster(["Mona,meal,12:00,12:30,,12:00,13:00"])
    .replace("Mona,shift,08:00,16:00,Arabic", "Mona,shift,08:00,16:00,Arabic French")
  needs =
    pair_needs(["12:30-13:00"]).replace("12:30,1,0,0", "12:30,1,0,1").replace("08:00,2", "08:00,3")
  var app = App.new(office.plan_from(roster, needs))
  offered = type_keys(edit app, "\t")
  expect offered.contains("Short by 45") and offered.contains("[1] 12:30 fills 15 min")
  expect type_keys(edit app, "a").lines()[21..23].map(row => row.trim_end())
    == [nothing_helps, "Even with no breaks, the day is short by 15 agent-minutes."]
}

test "one agent may be a proposal's last speaker of two languages, and the shortage is shown" {
  roster = pair_roster(["Omar,meal,12:00,12:30,,12:00,13:00"])
    .replace("Mona,shift,08:00,16:00,Arabic", "Mona,shift,08:00,16:00,Arabic French")
  needs = pair_needs(["12:30-13:00"]).replace("12:30,1,0,0", "12:30,1,0,1")
  var app = App.new(office.plan_from(roster, needs))
  expect type_keys(edit app, "a").contains("Omar: meal 12:00 to 12:30")
  taken = type_keys(edit app, "\rn")
  expect taken.contains("Short by 15") and taken.contains("French has 0, needs 1")
}

fn expected_warnings(day: Plan) -> List<Text> {
  before_the_day = day.agents.map(owner => owner.breaks.map(_ => -clock.quarters_per_day))
  minutes = 15 * model.shortage(day, before_the_day)
  if minutes == 0 { return [] }
  ["Even with no breaks, the day is short by {minutes} agent-minutes."]
}

test "she's told just if the day is short with no breaks, with a proposal or without" (seed: u64) {
  (day, _) = model.tight_day(seed)
  var app = App.new(day)
  var shown = type_keys(edit app, each("a", end + "A"))
  if app.proposal is not none { shown = type_keys(edit app, end) }
  expect top_rows(shown, 24).filter(row => row.contains("Even with")) == expected_warnings(day)
}

test "Enter does just what the screen said, and u undoes it in its turn" (seed: u64) {
  (day, scope) = model.tight_day(seed)
  var app = App.new(day)
  _ = type_keys(edit app, "\tx\t>")
  before = copy app.plan
  _ = type_keys(edit app, home + right.repeat(max(scope.earliest - day.hours().start, 0)))
  shown = type_keys(edit app, "A")
  _ = type_keys(edit app, "\r")
  after = copy app.plan
  expect model.is_allowed(
    before,
    Scope { pins: app.pins, earliest: app.quarter },
    model.starts_of(after),
  )
  if after == before {
    expect shown.contains(
      if before.total_shortage() == 0 { "There are no shortages." } else { nothing_helps }
    )
    return
  }

  var rows = List<Text>()
  for lane, owner in before.agents {
    for pause in owner.breaks.sorted_by(each => each.time.start) {
      now = after.agents[lane].breaks[owner.breaks.find(pause) else panic("it's one of them")].time
      if now == pause.time { continue }
      rows.push("{owner.name}: {pause.kind.name} {pause.time.text()[..5]} to {now.text()[..5]}")
    }
  }

  heading = "Move {rows.size.with_noun("break")}: short by {15 * after.total_shortage()} agent-minutes, down from {15 * before.total_shortage()}."
  expected = [heading] + expected_warnings(day) + rows + [""]
  expect top_rows(shown, expected.size + 1) == expected

  _ = type_keys(edit app, "\t<")
  if app.plan != after { _ = type_keys(edit app, "u") }
  expect app.plan == after
  _ = type_keys(edit app, "u")
  expect app.plan == before
  _ = type_keys(edit app, "u")
  expect app.plan == day
}
