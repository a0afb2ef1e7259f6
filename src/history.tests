// What the App keeps of her moves when it's given another roster, and which it finds missing there.
import random
import ./app { App }
import ./office { Person, Spacing, needs_of, small_plan }
import ./plan { Plan }
import ./roster as roster_file
import ./view { type_keys }

fn plan_of(rows: Str) -> Plan { office.plan_from(office.roster_of([rows]), office.needs_csv) }

fn with_meal(name: Str, times: Str) -> Plan {
  plan_of("{name},shift,12:00,14:00,Arabic,,\n{name},meal,{times},,,")
}

test "a move is missing unless the same agent has the same kind of break at the same time" {
  var app = App.new(with_meal("Mona Adel", "12:00,12:30"))
  app.nudge(:later)

  (name, is_mona) = each(("Mona Adel", true), ("monaadel", true), ("Mona", false), ("Omar", false))
  kind = each(Kind.all)
  times = each("12:15,12:45", "12:00,12:30", "12:15,12:30", "12:00,12:45")
  var rows = "Mona Adel,shift,12:00,14:00,Arabic,,\n{name},{kind.name},{times},,,\n"
  if not is_mona { rows.add("{name},shift,12:00,14:00,Arabic,,") }

  is_there = is_mona and kind == :meal and times == "12:15,12:45"
  expect app.moves_missing_from(plan_of(rows).agents).join(", ")
    == if is_there { "" } else { "Mona Adel's meal at 12:15" }
}

test "an older copy lacks a swap of an agent's two rests, unless they're as long as each other" {
  (end, lost) = each(("13:30", "Mona's rest at 13:00, Mona's rest at 12:00"), ("13:15", ""))
  first =
    plan_of("Mona,shift,12:00,14:00,Arabic,,\nMona,rest,12:00,12:15,,,\nMona,rest,13:00,{end},,,")
  var app = App.new(first)
  app.mark_or_swap()
  app.select_next_break()
  app.mark_or_swap()
  expect app.has_moved() and app.moves_missing_from(first.agents).join(", ") == lost
}

test "however the spaces in a name change, its move is still there, and can be undone" (
  person: Person,
  before: Spacing,
  after: Spacing,
) {
  var app = App.new(with_meal(person.spelled(before), "12:00,12:30"))
  app.nudge(:later)
  theirs = with_meal(person.spelled(after), "12:15,12:45")
  expect app.moves_missing_from(theirs.agents).is_empty()

  _ = app.replace_plan(theirs)
  app.undo()
  expect app.plan == with_meal(person.spelled(after), "12:00,12:30")
}

test "whatever hours the needs are given, the same roster's moves can be undone" (
  drawn: office.SmallDay,
  earlier: clock.TimeOfDay,
  later: office.Few,
  has_wide_windows: Bool,
  choices: [u8; 6],
) {
  keys: [Str] = ["\t", "\t<", "\t>", "\t1", "a\r", "\ts\ts"]
  hours = drawn.plan().hours()
  text =
    drawn.roster_csv().replace(",,,\n", if has_wide_windows { ",,00:00,24:00\n" } else { ",,,\n" })
  var app = App.new(Plan.new(drawn.plan().needs, roster_file.parse(text, hours).agents))
  for choice in choices { _ = type_keys(edit app, keys[choice % keys.size]) }

  wider = needs_of(hours.start + 96 - earlier % 80, hours.end + 96 + later, _ => "0,0,0")
  _ = app.replace_plan(
    office.plan_from(roster_file.parse(text, hours).text_with(app.plan.agents), wider)
  )
  _ = type_keys(edit app, "u".repeat(choices.size))
  expect app.plan == office.plan_from(text, wider)
}

test "moves can't be undone once a shift, a break or a window has changed" {
  (was, now) = each(
    ("Mona,shift,12:00", "Mona,shift,12:30"),
    ("13:45,,,,", "13:45,,13:00,14:00,"),
    ("Karim,shift", "Mona,rest,12:15,12:30,,,,\nKarim,shift"),
    ("Mona,", "Muna,"),
    ("Omar,shift,12:00,13:45", "Omar,shift,12:00,14:00"),
    ("Omar,prayer", "Omar,rest"),
    ("13:00,13:15,,", "13:00,13:30,,"),
  )
  var app = App.new(small_plan())
  _ = type_keys(edit app, "\t1")
  saved = office.roster_csv.replace("meal,12:15,12:45", "meal,13:15,13:45")
  _ = app.replace_plan(office.plan_from(saved.replace(was, now), office.needs_csv))
  expect type_keys(edit app, "u").contains("There's nothing to undo.")
}

// Any two texts with as many rows are put in the same new order by the same seed.
fn with_rows_shuffled(text: Str, seed: u64) -> Text {
  var rows = text.lines(), rng = random.new(seed)
  rng.shuffle(edit rows[1..])
  rows.join("\n")
}

// Names each pinned break, as in "Mona's meal at 12:00".
fn pinned_breaks(app: App) -> Set<Text> {
  Set.of(app.pins.map(id => {
    pause = app.plan.break_of(id)
    "{app.plan.agents[id.lane].name}'s {pause.kind.name} at {clock.label(pause.time.start)}"
  }))
}

test "with the rows in any order, her pins, undos and lost moves are as if she hadn't pressed r" (
  drawn: office.SmallDay,
  choices: [u8; 8],
  order: u64,
) {
  keys: [Str] = ["\tx", "\t<x", "\t>", "\t1", "a\r", "\ts\ts", "u"]
  first = drawn.loaded()
  roster = roster_file.parse(drawn.roster_csv(), first.hours())
  var unsorted = App.new(first)
  for choice in choices { _ = type_keys(edit unsorted, keys[choice % keys.size]) }

  sorted_text = with_rows_shuffled(roster.text_with(unsorted.plan.agents), order)
  sorted_roster = roster_file.parse(sorted_text, first.hours())
  var sorted = copy unsorted
  unpinned = sorted.replace_plan(Plan.new(first.needs, sorted_roster.agents))
  expect unpinned.is_empty()
  for _ in 0..=choices.size {
    expect pinned_breaks(sorted) == pinned_breaks(unsorted)
    expect sorted.moves_missing_from(first.agents) == unsorted.moves_missing_from(first.agents)
    expect sorted_roster.text_with(sorted.plan.agents)
      == with_rows_shuffled(roster.text_with(unsorted.plan.agents), order)

    sorted.undo()
    unsorted.undo()
  }
}
