import ./agent { Kind }
import ./office { Person, Spacing }

fn plan_of(rows: Str) -> Plan { office.plan_from(office.roster_of([rows]), office.needs_csv) }

fn with_meal(name: Str, times: Str) -> Plan {
  plan_of("{name},shift,12:00,14:00,Arabic,,\n{name},meal,{times},,,")
}

test "however the spaces in a name change, its move is still there, and can be undone" (
  person: Person,
  before: Spacing,
  after: Spacing,
) {
  var app = App.new(with_meal(person.spelled(before), "12:00,12:30"))
  app.nudge(:later)
  theirs = with_meal(person.spelled(after), "12:15,12:45")
  expect app.moves_missing_from(theirs.agents).is_empty()

  _ = app.replace_plan(theirs)
  app.undo()
  expect app.plan == with_meal(person.spelled(after), "12:00,12:30")
}

test "a move is missing unless the same agent has the same kind of break at the same time" {
  var app = App.new(with_meal("Mona Adel", "12:00,12:30"))
  app.nudge(:later)

  (name, is_mona) = each(("Mona Adel", true), ("monaadel", true), ("Mona", false), ("Omar", false))
  kind = each(Kind.all)
  times = each("12:15,12:45", "12:00,12:30", "12:15,12:30", "12:00,12:45")
  var rows = "Mona Adel,shift,12:00,14:00,Arabic,,\n{name},{kind.name},{times},,,\n"
  if not is_mona { rows.add("{name},shift,12:00,14:00,Arabic,,") }

  is_there = is_mona and kind == :meal and times == "12:15,12:45"
  expect app.moves_missing_from(plan_of(rows).agents).join(", ")
    == if is_there { "" } else { "Mona Adel's meal at 12:15" }
}

test "an older copy lacks a swap of an agent's two rests, unless they're as long as each other" {
  (end, lost) = each(("13:30", "Mona's rest at 13:00, Mona's rest at 12:00"), ("13:15", ""))
  first =
    plan_of("Mona,shift,12:00,14:00,Arabic,,\nMona,rest,12:00,12:15,,,\nMona,rest,13:00,{end},,,")
  var app = App.new(first)
  app.mark_or_swap()
  app.select_next_break()
  app.mark_or_swap()
  expect app.has_moved() and app.moves_missing_from(first.agents).join(", ") == lost
}
