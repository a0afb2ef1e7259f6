import ./office

// Swaps Mona's first break with the last one of all, and returns their times or what stopped it.
fn swapped(breaks: [Str]) -> Text {
  var day = office.plan_from(office.pair_roster(breaks), office.pair_needs([]))
  lane = if day.agents[1].breaks.is_empty() { 0 } else { 1 }
  first = BreakId { lane: 0, index: 0 }
  second = BreakId { lane, index: day.agents[lane].breaks.size - 1 }
  made = moves(day, first, second) catch misfit {
    return "{day.break_of(misfit.id).kind.name} {misfit.reason.text()}"
  }

  day.move_breaks(made)
  "{day.break_of(first).time.text()} {day.break_of(second).time.text()}"
}

const meal = "Mona,meal,12:00,12:30,,,"

test "swapped breaks take each other's starts, and keep their lengths" {
  expect swapped([meal, "{each("Mona", "Omar")},rest,15:30,15:45,,,"]) == "15:30-16:00 12:00-12:15"
  expect swapped([meal, "Mona,rest,12:30,12:45,,,"]) == "12:30-13:00 12:00-12:15"
  expect swapped([meal, "Omar,rest,12:15,12:30,,,"]) == "12:15-12:45 12:00-12:15"
  expect swapped([meal, "Omar,rest,12:00,12:15,,,"]) == "12:00-12:30 12:00-12:15"
}

test "a swap is refused if either break would leave its shift or its window" {
  expect swapped([meal, "{each("Mona", "Omar")},rest,15:45,16:00,,,"]) == "meal outside the shift"
  expect swapped([meal, "{each("Mona", "Omar")},prayer,13:00,13:15,,12:15,13:30"])
    == "prayer outside its protected window, 12:15-13:30"
}

test "a swap is refused if a break would be over a third, or over the other at its new time" {
  expect swapped([
    meal,
    "Mona,coaching,14:15,14:30,,,",
    "{each("Mona", "Omar")},rest,14:00,14:15,,,",
  ]) == "meal over the coaching at 14:15-14:30"
  expect swapped([meal, "Mona,rest,11:45,12:00,,,"]) == "meal over the rest at 12:00-12:15"
}
