import ./agent { Agent }
import ./clock
import ./language { Need }
import ./model { Starts }
import ./needs { Needs }
import ./office { pair_needs, pair_roster }
import ./plan { BreakId }

fn summary(day: Plan, scope: Scope = Scope {}) -> Text {
  found = find(day, scope) else return "nothing"
  moves = found.moves.map(move => {
    "{day.break_of(move.id).kind.name} {clock.label(move.start)}"
  })

  "{moves.join(", ")}: {clock.minutes(found.plan.total_shortage())}"
}

fn proposed(breaks: [Str], quiet: [Str]) -> Text {
  summary(office.plan_from(pair_roster(breaks), pair_needs(quiet)))
}

const meal = "Mona,meal,12:00,12:30,,,"

test "a break moves at most 90 minutes, unless it has a window" {
  expect proposed([meal], ["13:30-14:00"]) == "meal 13:30: 0"
  expect proposed([meal], ["13:45-14:15"]) == "meal 13:30: 15"
  expect proposed([meal], ["10:15-10:45"]) == "meal 10:30: 15"
  expect proposed([meal], ["14:00-14:30"]) == "nothing"
  expect proposed(["Mona,meal,12:00,12:30,,11:00,15:00"], ["14:00-14:30"]) == "meal 14:00: 0"
}

test "a meal or a rest with no window stays out of the shift's first and last hours" {
  expect proposed(["Mona,rest,09:30,09:45,,,"], ["09:00-09:15"]) == "rest 09:00: 0"
  expect proposed(["Mona,rest,09:30,09:45,,,"], ["08:45-09:00"]) == "nothing"
  expect proposed(["Mona,coaching,09:30,09:45,,,"], ["08:45-09:00"]) == "coaching 08:45: 0"
  expect proposed(["Mona,rest,09:30,09:45,,08:00,10:00"], ["08:45-09:00"]) == "rest 08:45: 0"
  expect proposed(["Mona,rest,14:30,14:45,,,"], ["14:45-15:00"]) == "rest 14:45: 0"
  expect proposed(["Mona,rest,14:30,14:45,,,"], ["15:00-15:15"]) == "nothing"
}

test "a meal or a rest that moves ends up an hour clear of the others" {
  (rest, prayer) = ("Mona,rest,14:00,14:15,,,", "Mona,prayer,14:00,14:15,,,")
  expect proposed([meal, rest], ["12:00-12:30", "13:30-13:45"]) == "rest 13:30: 0"
  expect proposed([meal, rest], ["12:00-12:30", "13:15-13:30"]) == "nothing"
  expect proposed([meal, prayer], ["12:00-12:30", "13:15-13:30"]) == "prayer 13:15: 0"
}

test "breaks that already break the rules may stay where they are" {
  early: [Str] = [
    "Mona,meal,08:00,08:30,,,", "Mona,rest,08:30,08:45,,,", "Mona,rest,14:00,14:15,,,",
  ]
  expect proposed(early, ["14:15-14:30"]) == "rest 14:15: 45"
}

test "a lone break is proposed at the nearest of equal times, and then the earlier" {
  expect proposed([meal], ["10:30-11:00", "12:30-14:00"]) == "meal 12:30: 0"
  expect proposed([meal], ["11:00-11:30", "13:00-13:30"]) == "meal 11:00: 0"
}

test "an agent's breaks may trade places" {
  breaks: [Str] = ["Mona,meal,12:15,12:45,,11:45,12:45", "Mona,prayer,12:00,12:15,,12:00,12:30"]
  expect proposed(breaks, ["11:45-12:30"]) == "prayer 12:15, meal 11:45: 0"
}

test "one agent makes way for another" {
  breaks: [Str] = ["Mona,prayer,12:00,12:15,,12:00,12:30", "Omar,prayer,12:15,12:30,,12:15,12:45"]
  expect proposed(breaks, ["12:15-12:45"]) == "prayer 12:15, prayer 12:30: 0"
}

test "two agents trade times, though either alone would leave a language with no speaker" {
  roster = pair_roster(["Mona,meal,12:00,12:30,,12:00,13:00", "Omar,meal,12:30,13:00,,12:00,13:00"])
    .replace("Mona,shift,08:00,16:00,Arabic", "Mona,shift,08:00,16:00,Arabic French")
  needs = pair_needs(["08:00-16:00"]).replace("12:00,1,0,0", "12:00,0,0,1")
  expect summary(office.plan_from(roster, needs)) == "meal 12:30, meal 12:00: 0"
}

// Every time in its shift for every break.
fn every_move(day: Plan) -> List<Move> {
  var moves = List<Move>()
  for lane, owner in day.agents {
    for index, pause in owner.breaks {
      for start in owner.shift.start..=owner.shift.end - pause.time.length() {
        moves.push(Move { id: BreakId { lane, index }, start })
      }
    }
  }

  moves
}

fn after(take starts: Starts, move: Move) -> Starts {
  starts[move.id.lane][move.id.index] = move.start
  starts
}

fn expect_good_proposal(day: Plan, scope: Scope) {
  found = find(day, scope)
  outcome = found?.plan else day
  starts = model.starts_of(outcome)
  left = model.shortage(day, starts)
  expect model.is_allowed(day, scope, starts) and left == outcome.total_shortage()
  expect (found is none) == (left == day.total_shortage()) and left <= day.total_shortage()

  var moved = List<(Size, Int, Move)>()
  for lane, owner in day.agents {
    for index, pause in owner.breaks {
      if starts[lane][index] == pause.time.start { continue }
      id = BreakId { lane, index }
      moved.push((lane, pause.time.start, Move { id, start: starts[lane][index] }))
      back = after(starts, Move { id, start: pause.time.start })
      expect not model.is_allowed(day, scope, back) or model.shortage(day, back) > left
    }
  }

  expect (found?.moves else []) == moved.sorted_by(each => (each.0, each.1)).map(each => each.2)

  expect better_retiming(day, scope, starts) is none
}

// Tries every one or two moves. A move that's tried with itself is a single one.
fn better_retiming(day: Plan, scope: Scope, starts: Starts) -> (Move, Move)? {
  left = model.shortage(day, starts)
  moves = every_move(day)
  for at, first in moves {
    halfway = after(starts, first)
    is_fair = model.is_fair_to(day, scope, first.id.lane, halfway[first.id.lane])
    for second in moves[at..] {
      if not is_fair and second.id.lane != first.id.lane { break }
      tried = after(halfway, second)
      if model.is_fair_to(day, scope, second.id.lane, tried[second.id.lane])
          and model.shortage(day, tried) < left
          and model.keeps_speakers(day, tried) {
        return (first, second)
      }
    }
  }

  none
}

test "a proposal keeps the rules, needs each of its moves, and can't be bettered" (seed: u64) {
  (day, scope) = model.tight_day(seed)
  expect_good_proposal(day, scope)
}

// The search treats like breaks as one, though each has its own pin and its own neighbors.
test "a proposal can't be bettered when several agents have a break at once" (seed: u64) {
  set_time_limit(120s)
  (day, scope) = model.tight_day(seed)
  twins = day.agents.map(owner => {
    var twin = Agent.new("Twin of {owner.name}", owner.speaks, owner.shift)
    for pause in owner.breaks.first_items(2) { twin.add_break(pause) }
    twin
  })

  by_quarter = day.needs.by_quarter.map(need => {
    Need { arabic: 2 * need.arabic, english: 2 * need.english, french: 2 * need.french }
  })

  expect_good_proposal(
    Plan.new(Needs { hours: day.hours(), by_quarter }, day.agents + twins),
    scope,
  )
}
