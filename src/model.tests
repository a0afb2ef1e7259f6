// A slow model of the rules for proposals and swaps, and days to try them on. It's written from the
// rules in NOTES.md, and has to stay apart from the code that it checks.
import random
import ./agent { Agent, Break, Kind }
import ./clock { Span }
import ./language { Language, Languages, Need }
import ./needs { Needs }
import ./plan { BreakId, Plan }
import ./proposal_rules { Scope }

// When each lane's breaks start.
pub type Starts = List<List<Int>>

pub fn starts_of(day: Plan) -> Starts {
  day.agents.map(owner => owner.breaks.map(pause => Int(pause.time.start)))
}

fn speakers(day: Plan, starts: Starts, quarter: Int, lines: [Language]) -> Int {
  var count = 0
  for lane, owner in day.agents {
    var helps = owner.shift.has(quarter) and lines.any(line => owner.speaks.at(line))
    for index, start in starts[lane] {
      if start <= quarter < start + owner.breaks[index].time.length() { helps = false }
    }

    if helps { count += 1 }
  }

  count
}

const groups: List<List<Language>> = [
  [:arabic],
  [:english],
  [:french],
  [:arabic, :english],
  [:arabic, :french],
  [:english, :french],
  [:arabic, :english, :french],
]

// By Hall's theorem, a quarter hour is short by the most that any group of lines lacks.
pub fn shortage(day: Plan, starts: Starts) -> Int {
  var total = 0
  for at, need in day.needs.by_quarter {
    var most = 0
    for lines in groups {
      needed = lines.sum(line => Int(need.at(line)))
      most = max(most, needed - speakers(day, starts, day.hours().start + at, lines))
    }

    total += most
  }

  total
}

// The rules for a proposal that are about one agent's breaks.
pub fn is_fair_to(day: Plan, scope: Scope, lane: Size, starts: [Int]) -> Bool {
  owner = day.agents[lane]
  for index, pause in owner.breaks {
    (was, start, end) = (pause.time.start, starts[index], starts[index] + pause.time.length())
    if start == was { continue }
    if scope.pins.has(BreakId { lane, index }) or was < scope.earliest or start < scope.earliest {
      return false
    }

    if start < owner.shift.start or end > owner.shift.end { return false }

    is_meal = pause.kind == :meal or pause.kind == :rest
    if pause.window is some(window) {
      if start < window.start or end > window.end { return false }
    } else {
      if 15 * (start - was).abs() > 90 { return false }
      if is_meal and (start < owner.shift.start + 4 or end > owner.shift.end - 4) { return false }
    }

    for position, other in owner.breaks {
      clear = if is_meal and (other.kind == :meal or other.kind == :rest) { 4 } else { 0 }
      is_apart =
        end + clear <= starts[position] or starts[position] + other.time.length() + clear <= start
      if position != index and not is_apart { return false }
    }
  }

  true
}

// The rules for her own moves: each break is inside its shift and its window, and over no other.
pub fn fits(day: Plan, starts: Starts) -> Bool {
  for lane, owner in day.agents {
    var away = Set<Int>()
    for index, pause in owner.breaks {
      for quarter in starts[lane][index]..starts[lane][index] + pause.time.length() {
        is_inside = owner.shift.has(quarter) and (pause.window else owner.shift).has(quarter)
        if not is_inside or away.has(quarter) { return false }
        away.add(quarter)
      }
    }
  }

  true
}

pub fn keeps_speakers(day: Plan, starts: Starts) -> Bool {
  before = starts_of(day)
  for at, need in day.needs.by_quarter {
    quarter = day.hours().start + at
    for line in Language.all {
      is_unspoken = need.at(line) > 0 and speakers(day, starts, quarter, [line]) == 0
      if is_unspoken and speakers(day, before, quarter, [line]) > 0 { return false }
    }
  }

  true
}

pub fn is_allowed(day: Plan, scope: Scope, starts: Starts) -> Bool {
  for lane in 0..starts.size {
    if not is_fair_to(day, scope, lane, starts[lane]) { return false }
  }

  keeps_speakers(day, starts)
}

// A day of three to six hours from any time, with up to five agents. Each need is close to what
// they can cover, so that breaks compete for the quiet times.
pub fn tight_day(seed: u64) -> (Plan, Scope) {
  var rng = random.new(seed)
  opens = rng.below(96)
  hours = Span { start: opens, end: opens + 12 + rng.below(13) }
  line_count = 1 + rng.below(3)
  var agents = List<Agent>(), scope = Scope {}
  for lane in 0..1 + rng.below(5) {
    agents.push(draw_agent(edit rng, "Agent {lane}", hours, line_count))
    if rng.below(4) == 0 { scope.pins.add(BreakId { lane, index: rng.below(3) }) }
  }

  if rng.below(4) == 0 { scope.earliest = hours.start + rng.below(hours.length()) }

  var by_quarter = List<Need>()
  for quarter in hours.start..hours.end {
    var wanted = [u32(0); 3]
    for owner in agents {
      spoken = Language.all.filter(line => owner.speaks.at(line))
      if owner.shift.has(quarter) and rng.below(agents.size + 1) > 0 {
        wanted[Int(spoken[rng.below(spoken.size)])] += 1
      }
    }

    if rng.below(12) == 0 { wanted[rng.below(3)] += 1 }
    by_quarter.push(Need { arabic: wanted[0], english: wanted[1], french: wanted[2] })
  }

  (Plan.new(Needs { hours, by_quarter }, agents), scope)
}

// The breaks that don't fit are left out.
fn draw_agent(edit rng: random.Rng, name: Str, hours: Span, line_count: Int) -> Agent {
  bits = 1 + rng.below((1 << line_count) - 1)
  speaks = Languages { arabic: bits % 2 == 1, english: bits / 2 % 2 == 1, french: bits >= 4 }
  shift = Span { start: hours.start + rng.below(3), end: hours.end - rng.below(3) }
  var made = Agent.new(name, speaks, shift)
  for _ in 0..1 + rng.below(4) {
    start = shift.start + rng.below(shift.length())
    time = Span { start, end: start + 1 + rng.below(3) }
    window = Span { start: max(start - rng.below(9), hours.start), end: time.end + rng.below(9) }
    made.add_break(Break {
      kind: Kind.all[rng.below(4)],
      time,
      window: if rng.below(3) == 0 { window } else { none },
    }) catch _ {}
  }

  made
}
