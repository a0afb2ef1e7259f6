// The whole day: everyone's breaks, and who answers which line in each quarter hour.
import ./agent { Agent, Break, Refusal, has_room, has_room_if_swapped, is_free, is_retimed }
import ./assignment {
  Assignment, answers_every_line, assign_day, has_no_trades, is_allowed, is_covered, least_unmet,
  least_unmet_all_day, leaves_nobody_idle, on_duty, speakers,
}
import ./clock { Quarter, Span }
import ./cover { Coverage }
import ./language { Language, Languages }
import ./needs { Needs }

pub type Plan {
  pub readonly needs: Needs,
  pub readonly agents: List<Agent>,
  assignments: List<Assignment>,
}
  claim is_covered(@needs, @agents, @assignments) and @assignments.size == @needs.by_quarter.size
  claim has_no_trades(@agents.size, @assignments)

pub fn Plan.new(take needs: Needs, take agents: List<Agent>) -> Plan {
  claim result.needs == needs and result.agents == agents

  assignments = assign_day(needs, agents)
  Plan { needs, agents, assignments }
}

pub fn Plan.hours(self) -> Span { @needs.hours }

pub fn Plan.lines_at(self, quarter: Quarter) -> [Language?] {
  require @hours().has(quarter)

  claim is_allowed(@agents, quarter, result)
  claim leaves_nobody_idle(@agents, quarter, result)
  claim answers_every_line(@agents, quarter, @needs.at(quarter), result)

  @assignments[quarter - @hours().start]
}

pub fn Plan.coverage(self, quarter: Quarter) -> Coverage {
  require @hours().has(quarter)

  // No shortage is hidden: a line's is what it needs, less the agents on it.
  claim every line: Language {
    result.shortage(line) == cover.unmet(@needs.at(quarter), @lines_at(quarter), line)
  }

  claim result.need == @needs.at(quarter)
  claim every line: Language {
    result.staffed.at(line) == cover.on_line(@lines_at(quarter), line)
  }

  // No assignment of the agents who are available leaves less in all.
  claim result.total_shortage() == least_unmet(@needs, @agents, quarter)
  claim every other: List<Language?> {
    if is_allowed(@agents, quarter, other) {
      result.total_shortage() <= cover.total_unmet(@needs.at(quarter), other)
    }
  }

  Coverage.of(@needs.at(quarter), @lines_at(quarter))
}

// Returns the day's shortage, in which one agent missing for a quarter hour counts as 1.
pub fn Plan.total_shortage(self) -> Int {
  // It's the sum of each quarter hour's, and is only 0 if every line is covered all day.
  claim result == least_unmet_all_day(@needs, @agents)
  claim (result == 0) == every quarter in @hours().start..@hours().end {
    cover.total_unmet(@needs.at(quarter), @lines_at(quarter)) == 0
  }

  var total = 0
  for quarter in @hours().start..@hours().end {
    // No quarter hour's shortage is below 0, so one can't cancel another's.
    invariant total >= 0
      and (total == 0) == every each in @hours().start..quarter {
        cover.total_unmet(@needs.at(each), @lines_at(each)) == 0
      }

    total += @coverage(quarter).total_shortage()
  }

  total
}

// Returns the shortage that there would be if everyone worked their whole shift.
pub fn Plan.shortage_without_breaks(self) -> Int { @without_breaks().total_shortage() }

fn Plan.without_breaks(self) -> Plan {
  claim result.needs == @needs and result.agents.size == @agents.size
  claim every lane, owner in result.agents {
    owner.shift == @agents[lane].shift
      and owner.speaks == @agents[lane].speaks
      and owner.breaks.is_empty()
  }

  Plan.new(@needs, @agents.map(each => Agent.new(each.name, each.speaks, each.shift)))
}

// Returns how much more is unmet in that quarter hour without the lane than with them, whether or
// not they have a break then.
pub fn Plan.cost_of_absence(self, lane: Size, quarter: Quarter) -> Int {
  require lane < @agents.size, @hours().has(quarter)

  claim result == absence_cost(@needs, @agents, lane, quarter)

  @shortage_if(lane, language.no_languages, quarter)
    - @shortage_if(lane, @agents[lane].speaks, quarter)
}

pub spec fn absence_cost(needs: Needs, agents: [Agent], lane: Int, quarter: Int) -> Int {
  owner = agents.get(lane) else return 0
  need = needs.by_quarter.get(quarter - needs.hours.start) else return 0
  speaks = on_duty(agents, quarter)
  cover.least_unmet(speaks.with_item_at(lane, language.no_languages), need)
    - cover.least_unmet(speaks.with_item_at(lane, owner.speaks), need)
}

fn Plan.shortage_if(self, lane: Size, answers: Languages, quarter: Quarter) -> Int {
  require lane < @agents.size, @hours().has(quarter)

  claim result
    == cover.least_unmet(on_duty(@agents, quarter).with_item_at(lane, answers), @needs.at(quarter))

  var speaks = speakers(@agents, quarter)
  speaks[lane] = answers
  need = @needs.at(quarter)
  Coverage.of(need, cover.assign(speaks, need, @lines_at(quarter))).total_shortage()
}

// `away` has the index of the agent's break.
pub type Activity = off | away(Size) | calls(Language)

pub fn Plan.activity(self, lane: Size, quarter: Quarter) -> Activity {
  require lane < @agents.size, @hours().has(quarter)

  claim every line: Language {
    (result == :calls(line)) == (@lines_at(quarter)[lane] == line)
  }

  // A break is shown for just as long as it lasts, and the rest of the shift is calls.
  spec owner = @agents[lane]
  claim every index, pause in owner.breaks {
    (result == :away(index)) == (pause.time.start <= quarter < pause.time.end)
  }

  claim if owner.speaks != language.no_languages {
    (result is :calls(_)) == is_free(owner, quarter)
      and (result is :off) == (quarter < owner.shift.start or owner.shift.end <= quarter)
  }

  if @lines_at(quarter)[lane] is some(line) { return :calls(line) }
  if @agents[lane].break_at(quarter) is some(index) { :away(index) } else { :off }
}

// Moves a break if the rules allow it, and reassigns everyone to cover what they can.
pub fn Plan.move_break(edit self, lane: Size, index: Size, start: Quarter) {
  require lane < @agents.size, index < @agents[lane].breaks.size

  claim succeeds == has_room((old @agents)[lane], index, start)
  claim if fails { self == old self }
  claim if succeeds { is_moved((old @agents)[lane], @agents[lane], index, start) }
  claim @needs == old @needs and @agents.size == old @agents.size
  claim every other in 0..@agents.size { other == lane or @agents[other] == (old @agents)[other] }

  @agents[lane].move_break(index, start)
  @assignments = assign_day(@needs, @agents)
}

// One of an agent's breaks, wherever it's moved. A lane is the agent's position in the Plan.
pub data BreakId { lane: Size, index: Size }

pub fn Plan.break_of(self, id: BreakId) -> Break { @agents[id.lane].breaks[id.index] }

// A time for a break.
pub data Move { id: BreakId, start: Quarter }

// Makes all of the moves at once, or none if the day that they'd leave breaks a rule.
pub fn Plan.move_breaks(edit self, moves: [Move]) {
  claim if fails { self == old self }
  claim if succeeds { has_made(old self, self, moves) }

  var starts = @agents.map(each => each.breaks.map(pause => pause.time.start))
  for at, move in moves {
    invariant starts.size == @agents.size and every lane, owner in @agents {
      starts[lane].size == owner.breaks.size and every index, pause in owner.breaks {
        starts[lane][index] == start_after(moves[..at], lane, index, pause.time.start)
      }
    }

    starts[move.id.lane][move.id.index] = move.start
  }

  var agents = List<Agent>()
  for lane, owner in @agents { agents.push(owner.with_starts(starts[lane])) }
  self = Plan.new(@needs, agents)
}

// Returns the moves that would put those breaks back where they are now.
pub fn Plan.moves_back(self, moves: [Move]) -> List<Move> {
  claim every after: Plan {
    if has_made(self, after, moves) { has_made(after, self, result) }
  }

  var back = List<Move>()
  for at, move in moves {
    invariant every lane, owner in @agents {
      every index, pause in owner.breaks {
        start_after(back, lane, index, start_after(moves[..at], lane, index, pause.time.start))
          == pause.time.start
      }
    }

    back.push(Move { ..move, start: @break_of(move.id).time.start })
  }

  back
}

// The break that stops a swap, and why.
pub data Misfit { id: BreakId, reason: Refusal }

// Returns the moves that give each break the other's start. It fails unless both would fit.
pub fn Plan.swap_moves(self, first: BreakId, second: BreakId) -> List<Move> {
  require first != second

  claim succeeds == can_swap(self, first, second)
  claim if succeeds {
    every after: Plan {
      if has_made(self, after, result) { is_swapped(self, after, first, second) }
    }
  }

  [@half_of_swap(first, second), @half_of_swap(second, first)]
}

fn Plan.half_of_swap(self, id: BreakId, other: BreakId) -> Move {
  owner = @agents[id.lane]
  start = @break_of(other).time.start
  refusal = if id.lane == other.lane {
    owner.swap_refusal(id.index, other.index)
  } else {
    owner.move_refusal(id.index, start)
  }

  if refusal is some(reason) { fail Misfit { id, reason } }
  Move { id, start }
}

pub spec fn can_swap(day: Plan, first: BreakId, second: BreakId) -> Bool {
  fits_in_place_of(day, first, second) and fits_in_place_of(day, second, first)
}

spec fn fits_in_place_of(day: Plan, id: BreakId, other: BreakId) -> Bool {
  owner = day.agents.get(id.lane) else return false
  if id.lane == other.lane {
    has_room_if_swapped(owner, id.index, other.index)
  } else {
    has_room(owner, id.index, start_of(day, other))
  }
}

// Each of the two starts when the other did, and nothing else has changed.
pub spec fn is_swapped(before: Plan, after: Plan, first: BreakId, second: BreakId) -> Bool {
  after.needs == before.needs
    and after.agents.size == before.agents.size
    and every lane, owner in after.agents {
      is_retimed(before.agents[lane], owner) and every index, pause in owner.breaks {
        pause.time.start
          == if lane == first.lane and index == first.index {
            start_of(before, second)
          } else if lane == second.lane and index == second.index {
            start_of(before, first)
          } else {
            before.agents[lane].breaks[index].time.start
          }
      }
    }
}

spec fn start_of(day: Plan, id: BreakId) -> Int {
  owner = day.agents.get(id.lane) else return 0
  owner.breaks.get(id.index)?.time.start else 0
}

// Each break that has a move starts at its time, and nothing else has changed.
pub spec fn has_made(before: Plan, after: Plan, moves: [Move]) -> Bool {
  after.needs == before.needs
    and after.agents.size == before.agents.size
    and every lane, owner in after.agents {
      is_retimed(before.agents[lane], owner) and every index, pause in owner.breaks {
        pause.time.start
          == start_after(moves, lane, index, before.agents[lane].breaks[index].time.start)
      }
    }
}

// If a break has several moves, the last one counts.
spec fn start_after(moves: [Move], lane: Int, index: Int, present: Int) -> Int {
  last = moves.last() else return present
  if last.id.lane == lane and last.id.index == index { return last.start }
  start_after(moves[..moves.size - 1], lane, index, present)
}

// That break starts then and is as long as it was, and nothing else about the agent has changed.
pub spec fn is_moved(before: Agent, after: Agent, index: Int, start: Int) -> Bool {
  after.name == before.name
    and after.speaks == before.speaks
    and after.shift == before.shift
    and after.breaks.size == before.breaks.size
    and every i, pause in after.breaks {
      if i == index {
        pause.time.start == start
          and pause.time.end == start + before.breaks[i].time.end - before.breaks[i].time.start
          and pause.kind == before.breaks[i].kind
          and pause.window == before.breaks[i].window
      } else {
        pause == before.breaks[i]
      }
    }
}
