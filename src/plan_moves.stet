// Moving breaks, one at a time or several at once.
part of plan

// One of an agent's breaks, wherever it's moved. A lane is the agent's position in the Plan.
pub data BreakId { lane: Size, index: Size }

pub fn Plan.break_of(self, id: BreakId) -> Break { @agents[id.lane].breaks[id.index] }

// A time for a break.
pub data Move { id: BreakId, start: Quarter }

// Moves a break if the rules allow it, and reassigns everyone to cover what they can.
pub fn Plan.move_break(edit self, lane: Size, index: Size, start: Quarter) {
  require lane < @agents.size, index < @agents[lane].breaks.size

  claim succeeds == has_room((old @agents)[lane], index, start)
  claim if fails { self == old self }
  claim if succeeds { is_moved((old @agents)[lane], @agents[lane], index, start) }
  claim @needs == old @needs and @agents.size == old @agents.size
  claim every other in 0..@agents.size { other == lane or @agents[other] == (old @agents)[other] }

  @agents[lane].move_break(index, start)
  @assignments = assign_day(@needs, @agents)
}

// Makes all of the moves at once, or none if the day that they'd leave breaks a rule.
pub fn Plan.move_breaks(edit self, moves: [Move]) {
  claim if fails { self == old self }
  claim if succeeds { has_made(old self, self, moves) }

  var starts = @agents.map(each => each.breaks.map(pause => pause.time.start))
  for at, move in moves {
    invariant starts.size == @agents.size and every lane, owner in @agents {
      starts[lane].size == owner.breaks.size and every index, pause in owner.breaks {
        starts[lane][index] == start_after(moves[..at], lane, index, pause.time.start)
      }
    }

    starts[move.id.lane][move.id.index] = move.start
  }

  var agents = List<Agent>()
  for lane, owner in @agents { agents.push(owner.with_starts(starts[lane])) }
  self = Plan.new(@needs, agents)
}

// Returns the moves that would put those breaks back where they are now.
pub fn Plan.moves_back(self, moves: [Move]) -> List<Move> {
  claim every after: Plan {
    if has_made(self, after, moves) { has_made(after, self, result) }
  }

  var back = List<Move>()
  for at, move in moves {
    invariant every lane, owner in @agents {
      every index, pause in owner.breaks {
        start_after(back, lane, index, start_after(moves[..at], lane, index, pause.time.start))
          == pause.time.start
      }
    }

    back.push(Move { ..move, start: @break_of(move.id).time.start })
  }

  back
}

// That break starts then and is as long as it was, and nothing else about the agent has changed.
pub spec fn is_moved(before: Agent, after: Agent, index: Int, start: Int) -> Bool {
  after.name == before.name
    and after.speaks == before.speaks
    and after.shift == before.shift
    and after.breaks.size == before.breaks.size
    and every i, pause in after.breaks {
      if i == index {
        pause.time.start == start
          and pause.time.end == start + before.breaks[i].time.end - before.breaks[i].time.start
          and pause.kind == before.breaks[i].kind
          and pause.window == before.breaks[i].window
      } else {
        pause == before.breaks[i]
      }
    }
}

// Each break that has a move starts at its time, and nothing else has changed.
pub spec fn has_made(before: Plan, after: Plan, moves: [Move]) -> Bool {
  after.needs == before.needs
    and after.agents.size == before.agents.size
    and every lane, owner in after.agents {
      is_retimed(before.agents[lane], owner) and every index, pause in owner.breaks {
        pause.time.start
          == start_after(moves, lane, index, before.agents[lane].breaks[index].time.start)
      }
    }
}

// If a break has several moves, the last one counts.
spec fn start_after(moves: [Move], lane: Int, index: Int, present: Int) -> Int {
  last = moves.last() else return present
  if last.id.lane == lane and last.id.index == index { return last.start }
  start_after(moves[..moves.size - 1], lane, index, present)
}
