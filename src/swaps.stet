// Swapping two breaks, so that each starts when the other did.
import ./agent { Refusal, has_room, has_room_if_swapped, is_retimed }
import ./plan { BreakId, Move, Plan, has_made }

// The break that stops a swap, and why.
pub data Misfit { id: BreakId, reason: Refusal }

// Returns the moves that give each break the other's start. It fails unless both would fit.
pub fn moves(day: Plan, first: BreakId, second: BreakId) -> List<Move> {
  require first != second

  claim succeeds == can_swap(day, first, second)
  claim if succeeds {
    every after: Plan {
      if has_made(day, after, result) { is_swapped(day, after, first, second) }
    }
  }

  [half_of_swap(day, first, second), half_of_swap(day, second, first)]
}

fn half_of_swap(day: Plan, id: BreakId, other: BreakId) -> Move {
  owner = day.agents[id.lane]
  start = day.break_of(other).time.start
  refusal = if id.lane == other.lane {
    owner.swap_refusal(id.index, other.index)
  } else {
    owner.move_refusal(id.index, start)
  }

  if refusal is some(reason) { fail Misfit { id, reason } }
  Move { id, start }
}

pub spec fn can_swap(day: Plan, first: BreakId, second: BreakId) -> Bool {
  fits_in_place_of(day, first, second) and fits_in_place_of(day, second, first)
}

spec fn fits_in_place_of(day: Plan, id: BreakId, other: BreakId) -> Bool {
  owner = day.agents.get(id.lane) else return false
  if id.lane == other.lane {
    has_room_if_swapped(owner, id.index, other.index)
  } else {
    has_room(owner, id.index, start_of(day, other))
  }
}

// Each of the two starts when the other did, and nothing else has changed.
pub spec fn is_swapped(before: Plan, after: Plan, first: BreakId, second: BreakId) -> Bool {
  after.needs == before.needs
    and after.agents.size == before.agents.size
    and every lane, owner in after.agents {
      is_retimed(before.agents[lane], owner) and every index, pause in owner.breaks {
        pause.time.start
          == if lane == first.lane and index == first.index {
            start_of(before, second)
          } else if lane == second.lane and index == second.index {
            start_of(before, first)
          } else {
            before.agents[lane].breaks[index].time.start
          }
      }
    }
}

spec fn start_of(day: Plan, id: BreakId) -> Int {
  owner = day.agents.get(id.lane) else return 0
  owner.breaks.get(id.index)?.time.start else 0
}
