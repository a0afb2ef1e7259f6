// What a proposal may do to a day. These rules don't limit the offers, or moves by hand.
import ./agent { Agent, Break, is_free, is_retimed }
import ./clock { Quarter, Span }
import ./language { Language }
import ./plan { BreakId, Plan }

// What the team leader wants left alone. No break is moved from or to a time before `earliest`.
pub data Scope { pins: Set<BreakId> = Set(), earliest: Quarter = 0 }

// These are in quarter hours.
const furthest_move = 6
const shift_margin = 4
pub const meal_spacing = 4

pub fn is_meal_or_rest(pause: Break) -> Bool { pause.kind is :meal | :rest }

// Whether a break may be moved to that time, leaving aside the other breaks and the needs.
pub fn Scope.lets_move(self, owner: Agent, id: BreakId, time: Span) -> Bool {
  require id.index < owner.breaks.size

  pause = owner.breaks[id.index]
  if @pins.has(id) or min(pause.time.start, time.start) < @earliest { return false }
  if pause.window is some(window) { return window.contains(time) and owner.shift.contains(time) }

  margin = if is_meal_or_rest(pause) { shift_margin } else { 0 }
  (time.start - pause.time.start).abs() <= furthest_move
    and owner.shift.start + margin <= time.start
    and time.end <= owner.shift.end - margin
}

// Whether one day may be proposed in place of another, if it's that day with other break times.
pub fn Scope.allows(self, before: Plan, after: Plan) -> Bool {
  require after.agents.size == before.agents.size

  claim if result and is_same_team(before, after) { keeps_rules(self, before, after) }

  for lane, owner in before.agents {
    if not @allows_lane(lane, owner, after.agents[lane]) { return false }
  }

  for quarter in before.hours().start..before.hours().end {
    is_lost = Language.all.any(line => {
      before.needs.at(quarter).at(line) > 0
        and has_speaker(before.agents, quarter, line)
        and not has_speaker(after.agents, quarter, line)
    })

    if is_lost { return false }
  }

  true
}

fn Scope.allows_lane(self, lane: Size, before: Agent, after: Agent) -> Bool {
  claim if result and is_retimed(before, after) { keeps_lane_rules(self, lane, before, after) }

  for index, pause in after.breaks {
    if pause.time == before.breaks[index].time { continue }
    if not @lets_move(before, BreakId { lane, index }, pause.time) { return false }
    for position, other in after.breaks {
      gap = max(other.time.start - pause.time.end, pause.time.start - other.time.end)
      if position != index
          and is_meal_or_rest(pause)
          and is_meal_or_rest(other)
          and gap < meal_spacing {
        return false
      }
    }
  }

  true
}

fn has_speaker(agents: [Agent], quarter: Quarter, line: Language) -> Bool {
  claim result == is_spoken(agents, quarter, line)

  agents.any(each => each.speaks.at(line) and each.is_available(quarter))
}

// Only the breaks' times differ. Every Agent keeps the rules on shifts, windows and overlaps.
pub spec fn is_same_team(before: Plan, after: Plan) -> Bool {
  after.needs == before.needs
    and after.agents.size == before.agents.size
    and every lane, owner in after.agents { is_retimed(before.agents[lane], owner) }
}

pub spec fn keeps_rules(scope: Scope, before: Plan, after: Plan) -> Bool {
  is_same_team(before, after)
    and every lane: Size {
      if lane < after.agents.size {
        keeps_lane_rules(scope, lane, before.agents[lane], after.agents[lane])
      }
    }
    and every quarter in before.needs.hours.start..before.needs.hours.end {
      every line: Language {
        if before.needs.at(quarter).at(line) > 0 and is_spoken(before.agents, quarter, line) {
          is_spoken(after.agents, quarter, line)
        }
      }
    }
}

spec fn is_spoken(agents: [Agent], quarter: Int, line: Language) -> Bool {
  any each in agents { each.speaks.at(line) and is_free(each, quarter) }
}

spec fn keeps_lane_rules(scope: Scope, lane: Size, before: Agent, after: Agent) -> Bool {
  after.breaks.size == before.breaks.size and every index: Size {
    if index < after.breaks.size and after.breaks[index].time != before.breaks[index].time {
      not scope.pins.has(BreakId { lane, index })
        and before.breaks[index].time.start >= scope.earliest
        and after.breaks[index].time.start >= scope.earliest
        and is_fair_move(before.breaks[index].time, after, index)
    }
  }
}

// The rules for a break that's been moved, in minutes.
spec fn is_fair_move(was: Span, owner: Agent, index: Int) -> Bool {
  pause = owner.breaks.get(index) else return false
  (start, end) = (15 * pause.time.start, 15 * pause.time.end)
  if pause.window is none and (start - 15 * was.start).abs() > 90 { return false }
  if pause.kind != :meal and pause.kind != :rest { return true }
  if pause.window is none
      and (start < 15 * owner.shift.start + 60 or 15 * owner.shift.end - 60 < end) {
    return false
  }

  every i, other in owner.breaks {
    if i != index and (other.kind == :meal or other.kind == :rest) {
      end + 60 <= 15 * other.time.start or 15 * other.time.end + 60 <= start
    }
  }
}
