// Why adding up an agent's cost in each quarter hour gives what a move would do to the whole day.
part of offers

proof fn costs_add_up(day: Plan, lane: Int, index: Int, costs: [Int], start: Int) {
  require 0 <= lane < day.agents.size, 0 <= index < day.agents[lane].breaks.size

  spec shift = day.agents[lane].shift
  spec now = day.agents[lane].breaks[index].time

  require day.needs.hours.contains(shift), has_room(day.agents[lane], index, start)
  require costs.size == shift.length()
  require every at, cost in costs {
    cost == absence_cost(day.needs, day.agents, lane, shift.start + at)
  }

  spec change = costs[start - shift.start..start - shift.start + now.length()].sum()
    - costs[now.start - shift.start..now.end - shift.start].sum()
  claim changes_by(day, lane, index, start, change)

  (needs, agents) = (day.needs, day.agents)
  (from, to) = (needs.hours.start, needs.hours.end)
  prove every moved: Agent {
    if is_moved(agents[lane], moved, index, start) {
      least_unmet_all_day(needs, agents.with_item_at(lane, moved))
        == least_unmet_all_day(needs, agents) + change
    }
  } by {
    after = agents.with_item_at(lane, moved)
    later = moved.breaks[index].time
    prove every quarter in from..to {
      least_unmet(needs, after, quarter) + cost_within(costs, shift.start, now, quarter)
        == least_unmet(needs, agents, quarter) + cost_within(costs, shift.start, later, quarter)
    } by {
      one_quarter(needs, agents, lane, index, moved, start, quarter)
    }

    whole_day(needs, agents, after, costs, shift.start, now, later)
  }
}

proof fn whole_day(
  needs: Needs,
  before: [Agent],
  after: [Agent],
  costs: [Int],
  first: Int,
  now: Span,
  later: Span,
) {
  require needs.hours.start <= first, first + costs.size <= needs.hours.end
  require first <= now.start, now.end <= first + costs.size
  require first <= later.start, later.end <= first + costs.size
  require every quarter in needs.hours.start..needs.hours.end {
    least_unmet(needs, after, quarter) + cost_within(costs, first, now, quarter)
      == least_unmet(needs, before, quarter) + cost_within(costs, first, later, quarter)
  }

  claim least_unmet_all_day(needs, after) + costs[now.start - first..now.end - first].sum()
    == least_unmet_all_day(needs, before) + costs[later.start - first..later.end - first].sum()

  sum_within(costs, first, now, needs.hours.start, needs.hours.end)
  sum_within(costs, first, later, needs.hours.start, needs.hours.end)
}

// `costs` begins with the cost of the quarter hour `first`.
spec fn cost_within(costs: [Int], first: Int, time: Span, quarter: Int) -> Int {
  if time.start <= quarter < time.end { costs.get(quarter - first) else 0 } else { 0 }
}

proof fn sum_within(costs: [Int], first: Int, time: Span, from: Int, to: Int) {
  require from <= first <= time.start, time.end <= first + costs.size, from <= to
  decreases to - from

  claim range_list(from, to).sum(quarter => cost_within(costs, first, time, quarter))
    == costs[time.start - first..min(max(to, time.start), time.end) - first].sum()

  if to > from { sum_within(costs, first, time, from, to - 1) }
}

proof fn one_quarter(
  needs: Needs,
  agents: [Agent],
  lane: Int,
  index: Int,
  moved: Agent,
  start: Int,
  quarter: Int,
) {
  require 0 <= lane < agents.size, 0 <= index < agents[lane].breaks.size
  require is_moved(agents[lane], moved, index, start)

  spec cost = absence_cost(needs, agents, lane, quarter)
  spec (was, now) = (agents[lane].breaks[index].time, moved.breaks[index].time)
  claim least_unmet(needs, agents.with_item_at(lane, moved), quarter)
    == least_unmet(needs, agents, quarter)
      + (if now.start <= quarter < now.end { cost } else { 0 })
      - (if was.start <= quarter < was.end { cost } else { 0 })

  before = on_duty(agents, quarter)
  prove before == before.with_item_at(
    lane,
    if is_free(agents[lane], quarter) { moved.speaks } else { language.no_languages },
  )
  prove on_duty(agents.with_item_at(lane, moved), quarter) == before.with_item_at(
    lane,
    if is_free(moved, quarter) { moved.speaks } else { language.no_languages },
  )
}
