// Who answers which line in each quarter hour of the day, and the rules that this keeps.
import ./agent { Agent, is_free }
import ./clock { Quarter }
import ./cover
import ./language { Language, Languages, Need }
import ./needs { Needs }

// Each agent's line in one quarter hour.
pub type Assignment = List<Language?>

// Each agent carries on with the line that they last answered, even after a break, until they're
// wanted on another.
pub fn assign_day(needs: Needs, agents: [Agent]) -> List<Assignment> {
  claim is_covered(needs, agents, result) and result.size == needs.by_quarter.size
  claim has_no_trades(agents.size, result)

  var assignments = List<Assignment>(), last_lines = List<Language?>.filled(agents.size, none)
  for at, need in needs.by_quarter {
    invariant has_no_trades(agents.size, assignments)
    invariant last_lines == last_answered(agents.size, assignments)
    invariant every lane, last in last_lines {
      if last is some(line) { agents[lane].speaks.at(line) }
    }

    lines = assign_quarter(agents, needs.hours.start + at, need, last_lines)
    for index, line in lines { last_lines[index] = line else last_lines[index] }
    assignments.push(lines)
  }

  assignments
}

fn assign_quarter(
  agents: [Agent],
  quarter: Quarter,
  need: Need,
  previous: [Language?],
) -> Assignment {
  claim is_best(agents, quarter, need, result)
  claim cover.total_unmet(need, result) == cover.least_unmet(on_duty(agents, quarter), need)
  claim leaves_nobody_idle(agents, quarter, result)
  claim answers_every_line(agents, quarter, need, result)
  claim if cover.could_stay(on_duty(agents, quarter), previous) {
    not cover.has_trade(previous, result)
  }

  cover.assign(speakers(agents, quarter), need, previous)
}

// Returns the lines that each agent can answer in that quarter hour.
pub fn speakers(agents: [Agent], quarter: Quarter) -> List<Languages> {
  claim result == on_duty(agents, quarter)

  agents.map(each => if each.is_available(quarter) { each.speaks } else { language.no_languages })
}

// The quarter hours from the start of the day each have an assignment that keeps every rule.
pub spec fn is_covered(needs: Needs, agents: [Agent], assignments: [Assignment]) -> Bool {
  assignments.size <= needs.by_quarter.size and every at in 0..assignments.size {
    is_best(agents, needs.hours.start + at, needs.by_quarter[at], assignments[at])
      and cover.total_unmet(needs.by_quarter[at], assignments[at])
        == least_unmet(needs, agents, needs.hours.start + at)
      and leaves_nobody_idle(agents, needs.hours.start + at, assignments[at])
      and answers_every_line(agents, needs.hours.start + at, needs.by_quarter[at], assignments[at])
  }
}

// Whoever is on a line is free then, and speaks its language.
pub spec fn is_allowed(agents: [Agent], quarter: Int, lines: [Language?]) -> Bool {
  lines.size == agents.size and every i in 0..agents.size {
    if lines[i] is some(line) { is_free(agents[i], quarter) and agents[i].speaks.at(line) }
  }
}

spec fn is_best(agents: [Agent], quarter: Int, need: Need, lines: [Language?]) -> Bool {
  is_allowed(agents, quarter, lines) and every other: List<Language?> {
    if is_allowed(agents, quarter, other) {
      cover.total_unmet(need, lines) <= cover.total_unmet(need, other)
    }
  }
}

// The lines that each agent can answer then, which are none for someone who's away.
pub spec fn on_duty(agents: [Agent], quarter: Int) -> [Languages] {
  agents.map(each => if is_free(each, quarter) { each.speaks } else { language.no_languages })
}

// The shortage that no assignment could fill then.
pub spec fn least_unmet(needs: Needs, agents: [Agent], quarter: Int) -> Int {
  need = needs.by_quarter.get(quarter - needs.hours.start) else return 0
  cover.least_unmet(on_duty(agents, quarter), need)
}

pub spec fn least_unmet_all_day(needs: Needs, agents: [Agent]) -> Int {
  range_list(needs.hours.start, needs.hours.end).sum(quarter => least_unmet(needs, agents, quarter))
}

// Everyone who's free then, and has a language, is on a line.
pub spec fn leaves_nobody_idle(agents: [Agent], quarter: Int, lines: [Language?]) -> Bool {
  lines.size == agents.size and every i in 0..agents.size {
    if is_free(agents[i], quarter) and agents[i].speaks != language.no_languages {
      lines[i] is not none
    }
  }
}

// If a line is needed and has nobody, each free agent who speaks it is alone on another that is.
pub spec fn answers_every_line(
  agents: [Agent],
  quarter: Int,
  need: Need,
  lines: [Language?],
) -> Bool {
  lines.size == agents.size and every i in 0..agents.size {
    every dead: Language {
      if need.at(dead) > 0
          and cover.on_line(lines, dead) == 0
          and is_free(agents[i], quarter)
          and agents[i].speaks.at(dead) {
        lines[i] is some(line) and cover.on_line(lines, line) == 1 and need.at(line) > 0
      }
    }
  }
}

// Agents never trade the lines that they last answered, whether or not a break came between.
pub spec fn has_no_trades(agent_count: Int, assignments: [Assignment]) -> Bool {
  latest = assignments.last() else return true
  earlier = assignments[..assignments.size - 1]
  has_no_trades(agent_count, earlier)
    and not cover.has_trade(last_answered(agent_count, earlier), latest)
}

spec fn last_answered(agent_count: Int, assignments: [Assignment]) -> [Language?] {
  range_list(0, agent_count).map(lane => last_line(lane, assignments))
}

spec fn last_line(lane: Int, assignments: [Assignment]) -> Language? {
  latest = assignments.last() else return none
  if latest.get(lane) is some(some(line)) { return line }
  last_line(lane, assignments[..assignments.size - 1])
}
