// The whole day: everyone's breaks, and who answers which line in each quarter hour.
import ./agent { Agent, Break, has_room, is_free, is_retimed }
import ./assignment {
  Assignment, answers_every_line, assign_day, has_no_trades, is_allowed, is_covered, least_unmet,
  least_unmet_all_day, leaves_nobody_idle,
}
import ./clock { Quarter, Span }
import ./cover { Coverage }
import ./language { Language }
import ./needs { Needs }

part plan_moves

pub type Plan {
  pub readonly needs: Needs,
  pub readonly agents: List<Agent>,
  assignments: List<Assignment>,
}
  claim is_covered(@needs, @agents, @assignments) and @assignments.size == @needs.by_quarter.size
  claim has_no_trades(@agents.size, @assignments)

pub fn Plan.new(take needs: Needs, take agents: List<Agent>) -> Plan {
  claim result.needs == needs and result.agents == agents

  assignments = assign_day(needs, agents)
  Plan { needs, agents, assignments }
}

pub fn Plan.hours(self) -> Span { @needs.hours }

pub fn Plan.lines_at(self, quarter: Quarter) -> [Language?] {
  require @hours().has(quarter)

  claim is_allowed(@agents, quarter, result)
  claim leaves_nobody_idle(@agents, quarter, result)
  claim answers_every_line(@agents, quarter, @needs.at(quarter), result)

  @assignments[quarter - @hours().start]
}

pub fn Plan.coverage(self, quarter: Quarter) -> Coverage {
  require @hours().has(quarter)

  // No shortage is hidden: a line's is what it needs, less the agents on it.
  claim every line: Language {
    result.shortage(line) == cover.unmet(@needs.at(quarter), @lines_at(quarter), line)
  }

  claim result.need == @needs.at(quarter)
  claim every line: Language {
    result.staffed.at(line) == cover.on_line(@lines_at(quarter), line)
  }

  // No assignment of the agents who are available leaves less in all.
  claim result.total_shortage() == least_unmet(@needs, @agents, quarter)
  claim every other: List<Language?> {
    if is_allowed(@agents, quarter, other) {
      result.total_shortage() <= cover.total_unmet(@needs.at(quarter), other)
    }
  }

  Coverage.of(@needs.at(quarter), @lines_at(quarter))
}

// Returns the day's shortage, in which one agent missing for a quarter hour counts as 1.
pub fn Plan.total_shortage(self) -> Int {
  // It's the sum of each quarter hour's, and is only 0 if every line is covered all day.
  claim result == least_unmet_all_day(@needs, @agents)
  claim (result == 0) == every quarter in @hours().start..@hours().end {
    cover.total_unmet(@needs.at(quarter), @lines_at(quarter)) == 0
  }

  var total = 0
  for quarter in @hours().start..@hours().end {
    // No quarter hour's shortage is below 0, so one can't cancel another's.
    invariant total >= 0
      and (total == 0) == every each in @hours().start..quarter {
        cover.total_unmet(@needs.at(each), @lines_at(each)) == 0
      }

    total += @coverage(quarter).total_shortage()
  }

  total
}

// Returns the shortage that there would be if everyone worked their whole shift.
pub fn Plan.shortage_without_breaks(self) -> Int { @without_breaks().total_shortage() }

fn Plan.without_breaks(self) -> Plan {
  claim result.needs == @needs and result.agents.size == @agents.size
  claim every lane, owner in result.agents {
    owner.shift == @agents[lane].shift
      and owner.speaks == @agents[lane].speaks
      and owner.breaks.is_empty()
  }

  Plan.new(@needs, @agents.map(each => Agent.new(each.name, each.speaks, each.shift)))
}

// `away` has the index of the agent's break.
pub type Activity = off | away(Size) | calls(Language)

pub fn Plan.activity(self, lane: Size, quarter: Quarter) -> Activity {
  require lane < @agents.size, @hours().has(quarter)

  claim every line: Language {
    (result == :calls(line)) == (@lines_at(quarter)[lane] == line)
  }

  // A break is shown for just as long as it lasts, and the rest of the shift is calls.
  spec owner = @agents[lane]
  claim every index, pause in owner.breaks {
    (result == :away(index)) == (pause.time.start <= quarter < pause.time.end)
  }

  claim if owner.speaks != language.no_languages {
    (result is :calls(_)) == is_free(owner, quarter)
      and (result is :off) == (quarter < owner.shift.start or owner.shift.end <= quarter)
  }

  if @lines_at(quarter)[lane] is some(line) { return :calls(line) }
  if @agents[lane].break_at(quarter) is some(index) { :away(index) } else { :off }
}
