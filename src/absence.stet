// What it costs the lines for one agent to be away.
import ./agent { Agent }
import ./assignment { on_duty, speakers }
import ./clock { Quarter }
import ./cover { Coverage }
import ./language { Languages }
import ./needs { Needs }
import ./plan { Plan }

// Returns how much more is unmet in that quarter hour without the agent than with them, whether or
// not they have a break then.
pub fn cost(day: Plan, lane: Size, quarter: Quarter) -> Int {
  require lane < day.agents.size, day.hours().has(quarter)

  claim result == absence_cost(day.needs, day.agents, lane, quarter)

  shortage_if(day, lane, language.no_languages, quarter)
    - shortage_if(day, lane, day.agents[lane].speaks, quarter)
}

fn shortage_if(day: Plan, lane: Size, answers: Languages, quarter: Quarter) -> Int {
  require lane < day.agents.size, day.hours().has(quarter)

  claim result == cover.least_unmet(
    on_duty(day.agents, quarter).with_item_at(lane, answers),
    day.needs.at(quarter),
  )

  var speaks = speakers(day.agents, quarter)
  speaks[lane] = answers
  need = day.needs.at(quarter)
  Coverage.of(need, cover.assign(speaks, need, day.lines_at(quarter))).total_shortage()
}

pub spec fn absence_cost(needs: Needs, agents: [Agent], lane: Int, quarter: Int) -> Int {
  owner = agents.get(lane) else return 0
  need = needs.by_quarter.get(quarter - needs.hours.start) else return 0
  speaks = on_duty(agents, quarter)
  cover.least_unmet(speaks.with_item_at(lane, language.no_languages), need)
    - cover.least_unmet(speaks.with_item_at(lane, owner.speaks), need)
}
