// New times for the whole day, for the team leader to take or drop.
import ./assignment { least_unmet_all_day }
import ./plan { Move, Plan, has_made }
import ./proposal_rules { Scope, keeps_rules }
import ./search

// `plan` is the day as the moves would leave it.
pub type Proposal {
  pub readonly scope: Scope,
  pub readonly moves: List<Move>,
  pub readonly plan: Plan,
}

// Returns none if no retiming of one or two breaks would help.
pub fn find(day: Plan, scope: Scope) -> Proposal? {
  claim if result is some(found) { is_sound(found, day) and identical(found.scope, scope) }

  moves = search.find_moves(day, scope)
  if moves.is_empty() { return none }

  var proposed = copy day
  proposed.move_breaks(moves) catch _ { panic("the search keeps each break where it fits") }
  if not scope.allows(day, proposed) { panic("the search keeps the rules for proposals") }
  if proposed.total_shortage() >= day.total_shortage() { panic("the search only moves to help") }
  Proposal { scope, moves, plan: proposed }
}

// Its day is this one with just its moves made, keeps the rules, and is less short.
pub spec fn is_sound(offered: Proposal, day: Plan) -> Bool {
  has_made(day, offered.plan, offered.moves)
    and keeps_rules(offered.scope, day, offered.plan)
    and least_unmet_all_day(offered.plan.needs, offered.plan.agents)
      < least_unmet_all_day(day.needs, day.agents)
}
