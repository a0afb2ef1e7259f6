// Other times for a break, and what each would do to the day's shortage.
import ./absence { absence_cost }
import ./agent { Agent, has_room, is_free }
import ./assignment { least_unmet, least_unmet_all_day, on_duty }
import ./clock { Quarter, Span }
import ./language
import ./needs { Needs }
import ./plan { Plan, is_moved }

part offer_proofs

// `change` is below 0 if the move would leave less unmet.
pub data Offer { start: Quarter, change: Int }

// Returns every other time that the break may have. The best for coverage come first, and among
// equals the nearest.
pub fn for_break(day: Plan, lane: Size, index: Size) -> List<Offer> {
  require lane < day.agents.size, index < day.agents[lane].breaks.size

  claim every offer in result { has_room(day.agents[lane], index, offer.start) }

  // Each other time that's allowed is offered, and only once.
  spec present = day.agents[lane].breaks[index].time.start
  claim every start: Quarter {
    result.count(offer => offer.start == start)
      == if start != present and has_room(day.agents[lane], index, start) { 1 } else { 0 }
  }

  claim every offer in result { changes_by(day, lane, index, offer.start, offer.change) }

  claim every i in 0..result.size {
    every j in i + 1..result.size {
      result[i].change < result[j].change
        or (result[i].change == result[j].change
          and (result[i].start - present).abs() <= (result[j].start - present).abs())
    }
  }

  owner = day.agents[lane]
  (shift, now) = (owner.shift, owner.breaks[index].time)

  // The quarter hours don't affect each other's shortages, so a time costs the sum of its own.
  costs = List.filled_by(shift.length(), at => absence.cost(day, lane, shift.start + at))
  cost_now = costs[now.start - shift.start..now.end - shift.start].sum()

  var offers = List<Offer>()
  for start in shift.start..shift.end {
    invariant every each: Quarter {
      offers.count(offer => offer.start == each)
        == if each < start and each != present and has_room(owner, index, each) { 1 } else { 0 }
    }

    if start == now.start or owner.move_refusal(index, start) is not none { continue }
    at = start - shift.start
    proof costs_add_up(day, lane, index, costs, start)
    offers.push(Offer { start, change: costs[at..at + now.length()].sum() - cost_now })
  }

  offers.sorted_by(offer => (offer.change, (offer.start - now.start).abs()))
}

// Moving the break to `start` changes the day's shortage by just that much.
pub spec fn changes_by(day: Plan, lane: Int, index: Int, start: Int, change: Int) -> Bool {
  0 <= lane < day.agents.size and every moved: Agent {
    if is_moved(day.agents[lane], moved, index, start) {
      least_unmet_all_day(day.needs, day.agents.with_item_at(lane, moved))
        == least_unmet_all_day(day.needs, day.agents) + change
    }
  }
}
