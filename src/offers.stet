// Other times for a break, and what each would do to the day's shortage.
import ./agent { has_room }
import ./clock { Quarter }
import ./plan { Plan }

// `change` is below 0 if the move would leave less unmet.
pub data Offer { start: Quarter, change: Int }

// Returns every other time that the break may have. The best for coverage come first, and among
// equals the nearest.
pub fn for_break(day: Plan, lane: Size, index: Size) -> List<Offer> {
  require lane < day.agents.size, index < day.agents[lane].breaks.size

  claim every offer in result { has_room(day.agents[lane], index, offer.start) }

  owner = day.agents[lane]
  (shift, now) = (owner.shift, owner.breaks[index].time)

  // The quarter hours don't affect each other's shortages, so a time costs the sum of its own.
  costs = List.filled_by(shift.length(), at => day.cost_of_absence(lane, shift.start + at))
  cost_now = costs[now.start - shift.start..now.end - shift.start].sum()

  var offers = List<Offer>()
  for start in shift.start..shift.end {
    if start == now.start or owner.move_refusal(index, start) is not none { continue }
    at = start - shift.start
    offers.push(Offer { start, change: costs[at..at + now.length()].sum() - cost_now })
  }

  offers.sorted_by(offer => (offer.change, (offer.start - now.start).abs()))
}
