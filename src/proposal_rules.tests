import ./model
import ./plan { Move }

// Each break goes to every time in turn, alone or with a step by its owner's first break.
test "a day is allowed just when the model allows it" (seed: u64, first_steps: Bool) {
  (day, scope) = model.tight_day(seed)
  for lane, owner in day.agents {
    for index in 0..owner.breaks.size {
      step = Move {
        id: BreakId { lane, index: 0 },
        start: owner.breaks[0].time.start + if first_steps { 1 } else { 0 },
      }

      for start in owner.shift.start..owner.shift.end {
        var after = copy day
        after.move_breaks([step, Move { id: BreakId { lane, index }, start }]) catch _ { continue }
        expect scope.allows(day, after) == model.is_allowed(day, scope, model.starts_of(after))
      }
    }
  }
}
