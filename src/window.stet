// Finds the stretch of the day that a protected break's owner meant by two times on the clock.
import ./clock { Quarter, Reading, Span, first_at, quarters_per_day }

// If `to` is the earlier, the window passes midnight or has been written backward.
pub data Asked { from: Reading, to: Reading }

const half_day = quarters_per_day / 2

// The clock shows a time in the window then, on whichever day.
pub spec fn is_asked_for(asked: Asked, quarter: Int) -> Bool {
  time = quarter % 96
  if asked.from <= asked.to {
    asked.from <= time < asked.to
  } else {
    asked.from <= time or time < asked.to
  }
}

// Two times split the clock in two, and a window that's written backward is the wrong part, which
// would protect next to nothing. So the longer part is only believed if it's within the needs'
// hours, or if it neither passes midnight nor leaves the shift and comes round into it again.
pub fn Asked.is_backward(self, shift: Span, hours: Span) -> Bool {
  claim if @from == @to { result }

  // On a day that doesn't pass midnight, it's backward just when its times are out of order,
  // unless they make a night of up to 12 hours.
  claim if hours.end <= 96 and hours.contains(shift) and @from < 96 and @to > 0 {
    result == (0 <= @from - @to < 48)
  }

  // One that leaves out no time can't be the wrong part.
  claim if every time in 0..96 { is_asked_for(self, time) } { not result }

  // On any day, it may last for 12 hours, or for longer within the needs' hours.
  claim if 0 < @to - @from <= 48 or 48 <= @from - @to < 96 { not result }
  claim every within: Span {
    if hours.contains(within)
        and within.length() < 96
        and within.start % 96 == @from
        and within.end % 96 == @to {
      not result
    }
  }

  length = @length()
  prove length == 96 or not is_asked_for(self, @to % 96)
  if length == 0 { return true }
  if length == quarters_per_day { return false }
  if length <= half_day or first_at(@from, hours.start) + length <= hours.end { return false }

  reopens = first_at(@to, shift.start + 1) + quarters_per_day - length
  0 < @to < @from or reopens < shift.end
}

fn Asked.length(self) -> Size {
  if @from <= @to { @to - @from } else { @to + quarters_per_day - @from }
}

// The window comes round every day. Returns the one that's open when the break starts, or else the
// next. One that opens before the needs' hours is cut to open with them. A whole day's never
// closes, even at midnight, so it's all of those hours.
pub fn Asked.around(self, start: Quarter, hours: Span) -> Span {
  require @length() > 0, hours.has(start), start < 2 * quarters_per_day

  // It has no time that wasn't asked for, and it opens and closes when it was asked to.
  claim every quarter in result.start..result.end { is_asked_for(self, quarter) }
  claim result.start % 96 == @from % 96 or result.start == hours.start
  claim if @from == 0 and @to == 96 {
    result == hours
  } else {
    result.end % 96 == @to % 96 and result.length() <= 96
  }

  claim result.has(start) == is_asked_for(self, start)

  // Within the needs' hours, it isn't cut short of a time that was asked for.
  claim result.start <= hours.start or not is_asked_for(self, result.start - 1)
  claim result.end >= hours.end or not is_asked_for(self, result.end)

  if @length() == quarters_per_day { return hours }
  end = first_at(@to, start + 1)
  Span { start: max(end - @length(), hours.start), end }
}

// A break that's been moved and saved has the same window when it's loaded again.
pub proof fn is_kept_after_a_move(asked: Asked, start: Quarter, moved: Quarter, hours: Span) {
  require asked.length() > 0, hours.has(start), hours.has(moved), hours.end <= 192

  claim if asked.around(start, hours).has(moved) {
    asked.around(moved, hours) == asked.around(start, hours)
  }
}
