// Times of day, which are all whole quarter hours.

pub const quarters_per_day = 96

// Quarter hours since the midnight before the plan begins. A plan can begin at any time and last
// for 24 hours, so it may run on into a second day, and a break's window into a third.
pub type Quarter = Int where 0 <= it <= 3 * quarters_per_day

// A time as a clock shows it, which doesn't say what day it is.
pub type TimeOfDay = Int where 0 <= it < quarters_per_day

// A time as it's written, where 24:00 is the midnight at the end of a day.
pub type Reading = Int where 0 <= it <= quarters_per_day

// A stretch of time that includes `start` and doesn't include `end`.
pub data Span { start: Quarter, end: Quarter } where start < end

pub fn Span.length(self) -> Size { @end - @start }

pub fn Span.has(self, quarter: Int) -> Bool { @start <= quarter < @end }

pub fn Span.contains(self, inner: Span) -> Bool { @start <= inner.start and inner.end <= @end }

pub fn Span.overlaps(self, other: Span) -> Bool { @start < other.end and other.start < @end }

pub fn Span.text(self) -> Text {
  // 00:00-00:00 would read as a day off.
  if @start % quarters_per_day == 0 and @length() == quarters_per_day { return "00:00-24:00" }
  "{label(@start)}-{label(@end)}"
}

pub fn minutes(quarters: Int) -> Int { quarters * 15 }

pub fn label(quarter: Quarter) -> Text {
  "{(quarter / 4 % 24).zero_pad(2)}:{(quarter % 4 * 15).zero_pad(2)}"
}

// Returns the first quarter, from `earliest` on, at which the clock shows that time.
pub fn first_at(time: Reading, earliest: Size) -> Size {
  earliest + (time - earliest).floor_mod(quarters_per_day)
}

// Returns the stretch between two times on the clock, or none if it isn't within these hours.
pub fn Span.between(self, from: TimeOfDay, to: TimeOfDay) -> Span? {
  claim if result is some(found) {
    @contains(found) and found.start % 96 == from and found.end % 96 == to
  }

  // So wherever a break is moved within the day, the times that are saved are read as that place.
  claim every saved: Span {
    if @length() <= 96 and @contains(saved) and saved.start % 96 == from and saved.end % 96 == to {
      result == saved
    }
  }

  start = first_at(from, @start)
  end = first_at(to, start + 1)
  if end <= @end { Span { start, end } } else { none }
}

// Reads a time such as 9:15, 09:15 or 24:00. Spreadsheets often add seconds, as in 09:15:00.
pub fn parse(text: Str) -> Reading? {
  (hours, rest) = text.cut(':')
  (minutes, seconds) = (try rest).cut(':')
  if hours.size > 2 or (seconds else "00") != "00" { return none }

  hour = try hours.parse_digits(10)
  quarter = try ["00", "15", "30", "45"].find(minutes)
  Reading.of(hour * 4 + quarter)
}
