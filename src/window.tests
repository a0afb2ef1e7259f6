fn asked(times: Str) -> Asked {
  [from, to] = times.split('-').map(time => clock.parse(time) else panic("not a time"))
    else panic("not two times")
  Asked { from, to }
}

fn span(times: Str) -> Span {
  written = asked(times)
  Span { start: written.from, end: first_at(written.to, written.from + 1) }
}

// The shift fills the needs' hours.
fn is_refused(window: Str, hours: Str) -> Bool {
  asked(window).is_backward(span(hours), span(hours))
}

test is_refused {
  "12:00-12:00", "12:00-14:00" => true
  "12:00-12:00", "12:00-12:00" => true
  "24:00-00:00", "00:00-24:00" => true
  "15:00-13:00", "12:00-14:00" => true
  "24:00-13:00", "12:00-14:00" => true
  "20:45-09:00", "08:00-20:00" => true
  "21:00-09:00", "08:00-20:00" => false
  "06:00-22:00", "08:00-20:00" => false
  "06:00-00:00", "08:00-20:00" => false
  "00:00-24:00", "08:00-20:00" => false
  "23:00-00:30", "00:00-24:00" => false
  "00:30-23:00", "22:00-06:00" => true
  "07:00-05:00", "22:00-06:00" => true
  "19:00-07:00", "22:00-06:00" => false
  "19:00-09:00", "18:00-10:00" => false
  "06:00-23:00", "22:00-06:00" => false
}

test "a long window may open before a 24-hour day, unless it comes round into the shift" {
  expect not asked("05:00-20:00").is_backward(span("06:00-14:00"), span("06:00-06:00"))
  expect asked("05:00-20:00").is_backward(span("18:00-06:00"), span("06:00-06:00"))
}

test "a window that's at both ends of a 24-hour day is the one that has the break" {
  expect asked("23:00-00:30").around(94, span("00:00-24:00")) == Span { start: 92, end: 98 }
  expect asked("23:00-00:30").around(1, span("00:00-24:00")) == Span { start: 0, end: 2 }
}

test "a window can close on a third day" {
  expect asked("23:00-00:30").around(189, span("23:45-23:45")) == Span { start: 188, end: 194 }
}
