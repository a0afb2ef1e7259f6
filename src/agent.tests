const meal = Break { kind: :meal, time: Span { start: 44, end: 46 } }
const window = Span { start: 47, end: 51 }
const prayer = Break { kind: :prayer, time: Span { start: 48, end: 49 }, window }

// She works from 09:00 to 17:00, eats at 11:00 and prays at 12:00.
fn mona() -> Agent {
  var agent =
    Agent.new("Mona", language.those(line => line == :arabic), Span { start: 36, end: 68 })
  agent.add_break(meal)
  agent.add_break(prayer)
  agent
}

test "a break can touch the ends of the shift, another break, or where it was" {
  var agent = mona()
  start = each(36, 66, 46, 49, 45, 44)
  agent.move_break(0, start)
  expect agent.breaks == [Break { ..meal, time: Span { start, end: start + 2 } }, prayer]
}

test "a break is refused, and not cut short, where it doesn't fit" {
  var agent = mona()
  expect agent.move_break(0, each(0, 35, 67, 192)) fails :outside_shift
  expect agent.move_break(0, each(47, 48)) fails :overlaps(_)
  expect agent == mona()
}

test "a protected break has to end inside its window too" {
  for start in 0..=192 {
    expect (mona().move_refusal(1, start) is none) == (47 <= start <= 50)
  }

  expect mona().move_refusal(1, 51)?.text() == "outside its protected window, 11:45-12:45"
}

test "a new break follows the same rules" {
  var agent = mona()
  expect agent.add_break(meal) fails :overlaps(_)
  expect agent.add_break(Break { ..meal, time: Span { start: 67, end: 69 } }) fails :outside_shift
  expect agent.add_break(Break {
    ..prayer,
    time: Span { start: 50, end: 52 },
  }) fails :outside_window(_)
}

test "an agent is available from the start of the shift, and from the end of a break" {
  expect mona().is_available(each(36, 43, 46, 47, 49, 67))
  expect not mona().is_available(each(35, 44, 45, 48, 68))
}
