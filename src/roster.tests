import ./clock { TimeOfDay }
import ./office { Person, Spacing }

const heading = "{office.roster_heading}\n"
const shift = "Mona,shift,09:00,17:00,Arabic French,,\n"
const day = Span { start: 32, end: 80 }  // 08:00-20:00

fn mistake_in(rows: Str, hours: Span = day) -> Text {
  _ = parse(heading + rows, hours) catch e { return e.message }
  "none"
}

fn window_of(row: Str) -> Text? {
  parse(heading + shift + row, day).agents[0].breaks[0].window?.text()
}

test "a break finds its owner, whatever the order of the rows" {
  agents = parse(heading + "MONA,Prayer,12:00,12:15,,11:45,12:45\n" + shift, day).agents
  expect agents.size == 1 and agents[0].name == "Mona" and agents[0].shift.text() == "09:00-17:00"
  expect agents[0].speaks == Languages { arabic: true, english: false, french: true }
  expect agents[0].breaks == [
    Break { kind: :prayer, time: Span { start: 48, end: 49 }, window: Span { start: 47, end: 51 } },
  ]
}

test "a night shift runs past midnight" {
  rows = "Omar,shift,22:00,06:00,english,,\nOmar,meal,23:45,00:15,,23:00,02:00\n"
  omar = parse(heading + rows, Span { start: 80, end: 120 }).agents[0]
  expect omar.shift == Span { start: 88, end: 120 }
  expect omar.breaks[0].time == Span { start: 95, end: 97 }
  expect omar.breaks[0].window == Span { start: 92, end: 104 }
}

test "one person can't be listed twice, and so cover two lines" {
  expect mistake_in("{shift}{each("Mona", " Mona ", "\u{200f}Mona")},shift,09:00,10:00,English,,")
    == "row 3: Mona already has a shift"
}

test "a space of any kind is the same in a name, a heading or a list of languages" {
  space = each("\u{a0}", "\u{202f}", "\u{2009}", "\u{3000}", " \u{a0}\u{200f}")
  mona = "Mona Adel,shift,09:00,17:00,Arabic,,\n"
  expect mistake_in(mona + mona.replace(" ", space)) == "row 3: Mona Adel already has a shift"
  expect mistake_in("{mona}Mona{space}Adel,meal,12:00,12:30,,,") == "none"
  expect mistake_in("\u{200f}{space}\u{200f},shift,09:00,17:00,Arabic,,")
    == "row 2: the agent has no name"

  plain = space.replace("\u{200f}", "")
  expect parse(heading.replace(",", "{plain},") + shift.replace(" ", plain), day).agents
    == parse(heading + shift, day).agents
}

test "two rows are one agent's just if their names have the same letters, whatever the spaces" (
  first: Spacing,
  second: Spacing,
) {
  for person in Person.all {
    own = "{person.spelled(first)},shift,09:00,17:00,Arabic,,\n"
    for other in Person.all {
      again = mistake_in("{own}{other.spelled(second)},shift,09:00,17:00,English,,")
      meal = mistake_in("{other.spelled(second)},meal,12:00,12:30,,,\n{own}")
      if other == person {
        expect again.ends_with("already has a shift") and meal == "none"
      } else {
        expect again == "none" and meal.ends_with("has no shift")
      }
    }
  }
}

test "a window can reach outside the day, but can't be backward or half given" {
  expect window_of("Mona,prayer,09:00,09:15,,07:00,09:30") == "08:00-09:30"
  expect window_of("Mona,prayer,16:00,16:15,,15:30,21:00") == "15:30-21:00"
  expect window_of("Mona,prayer,16:00,16:15,,,") is none
  expect mistake_in("{shift}Mona,prayer,14:00,14:15,,13:00,{each("12:00", "13:00")}")
    == "row 3: window_to must be after window_from"
  expect mistake_in(shift + "Mona,prayer,14:00,14:15,,13:00,")
    .starts_with("row 3: window_to must be a time")
}

test "a window that would protect nothing is refused, even if it starts where the day does" {
  window = each("12:00,12:00", "15:00,13:00")
  rows = "Mona,shift,12:00,14:00,Arabic,,\nMona,meal,12:00,12:30,,{window}"
  expect parse(heading + rows, Span { start: 48, end: 56 }) fails Mistake {
    message: "row 3: window_to must be after window_from",
  }
}

test "a window can reach past the end of a 24-hour day" {
  rows = "Omar,shift,{each("16:00", "00:00")},24:00,Arabic,,\nOmar,prayer,23:30,23:45,,23:00,00:30"
  omar = parse(heading + rows, Span { start: 0, end: 96 }).agents[0]
  expect omar.breaks[0].window == Span { start: 92, end: 98 }
}

test "a window of the whole day leaves a night shift's break free to cross midnight" {
  rows =
    "Omar,shift,22:00,06:00,Arabic,,\nOmar,meal,{each("23:00,23:30", "23:45,00:15")},,00:00,24:00"
  omar = parse(heading + rows, Span { start: 88, end: 120 }).agents[0]
  for start in 88..=118 { expect omar.move_refusal(0, start) is none }
}

test "a long window on a night's needs is refused with advice that can be followed" {
  window = each("19:00,07:30", "00:15,23:45")
  rows = "Omar,shift,20:00,08:00,Arabic,,\nOmar,meal,01:00,01:30,,{window}"
  expect parse(heading + rows, Span { start: 80, end: 128 }) fails Mistake {
    message: "row 3: the window may be backward. If it's right, give just the part of it in the shift",
  }
}

test "any window that's refused is refused in true words, and its part in the shift loads" (
  opens: TimeOfDay,
  last: TimeOfDay,
  from: TimeOfDay,
  to: TimeOfDay,
) {
  hours = Span { start: opens, end: opens + last + 1 }
  (worked, cells) = office.longest_shift(hours, including: opens)
  is_asked = List.filled_by(
    worked.length(),
    at => (opens + at - from).floor_mod(96) < (to - from).floor_mod(96),
  )
  first = is_asked.find(true) else return
  start = opens + first
  end = start + (is_asked[first..].find(false) else worked.length() - first)
  rows = "{heading}A,shift,{cells},French,,\nA,rest,{clock.label(start)},{clock.label(start + 1)},,"
  _ = parse("{rows}{clock.label(from)},{clock.label(to)}", hours) catch e {
    // The order of two times only settles it on a day that doesn't pass midnight.
    if e.message.ends_with("must be after window_from") {
      expect to < from and hours.end <= 96
    } else {
      expect e.message.ends_with("give just the part of it in the shift")
    }

    mended = parse("{rows}{clock.label(start)},{clock.label(end)}", hours)
    expect mended.agents[0].breaks[0].window == Span { start, end }
    return
  }
}

test "on any day, a break can be moved just within the window that was written" {
  opens = each(0, 48, 88, 95)
  hours = Span { start: opens, end: opens + each(8, 48, 96) }
  start = each(hours.start, hours.start + 3, hours.end - 1)
  (worked, cells) = office.longest_shift(hours, including: start)
  rows = "A,shift,{cells},French,,\nA,rest,{clock.label(start)},{clock.label(start + 1)},,"
  for (before, after) in [(0, 1), (2, 5), (47, 1), (0, 48), (20, 28)] {
    (from, to) = ((start + 96 - before) % 96, (start + after) % 96)
    owner = parse(heading + rows + "{clock.label(from)},{clock.label(to)}", hours).agents[0]
    for moved in hours.start..hours.end {
      expect (owner.move_refusal(0, moved) is none)
        == (worked.has(moved) and start - before <= moved < start + after)
    }
  }
}

test "a break that breaks a rule is refused" {
  (row, message) = each(
    ("Mona,meal,16:45,17:15,,,", "Mona's meal is outside the shift"),
    (
      "Mona,prayer,13:00,13:15,,12:00,13:00",
      "Mona's prayer is outside its protected window, 12:00-13:00",
    ),
    ("Mona,meal,12:30,12:00,,,", "12:30-12:00 isn't within the needs' hours, 08:00-20:00"),
    ("Mona,meal,12:00,12:00,,,", "from and to are the same time"),
    ("Muna,meal,12:00,12:30,,,", "Muna has no shift"),
    ("Mona,nap,12:00,12:30,,,", "activity must be shift, meal, prayer, coaching or rest"),
  )
  expect mistake_in(shift + row) == "row 3: {message}"
}

test "a shift that breaks a rule is refused" {
  (row, message) = each(
    ("Omar,shift,07:45,12:00,Arabic,,", "07:45-12:00 isn't within the needs' hours, 08:00-20:00"),
    ("Omar,shift,12:00,20:15,Arabic,,", "12:00-20:15 isn't within the needs' hours, 08:00-20:00"),
    ("Omar,shift,09:00,12:00,,,", "languages must be one or more of Arabic, English and French"),
    (
      "Omar,shift,09:00,12:00,Arabic German,,",
      "languages must be one or more of Arabic, English and French",
    ),
    ("Omar,shift,09:00,12:00,Arabic,09:00,10:00", "only a break can have a window"),
    (",shift,09:00,12:00,Arabic,,", "the agent has no name"),
  )
  expect mistake_in(row) == "row 2: {message}"
}

test "on any day, a shift or a break from a time to that same time is refused" {
  opens = each(0..96)
  hours = Span { start: opens, end: opens + each(1, 48, 96) }
  (first, next) = (clock.label(opens), clock.label(opens + 1))
  same: [Text] = ["{first},{first}:00", "{next},{next}", "24:00,0:00", "24:00,24:00"]
  for times in same {
    expect mistake_in("A,rest,{first},{next},,,\nA,shift,{times},French,,", hours)
      == "row 3: from and to are the same time. Leave out an agent who has the day off"
    expect mistake_in("A,rest,{times},,,\nA,shift,{first},{next},French,,", hours)
      == "row 2: from and to are the same time"
  }
}

test "00:00 to 24:00 is a whole day, which only fits needs of those hours" {
  rows = "{heading}A,shift,00:00,24:00,French,,\nA,coaching,0:00,24:00:00,,,"
  whole = Span { start: 0, end: 96 }
  owner = parse(rows, whole).agents[0]
  expect owner.shift == whole and owner.breaks[0].time == whole

  other = each(day, Span { start: 0, end: 95 }, Span { start: 24, end: 120 })
  expect mistake_in("A,shift,00:00,24:00,French,,", other)
    == "row 2: 00:00-24:00 isn't within the needs' hours, {other.text()}"
}

test "every shift that a roster can hold is shown in times that load as that shift" {
  start = each(0..96)
  for length in 1..=if start == 0 { 96 } else { 95 } {
    worked = Span { start, end: start + length }
    row = "A,shift,{worked.text().replace("-", ",")},French,,"
    expect parse(heading + row, worked).agents[0].shift == worked
  }
}

expect mistake_in(shift + "Mona,meal,12:00,12:30,,,\nMona,rest,12:15,12:30,,,")
  == "row 4: Mona's rest is over the meal at 12:00-12:30"

const bad_rows: [Str] = [
  "Mona,meal,16:45,17:15,,,",
  "Mona,nap,12:00,12:30,,,",
  "Mona,prayer,14:00,14:15,,15:00,13:00",
  "Muna,meal,12:00,12:30,,,",
  "Mona,shift,09:00,10:00,English,,",
  "Omar,shift,07:45,12:00,Arabic,,",
  "Sara,shift,09:00,12:00,German,,",
  ",shift,09:00,12:00,Arabic,,",
]

test "of two mistakes, the first is reported" {
  (first, second) = (each(bad_rows), each(bad_rows))
  expect mistake_in(shift + first).starts_with("row 3: ")
  expect mistake_in("{shift}{first}\n{second}") == mistake_in(shift + first)
}

test "a break's own mistake comes before one in its shift, or in the CSV" {
  below = each("Mona,shift,9:10,17:00,Arabic,,", "Mona,shift,09:00,17:00,German,,", "Mona", "\"")
  expect mistake_in("Mona,nap,12:00,12:30,,,\n{below}").starts_with("row 2: activity must be")
}

test "breaks are checked against as much of a bad shift as can be read" {
  meal = "Mona,meal,08:00,08:30,,,\n"
  expect mistake_in(meal + "Mona,shift,09:00,17:00,German,,")
    == "row 2: Mona's meal is outside the shift"
  expect mistake_in(meal + meal + "Mona,shift,9:10,17:00,Arabic,,")
    == "row 3: Mona's meal is over the meal at 08:00-08:30"
}

test "a good break isn't blamed for its shift's mistake" {
  (below, message) = each(
    ("Mona,shift,9:10,17:00,Arabic,,", "row 3: from must be"),
    ("Mona,shift,09:00,17:00,German,,", "row 3: languages must be"),
    ("Mona,shift,09:00,17:00,Arabic,French,,", "line 3"),
  )
  expect mistake_in("Mona,meal,12:00,12:30,,,\n{below}").contains(message)
}

test "the rows above damage aren't loaded as if they were all" {
  expect mistake_in(shift + each("Mona,meal,12:00", "\"Mona,meal,12:00,12:30,,,"))
    .contains("line 3")
}

expect mistake_in("") == "there are no shifts"

// Times that are drawn at random hardly ever load, so half of the runs put them in order.
test "any times are either read as written or refused" (
  opens: TimeOfDay,
  last: TimeOfDay,
  times: [TimeOfDay; 6],
  is_in_order: Bool,
) {
  rising = times.map(time => opens + time % (last + 2)).sorted()
  cells =
    [0, 5, 2, 3, 1, 4].map(at => clock.label(if is_in_order { rising[at] } else { times[at] }))
  rows =
    "A,shift,{cells[0]},{cells[1]},French,,\nA,meal,{cells[2]},{cells[3]},,{cells[4]},{cells[5]}"
  roster = parse(heading + rows, Span { start: opens, end: opens + last + 1 }) catch _ {
    expect not (is_in_order and [0, 2, 4].all(at => cells[at] != cells[at + 1]))
    return
  }

  expect cells[0] != cells[1] and cells[2] != cells[3]
  expect roster.agents[0].shift.text() == "{cells[0]}-{cells[1]}"
  expect roster.agents[0].breaks[0].time.text() == "{cells[2]}-{cells[3]}"
  window = roster.agents[0].breaks[0].window else panic("it was given a window")
  expect clock.label(window.end) == cells[5]
  expect clock.label(window.start) == cells[4] or (window.start == opens and not is_in_order)
}

test "a move changes two cells, and the rest of the file is kept" {
  before = "\u{feff}Note;To;From;Agent;Activity;Languages;Window_from;Window_to\r\n\r\n"
    + "\"two\nlines\";9:30;9:15;منى;rest;;;\r\n;;;;;;;\r\n"
    + ";17:00;9:00;منى;shift;Arabic, French;;\r\n=A1;12:30;12:00;منى;meal;;;"
  roster = parse(before, day)
  expect roster.text_with(roster.agents) == before

  var moved = copy roster.agents
  moved[0].move_break(1, 52)
  expect roster.text_with(moved) == before.replace("12:30;12:00", "13:30;13:00")
}

test "a break reads back wherever it's moved, even across midnight" {
  night = Span { start: 88, end: 104 }
  roster = parse(heading + "Omar,shift,22:00,02:00,english,,\nOmar,meal,23:00,23:30,,,\n", night)
  var moved = copy roster.agents
  moved[0].move_break(0, each(88..=102))
  expect parse(roster.text_with(moved), night).agents == moved
}

test "after any moves on any day, what's saved loads as the same agents" (
  drawn: office.SmallDay,
  moves: List<(u8, u8, office.Start)>,
) {
  planned = drawn.plan()
  roster = parse(drawn.roster_csv(), planned.hours())
  expect roster.agents.map(each => each.breaks) == planned.agents.map(each => each.breaks)

  var moved = copy roster.agents
  for (lane, index, after) in moves {
    edit owner = moved[lane % roster.agents.size]
    if owner.breaks.is_empty() { continue }
    owner.move_break(index % owner.breaks.size, planned.hours().start + after) catch _ { continue }
  }

  expect parse(roster.text_with(moved), planned.hours()).agents == moved
}
