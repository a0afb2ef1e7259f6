const heading = "time,arabic,english,french\n"

fn mistake_in(text: Str) -> Text {
  _ = parse(text) catch e { return e.message }
  "none"
}

test "each row is a quarter hour" {
  needs = parse(heading + "09:00,3,2,1\n09:15,4,0,1\n")
  expect needs.hours.text() == "09:00-09:30"
  expect needs.at(37) == Need { arabic: 4, english: 0, french: 1 }
}

test "a spreadsheet's export is read as it comes" {
  needs = parse("\u{feff}French;Time;Note;Arabic; English\r\n1;9:00:00;busy; 3 ;2\r\n;;;;\r\n")
  expect needs.by_quarter == [Need { arabic: 3, english: 2, french: 1 }]
}

test "a day can run past midnight, for up to 24 hours" {
  var text: Text = heading
  for quarter in 95..191 { text.add("{clock.label(quarter)},1,1,1\n") }
  expect parse(text).hours == Span { start: 95, end: 191 }
  expect mistake_in(text + "23:45,1,1,1") == "row 98: the day is already 24 hours long"
}

test "midnight can be written as 24:00" {
  expect parse(heading + "23:45,1,1,1\n24:00,1,1,1").hours == Span { start: 95, end: 97 }
  expect parse(heading + "24:00,1,1,1").hours == Span { start: 0, end: 1 }
}

test "a quarter hour can't be skipped, repeated or out of order" {
  expect mistake_in(heading + "09:00,1,1,1\n{each("09:30", "09:00", "08:45")},1,1,1")
    == "row 3: the next quarter hour is 09:15"
}

test "a need is a whole number" {
  expect mistake_in(heading + "09:00,1,{each("", "-1", "1.5", "two")},1")
    == "row 2: english must be a whole number of agents"
}

expect mistake_in(heading + "09:00,4294967296,1,1") == "row 2: arabic is too large"

expect mistake_in(heading + "9:10,1,1,1")
  == "row 2: time must be a time on a quarter hour, such as 09:15"

expect mistake_in(heading) == "there are no quarter hours"
expect mistake_in("time,arabic,english\n09:00,1,1") == "there's no french column"
expect mistake_in(heading + "09:00,1,1").contains("line 2")
expect mistake_in(heading + "09:00,1,1,1\n09:15,1,1").contains("line 3")
expect mistake_in(heading + "09:00,x,1,1\n09:15,1,1").starts_with("row 2: arabic must be")
