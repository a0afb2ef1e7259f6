expect parse("00:00") == 0 and parse("9:15") == 37 and parse("23:45") == 95
expect parse("09:15:00") == 37 and parse("24:00") == 96

test "a time that isn't on a quarter hour is refused, and never rounded" {
  expect parse(each("12:10", "12:15:30", "12:5", "12:60", "24:15", "25:00", "-1:00")) is none
}

test "text that isn't a time is refused" {
  expect parse(each("", "12", ":15", "1:00 PM", "9999999999999999999:00", "12:00:00:00")) is none
}

test "a label reads back as its time of day" {
  quarter = each(0..=288)
  expect parse(label(quarter)) == quarter % 96
}

expect Span { start: 88, end: 121 }.text() == "22:00-06:15"
expect Span { start: 24, end: 120 }.text() == "06:00-06:00"
