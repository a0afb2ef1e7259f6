import ./office { needs_csv, plan_from, roster_csv, small_plan }

test "it has everyone's lines and breaks, and then the shortages" {
  expect text(small_plan()) == """
    Break lanes for 12:00-14:00

    Mona
      Shift 12:00-14:00, speaks English, French
      12:00-12:15  French calls
      12:15-12:45  MEAL
      12:45-14:00  French calls

    Karim
      Shift 12:00-14:00, speaks Arabic, French
      12:00-12:15  Arabic calls
      12:15-12:45  French calls
      12:45-14:00  Arabic calls

    Omar
      Shift 12:00-13:45, speaks Arabic
      12:00-13:00  Arabic calls
      13:00-13:15  PRAYER, protected within 12:45-13:30
      13:15-13:45  Arabic calls

    Sara
      Shift 12:00-14:00, speaks English
      12:00-14:00  English calls

    Short by 30 agent-minutes
      12:15-12:45  Arabic is 1 short

    """
}

test "it follows the moves" {
  var day = small_plan()
  day.move_break(0, 0, 54)
  expect text(day).contains("  12:00-13:30  French calls\n  13:30-14:00  MEAL\n")
  expect text(day).ends_with("\nEvery line is covered.\n")
}

test "two breaks in a row are listed apart, and so are different shortages" {
  sheet = text(
    plan_from(
      roster_csv + "Mona,meal,12:45,13:00,,,,",
      needs_csv.replace("12:30,2,1,1", "12:30,2,4,1"),
    )
  )
  expect sheet.contains("  12:15-12:45  MEAL\n  12:45-13:00  MEAL\n")
  expect sheet.ends_with("""
      12:15-12:30  Arabic is 1 short
      12:30-12:45  Arabic is 1 short, English is 3 short
      12:45-13:00  Arabic is 1 short

    """)
}
