// The day sheet, from p and from --print.
import server/scenarios { CommandResult, read_file, run_command, start_command, write_file }
import ./main { fill_disk, in_office, open_lanes, press, print_day, screen, start_lanes }
import ./office {
  first_copy, meal_moved, needs_csv, needs_until_five, steady_needs, trio_needs, with_ali,
}

test "p writes the day on the screen, and --print gives the same from the saved files"
    with scenarios {
  in_office(() => {
    app = open_lanes()
    press(app, "\t2p", "Everyone's day is in day-sheet.txt")
    sheet = read_file("day-sheet.txt") else panic("there's no sheet")
    expect sheet.contains("13:30-14:00  MEAL")
    expect run_command("--print roster.csv needs.csv") == CommandResult { stdout: sheet }
  })
}

test "p prints the day on the screen, even if the files have changed since" with scenarios {
  in_office(() => {
    app = open_lanes(first_copy, trio_needs)
    before = run_command("--print roster.csv needs.csv").stdout
    write_file("roster.csv", with_ali(meal_moved))
    write_file("needs.csv", needs_until_five)
    press(app, "p", "ready for the printer")
    expect read_file("day-sheet.txt") == before
  })
}

test "p says so if the sheet can't be written" with scenarios {
  in_office(() => {
    app = open_lanes()
    fill_disk()
    press(app, "p", "Not printed")
    expect read_file("day-sheet.txt") is none
  })
}

test "p doesn't write over a file that was loaded" with scenarios {
  in_office(() => {
    write_file("day-sheet.txt", needs_csv)
    press(start_command("roster.csv day-sheet.txt", has_terminal: true), "p", "Not printed")
    expect read_file("day-sheet.txt") == needs_csv
  })
}

test "a long name is cut in its lane, and is whole in the details and on the sheet" with scenarios {
  name = "Mona Abdel Rahman Adel"
  in_office(() => {
    app = open_lanes(first_copy.replace("Mona", name), trio_needs)
    expect screen(app).lines()[2].starts_with("> Mona Abdel Rahm… ")
    expect screen(app).contains("{name}: Arabic calls")
    expect run_command("--print roster.csv needs.csv").stdout.lines().has(name)
  })
}

test "midnight to midnight reads 00:00-24:00, and other midnights read 00:00" with scenarios {
  in_office(() => {
    write_file("needs.csv", steady_needs(0, 24))
    printed = print_day(["Mona,shift,00:00,24:00,Arabic,,", "Omar,shift,16:00,24:00,Arabic,,"])
    expect printed.stdout == """
      Break lanes for 00:00-24:00

      Mona
        Shift 00:00-24:00, speaks Arabic
        00:00-24:00  Arabic calls

      Omar
        Shift 16:00-00:00, speaks Arabic
        16:00-00:00  Arabic calls

      Every line is covered.

      """
    press(start_lanes(), "", "Break lanes  00:00-24:00")
  })
}

test "two agents don't exchange lines when a third goes to French" with scenarios {
  in_office(() => {
    write_file("needs.csv", "time,arabic,english,french\n09:45,1,1,0\n10:00,1,2,1\n")
    expect print_day([
      "Mona,shift,09:45,10:15,Arabic French,,",
      "Omar,shift,09:45,10:15,Arabic English,,",
      "Sara,shift,09:45,10:15,Arabic English,,",
    ])
      == CommandResult {
        stdout: """
          Break lanes for 09:45-10:15

          Mona
            Shift 09:45-10:15, speaks Arabic, French
            09:45-10:00  Arabic calls
            10:00-10:15  French calls

          Omar
            Shift 09:45-10:15, speaks Arabic, English
            09:45-10:15  English calls

          Sara
            Shift 09:45-10:15, speaks Arabic, English
            09:45-10:15  Arabic calls

          Short by 15 agent-minutes
            10:00-10:15  English is 1 short

          """,
      }
  })
}
