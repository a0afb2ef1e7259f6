// What the program makes of the files that it's given.
import server/scenarios { CommandResult, read_file, run_command, write_file }
import ./main { in_office, open_lanes, press, print_day, screen, screen_words, start_lanes }
import ./office { first_copy, needs_csv, roster_csv, roster_of, steady_needs, trio_needs }

test "a mistake is reported with its file and row" with scenarios {
  in_office(() => {
    write_file("needs.csv", needs_csv + "15:00,1,1,1\n")
    expect run_command("roster.csv needs.csv") == CommandResult {
      exit_code: 1,
      stderr: "lanes: needs.csv: row 10: the next quarter hour is 14:00\n",
    }
  })
}

test "a roster's first mistake stops the start, and at r leaves the day as it was" with scenarios {
  in_office(() => {
    app = open_lanes()
    write_file(
      "roster.csv",
      roster_csv.replace("12:15,12:45,,,", "12:15,12:45,,15:00,13:00") + "Nour,shift,,,,,,",
    )
    message = "roster.csv: row 3: window_to must be after window_from"
    expect run_command("--print roster.csv needs.csv")
      == CommandResult { exit_code: 1, stderr: "lanes: {message}\n" }
    press(app, "\tr", "Not loaded: {message}")
    expect screen(app).contains("Mona: meal 12:15-12:45")
  })
}

fn refused(message: Str) -> CommandResult {
  CommandResult { exit_code: 1, stderr: "lanes: roster.csv: {message}\n" }
}

const mona_by_day = "Mona,shift,08:00,16:00,Arabic,,"
const day_off = "row 3: from and to are the same time. Leave out an agent who has the day off"

test "a day off that's written as a shift is refused" with scenarios {
  (from_hour, to_hour, times) = each(
    (0, 24, "00:00,00:00"),
    (0, 24, "24:00,00:00"),
    (0, 24, "24:00,24:00"),
    (0, 24, "0:00,00:00:00"),
    (8, 20, "00:00,00:00"),
    (6, 30, "06:00,06:00"),
  )
  in_office(() => {
    write_file("needs.csv", steady_needs(from_hour, to_hour))
    expect print_day([mona_by_day, "Karim,shift,{times},Arabic,,"]) == refused(day_off)
  })
}

test "at r, a day off hides no shortage, and 00:00 to 24:00 is a whole day" with scenarios {
  in_office(() => {
    app = open_lanes(roster_of([mona_by_day]), steady_needs(0, 24))
    press(app, "", "Short by 960 agent-minutes")

    write_file("roster.csv", roster_of([mona_by_day, "Karim,shift,00:00,00:00,Arabic,,"]))
    press(app, "r", "Not loaded")
    expect screen_words(app).contains("Not loaded: roster.csv: {day_off}")
    expect screen(app).contains("Short by 960 agent-minutes")

    write_file("roster.csv", roster_of([mona_by_day, "Karim,shift,16:00,00:00,Arabic,,"]))
    press(app, "r", "Short by 480 agent-minutes")
    write_file("roster.csv", roster_of([mona_by_day, "Karim,shift,00:00,24:00,Arabic,,"]))
    press(app, "r", "Every line is covered")
  })
}

test "a break from a time to the same time is refused, with no word of a day off" with scenarios {
  in_office(() => {
    write_file("needs.csv", steady_needs(0, 24))
    expect print_day(["Karim,shift,00:00,24:00,Arabic,,", "Karim,meal,00:00,00:00,,,"])
      == refused("row 3: from and to are the same time")
  })
}

test "languages may be in any order or case, and joined by / + or ; but not by -" with scenarios {
  in_office(() => {
    write_file("needs.csv", trio_needs)
    for languages in ["french/ARABIC", "Arabic+French", "Arabic;French"] {
      printed = print_day(first_copy.replace("Arabic French", languages).lines()[1..])
      expect printed.stdout.contains("Mona\n  Shift 08:00-16:00, speaks Arabic, French\n")
    }

    expect print_day(first_copy.replace("Arabic French", "Arabic-French").lines()[1..])
      == refused("row 2: languages must be one or more of Arabic, English and French")
  })
}

test "a name that's written with and without a space doesn't cover two lines" with scenarios {
  in_office(() => {
    write_file("needs.csv", steady_needs(12, 14, need: "1,1,0"))
    shift = "shift,12:00,14:00,Arabic English,,"
    expect print_day(["Abdel Rahman,{shift}", "AbdelRahman,{shift}"])
      == refused("row 3: AbdelRahman already has a shift")
    expect print_day(["عبد الرحمن,{shift}", "عبدالرحمن,{shift}"])
      == refused("row 3: عبدالرحمن already has a shift")

    two = print_day(["Abdel Rahman,{shift}", "Abdel-Rahman,{shift}"])
    expect two.exit_code == 0 and two.stdout.contains("Every line is covered")
    expect two.stdout.lines().has("Abdel Rahman") and two.stdout.lines().has("Abdel-Rahman")
  })
}

test "a break under the other spelling is his, and is saved as it was spelled" with scenarios {
  in_office(() => {
    write_file("needs.csv", steady_needs(12, 14))
    shift = "Abdel Rahman,shift,12:00,14:00,Arabic,,"
    expect print_day(["Abdelrahman,meal,12:00,12:30,,,", shift]) == CommandResult {
      stdout: """
        Break lanes for 12:00-14:00

        Abdel Rahman
          Shift 12:00-14:00, speaks Arabic
          12:00-12:30  MEAL
          12:30-14:00  Arabic calls

        Short by 30 agent-minutes
          12:00-12:30  Arabic is 1 short

        """,
    }

    app = start_lanes()
    press(app, ">", "Abdel Rahman: meal 12:15-12:45")
    expect read_file("roster.csv") == roster_of(["Abdelrahman,meal,12:15,12:45,,,", shift])
    app.type_text("q")
    expect app.wait_for_exit(1s) == 0
  })
}

test "names that differ by a hamza are two agents" with scenarios {
  in_office(() => {
    write_file("needs.csv", steady_needs(12, 14, need: "2,0,0"))
    shift = "shift,12:00,14:00,Arabic,,"
    expect print_day(["أحمد,{shift}", "احمد,{shift}"]).stdout.contains("Every line is covered")
  })
}
