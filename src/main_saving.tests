// Saving each move, when the disk fails or somebody else writes the roster too.
import server/scenarios { becomes_true, read_file, wait, write_file }
import ./main {
  expect_quiet_exit, expect_warning_at_exit, fill_disk, free_disk, in_office, open_lanes, press,
  screen, start_lanes, wait_until_saved,
}
import ./office { first_copy, meal_moved, roster_csv, roster_with_meal, trio_needs, trio_roster }

test "each move is saved at once, and so is an undo" with scenarios {
  in_office(() => {
    app = open_lanes()
    press(app, "\t1", "Every line is covered")
    expect read_file("roster.csv") == roster_with_meal("13:15,13:45")
    press(app, "u", "Short by 30")
    expect read_file("roster.csv") == roster_csv

    press(app, "2", "Mona: meal 13:30-14:00")
    app.signal(:kill)
    press(start_lanes(), "\t", "Mona: meal 13:30-14:00")
  })
}

test "a save that finds the disk full is tried again" with scenarios {
  in_office(() => {
    app = open_lanes()
    fill_disk()
    press(app, "\t1", "Not saved")
    expect read_file("roster.csv") == roster_csv

    free_disk()
    wait_until_saved(app)
    expect read_file("roster.csv") == roster_with_meal("13:15,13:45")
  })
}

test "moves that aren't saved are saved or printed, however the program is stopped" with scenarios {
  (has_room_again, ending) = (each(false, true), each("q", "Ctrl-C", "SIGTERM"))
  in_office(() => {
    app = open_lanes()
    fill_disk()
    press(app, "\t1", "Not saved")
    if has_room_again { free_disk() }
    match ending {
      "q" => app.type_text("q")
      "Ctrl-C" => app.type_text("\x03")
      else => app.signal(:term)
    }

    exit_code = app.wait_for_exit(1s)
    expect app.terminal_output().contains("Mona,meal,13:15,13:45") == not has_room_again
    expect read_file("roster.csv")
      == roster_with_meal(if has_room_again { "13:15,13:45" } else { "12:15,12:45" })
    expect exit_code == match ending {
      "SIGTERM" => 143
      _ if not has_room_again => 1
      "q" => 0
      else => 130
    }
  })
}

test "q warns of a save that the disk refused, even if the file lacks no move" with scenarios {
  (early, late) = ("Sara,rest,10:00,10:15,,,\n", "Sara,rest,14:00,14:15,,,\n")
  in_office(() => {
    app = open_lanes(first_copy + early + late, trio_needs)
    fill_disk()
    press(app, "\t\t\ts\ts", "Not saved")
    expect_warning_at_exit(app, first_copy + late + early, "since it wasn't saved: roster.csv")
  })
}

test "a change made elsewhere isn't overwritten, and the moves are printed instead" with scenarios {
  in_office(() => {
    app = open_lanes()
    theirs = roster_csv + "Sara,rest,13:00,13:15,,,,\n"
    write_file("roster.csv", theirs)
    press(app, "\t1", "Not saved: something else has changed roster.csv. Press r")
    expect read_file("roster.csv") == theirs
    expect_warning_at_exit(
      app,
      roster_with_meal("13:15,13:45"),
      "since it wasn't saved: something else has changed roster.csv.",
    )
  })
}

test "a save that's tried again doesn't overwrite a change made meanwhile" with scenarios {
  in_office(() => {
    app = open_lanes()
    fill_disk()
    press(app, "\t1", "Not saved")
    free_disk()
    theirs = roster_csv + "Sara,rest,13:00,13:15,,,,\n"
    write_file("roster.csv", theirs)
    expect becomes_true(6s, () => screen(app).contains("something else has changed"))
    expect read_file("roster.csv") == theirs
  })
}

test "of two leaders who move a break at once, one is saved and the other is told" with scenarios {
  in_office(() => {
    (first, second) = (start_lanes(), start_lanes())
    simulate(only: [], () => {
      first.type_text("\t1")
      second.type_text("\t2")

      // The simulation may resume a task over a second late, at each of a save's waits.
      expect becomes_true(
        30s,
        () => screen(first).contains("Moved") and screen(second).contains("Moved"),
      )
    })

    wait(1s)
    expect screen(first).contains("Not saved") != screen(second).contains("Not saved")
    kept = if screen(second).contains("Not saved") { "13:15,13:45" } else { "13:30,14:00" }
    expect read_file("roster.csv") == roster_with_meal(kept)
  })
}

test "an undo is saved already if an older copy has put the break back" with scenarios {
  in_office(() => {
    app = open_lanes(first_copy, trio_needs)
    press(app, "\t>", "Moved")
    write_file("roster.csv", first_copy)
    press(app, "u", "Moved Mona's meal to 12:00")
    expect not screen(app).contains("Not saved")
    expect_quiet_exit(app)
  })
}

test "a move that somebody else made first counts as saved, and so does the next" with scenarios {
  in_office(() => {
    app = open_lanes(first_copy, trio_needs)
    write_file("roster.csv", meal_moved)
    press(app, "\t>", "Moved Mona's meal to 12:15")
    expect not screen(app).contains("Not saved")
    press(app, ">", "Moved Mona's meal to 12:30")
    expect read_file("roster.csv") == trio_roster(monas_meal: "12:30,13:00")
  })
}
