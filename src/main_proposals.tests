// Saving a proposal, and undoing it.
import server/scenarios { HostProcess, read_file, wait, write_file }
import ./main {
  expect_lost_moves, fill_disk, free_disk, in_office, open_lanes, press, screen, wait_until_saved,
}
import ./office { pair_needs, pair_roster }

const meal_at_noon = pair_roster(["Mona,meal,12:00,12:30,,,"])

test "a proposal is saved at Enter, and not before" with scenarios {
  in_office(() => {
    app = open_lanes(meal_at_noon, pair_needs(["13:30-14:00"]))
    press(app, "\ta", "Move 1 break: short by 0 agent-minutes, down from 30.")
    expect screen(app).contains("Mona: meal 12:00 to 13:30")
    press(app, ">\x1b", "Short by 30")
    press(app, "u", "There's nothing to undo.")
    expect read_file("roster.csv") == meal_at_noon

    press(app, "a\r", "Every line is covered")
    expect read_file("roster.csv") == pair_roster(["Mona,meal,13:30,14:00,,,"])
    press(app, "a", "There are no shortages.")
  })
}

test "a proposal that's open isn't saved, however the program is stopped" with scenarios {
  (key, exit_code) = each(("q", 0), ("\x03", 130), ("SIGTERM", 143))
  in_office(() => {
    app = open_lanes(meal_at_noon, pair_needs(["13:30-14:00"]))
    press(app, "a", "Move 1 break")
    if key == "SIGTERM" { app.signal(:term) } else { app.type_text(key) }
    expect app.wait_for_exit(1s) == exit_code and read_file("roster.csv") == meal_at_noon
  })
}

test "a second proposal starts from the first, and one u takes back just the second"
    with scenarios {
  in_office(() => {
    app = open_lanes(meal_at_noon, pair_needs(["13:45-14:15"]))
    press(app, "a", "Move 1 break: short by 15 agent-minutes, down from 30.")
    expect screen(app).contains("Mona: meal 12:00 to 13:30")
    press(app, "\ra", "Move 1 break: short by 0 agent-minutes, down from 15.")
    expect screen(app).contains("Mona: meal 13:30 to 13:45")
    press(app, "\ru", "Put back 1 break: opens 15 min.")
    expect read_file("roster.csv") == pair_roster(["Mona,meal,13:30,14:00,,,"])
  })
}

test "breaks that trade places are saved together, and undone together" with scenarios {
  first =
    pair_roster(["Mona,prayer,12:00,12:15,,12:00,12:30", "Mona,meal,12:15,12:45,,11:45,12:45"])
  traded =
    pair_roster(["Mona,prayer,12:15,12:30,,12:00,12:30", "Mona,meal,11:45,12:15,,11:45,12:45"])
  undo_keys = each("u", "ru")
  in_office(() => {
    app = open_lanes(first, pair_needs(["11:45-12:30"]))
    press(app, "a\r", "Moved 2 breaks")
    expect read_file("roster.csv") == traded
    press(app, undo_keys, "Put back 2 breaks")
    app.type_text("q")
    expect app.wait_for_exit(1s) == 0 and read_file("roster.csv") == first
  })
}

const two_prayers =
  pair_roster(["Mona,prayer,12:00,12:15,,12:00,12:30", "Omar,prayer,12:15,12:30,,12:15,12:45"])

const two_prayers_moved =
  pair_roster(["Mona,prayer,12:15,12:30,,12:00,12:30", "Omar,prayer,12:30,12:45,,12:15,12:45"])

fn propose_two_prayers() -> HostProcess {
  app = open_lanes(two_prayers, pair_needs(["12:15-12:45"]))
  press(app, "a", "Move 2 breaks: short by 0 agent-minutes")
  app
}

test "a pinned break doesn't make way for another, even after r" with scenarios {
  in_office(() => {
    app = open_lanes(two_prayers, pair_needs(["12:15-12:45"]))
    press(app, "\t\txa", "No arrangement was found that helps.")
    press(app, "r", "Loaded")
    press(app, "a", "No arrangement was found that helps.")
    expect read_file("roster.csv") == two_prayers

    press(app, "xa\r", "Every line is covered")
    expect read_file("roster.csv") == two_prayers_moved
  })
}

test "each of a proposal's breaks counts as a move that can be lost" with scenarios {
  in_office(() => {
    app = propose_two_prayers()
    press(app, "\r", "Moved 2 breaks")
    expect read_file("roster.csv") == two_prayers_moved
    expect_lost_moves(app, two_prayers, ["Mona's prayer at 12:15", "Omar's prayer at 12:30"])
  })
}

test "a proposal doesn't overwrite a change that's made while it's open" with scenarios {
  in_office(() => {
    app = propose_two_prayers()
    theirs = two_prayers + "Omar,rest,15:00,15:15,,,\n"
    write_file("roster.csv", theirs)
    press(app, "\r", "Not saved: something else has changed roster.csv.")
    expect read_file("roster.csv") == theirs
  })
}

test "a proposal that finds the disk full is saved whole once there's room" with scenarios {
  in_office(() => {
    app = propose_two_prayers()
    fill_disk()
    press(app, "\r", "Not saved")
    expect read_file("roster.csv") == two_prayers

    free_disk()
    wait_until_saved(app)
    expect read_file("roster.csv") == two_prayers_moved
  })
}

test "a save that's tried again while a proposal is open has none of its moves" with scenarios {
  in_office(() => {
    app = open_lanes(meal_at_noon, pair_needs(["13:30-14:00"]))
    fill_disk()
    press(app, "\t>a", "Mona: meal 12:15 to 13:30")
    expect screen(app).contains("Not saved")

    free_disk()
    wait_until_saved(app)
    expect read_file("roster.csv") == pair_roster(["Mona,meal,12:15,12:45,,,"])
    expect screen(app).contains("Move 1 break")
  })
}

test "whatever fails, the roster has all of a proposal or none of it" with scenarios {
  in_office(() => {
    app = propose_two_prayers()
    simulate(() => {
      for key in ["\r", "u"] {
        app.type_text(key)
        wait(1s)
        saved = read_file("roster.csv")
        expect saved == two_prayers or saved == two_prayers_moved
      }
    })
  })
}
