// Saving a swap, and undoing it.
import server/scenarios { HostProcess, becomes_true, read_file, wait, write_file }
import ./main {
  expect_lost_moves, fill_disk, free_disk, in_office, open_lanes, press, screen, wait_until_saved,
}
import ./office { first_copy, trio_needs, trio_roster }

const swapped = trio_roster(monas_meal: "13:00,13:30", omars_meal: "12:00,12:30")

fn question(name: Str) -> Text {
  "Swap {name}'s meal with which break? Select it and press s."
}

fn mark_monas_meal() -> HostProcess {
  app = open_lanes(first_copy, trio_needs)
  press(app, "\ts", question("Mona"))
  expect screen(app).contains("Short by 30")
  app
}

fn swap_meals() -> HostProcess {
  app = mark_monas_meal()
  press(app, "\t", "Omar: meal 13:00-13:30")
  expect screen(app).contains(question("Mona")) and read_file("roster.csv") == first_copy
  press(app, "s", "Swapped Mona's meal and Omar's meal: fills 30 min.")
  app
}

test "a swap is saved, leaves the cursor where it is, and is undone by one u" with scenarios {
  in_office(() => {
    app = swap_meals()
    shown = screen(app)
    expect shown.contains("Every line is covered") and not shown.contains("which break?")
    expect shown.contains("> Omar") and shown.contains("13:00  Arabic has")
    expect read_file("roster.csv") == swapped

    press(app, "u", "Put back 2 breaks: opens 30 min.")
    expect read_file("roster.csv") == first_copy
    press(app, "u", "There's nothing to undo.")
  })
}

test "a swap back restores the roster, and can be undone after r" with scenarios {
  in_office(() => {
    app = swap_meals()
    press(app, "\t\ts\ts", "Swapped Omar's meal and Mona's meal: opens 30 min.")
    expect read_file("roster.csv") == first_copy
    press(app, "ru", "Every line is covered")
    expect read_file("roster.csv") == swapped
  })
}

test "once a mark is dropped, the next s makes a new one" with scenarios {
  key = each("s", "\x1b", "r")
  in_office(() => {
    app = mark_monas_meal()
    app.type_text(key)
    expect becomes_true(1s, () => not screen(app).contains("which break?"))
    press(app, "\ts", question("Omar"))
    expect read_file("roster.csv") == first_copy
  })
}

test "s on no break keeps the mark, and s partway through one takes its start" with scenarios {
  (home, right) = ("\x1b[H", "\x1b[C")
  in_office(() => {
    app = mark_monas_meal()
    press(app, "{home}s", "There's no break under the cursor. Tab selects one.")
    press(app, "\t\t{right}s", "Swapped")
    expect screen(app).contains("13:15  Arabic has") and read_file("roster.csv") == swapped
  })
}

test "a swap is undone in its turn among other moves" with scenarios {
  in_office(() => {
    app = mark_monas_meal()
    press(app, ">", "Moved Mona's meal to 12:15")
    press(app, "\ts\ts", "Swapped Omar's meal and Mona's meal: fills 15 min.")
    expect read_file("roster.csv")
      == trio_roster(monas_meal: "13:00,13:30", omars_meal: "12:15,12:45")
    press(app, "u", "Put back 2 breaks")
    expect read_file("roster.csv") == trio_roster(monas_meal: "12:15,12:45")
    press(app, "u", "Moved Mona's meal to 12:00")
    expect read_file("roster.csv") == first_copy
  })
}

test "each of a swap's breaks counts as a move that can be lost" with scenarios {
  in_office(() => {
    app = swap_meals()
    expect read_file("roster.csv") == swapped
    expect_lost_moves(app, first_copy, ["Mona's meal at 13:00", "Omar's meal at 12:00"])
  })
}

test "a swap doesn't overwrite a change that's made between the two presses" with scenarios {
  in_office(() => {
    app = mark_monas_meal()
    theirs = first_copy + "Sara,rest,15:00,15:15,,,\n"
    write_file("roster.csv", theirs)
    press(app, "\ts", "Not saved: something else has changed roster.csv.")
    expect read_file("roster.csv") == theirs
  })
}

test "a swap that finds the disk full is saved whole later, which keeps a new mark" with scenarios {
  in_office(() => {
    app = mark_monas_meal()
    fill_disk()
    press(app, "\ts", "Not saved")
    press(app, "\ts", question("Mona"))
    expect read_file("roster.csv") == first_copy

    free_disk()
    wait_until_saved(app)
    expect read_file("roster.csv") == swapped and screen(app).contains(question("Mona"))
  })
}

test "whatever fails, the roster has all of a swap or none of it" with scenarios {
  in_office(() => {
    app = mark_monas_meal()
    simulate(() => {
      for keys in ["\ts", "u"] {
        app.type_text(keys)
        wait(1s)
        saved = read_file("roster.csv")
        expect saved == first_copy or saved == swapped
      }
    })
  })
}
