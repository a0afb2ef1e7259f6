// What r and q tell her once another version has been saved over the roster.
import server/scenarios { HostProcess, read_file, remove_file, wait, write_file }
import ./main {
  expect_lost_moves, expect_quiet_exit, expect_warning_at_exit, in_office, load_roster, open_lanes,
  press, screen, screen_words,
}
import ./office {
  first_copy, meal_moved, needs_until_five, roster_csv, roster_of, roster_with_meal, steady_needs,
  trio_needs, trio_roster, with_ali,
}

test "moves that a spreadsheet's older copy has replaced aren't lost in silence" with scenarios {
  in_office(() => {
    app = open_lanes()
    press(app, "\t1", "Every line is covered")
    expect read_file("roster.csv") == roster_with_meal("13:15,13:45")
    expect_lost_moves(app, roster_csv, ["Mona's meal at 13:15"])
  })
}

test "an undo counts as one of her moves" with scenarios {
  in_office(() => {
    app = open_lanes(first_copy, trio_needs)
    press(app, "\t>u", "Moved Mona's meal to 12:00")
    expect_lost_moves(app, trio_roster(monas_meal: "14:00,14:30"), ["Mona's meal at 12:00"])
  })
}

test "whichever copy is saved over the roster, she's told just if it lacks a move" with scenarios {
  // Each step has its keys, and where Mona's meal and Omar's prayer then start.
  steps: [(Str, Str, Str)] = [
    ("", "12:15", "13:00"),
    ("\t1", "13:15", "13:00"),
    ("\t>", "13:15", "13:15"),
    ("r", "13:15", "13:15"),
    ("u", "13:15", "13:00"),
    ("u", "12:15", "13:00"),
  ]

  last = each(0..steps.size)
  (copied, reloads) = (each(0..=last), each(false, true))
  in_office(() => {
    app = open_lanes()
    var copies = List<Text>()
    for (keys, _, _) in steps[..=last] {
      app.type_text(keys)
      wait(1s)
      copies.push(read_file("roster.csv") else panic("there's no roster"))
    }

    // It's been edited too, so that its agents and their breaks are in new places.
    theirs = copies[copied].replace(
      "Mona,shift",
      "Nour,shift,12:00,13:00,Arabic,,,\nMona,rest,12:00,12:15,,,,\nMona,shift",
    )
    write_file("roster.csv", theirs)
    lacks_meal = steps[copied].1 != steps[last].1
    lacks_prayer = steps[copied].2 != steps[last].2
    if reloads {
      app.type_text("r")
      wait(1s)
      said = screen_words(app)
      expect said.contains("Loaded")
      expect said.contains("Mona's meal at {steps[last].1}") == lacks_meal
      expect said.contains("Omar's prayer at {steps[last].2}") == lacks_prayer
    }

    app.type_text("q")
    is_printed = not reloads and (lacks_meal or lacks_prayer)
    expect app.wait_for_exit(1s) == if is_printed { 1 } else { 0 }
    expect app.terminal_output().contains("Mona,meal,{steps[last].1}") == is_printed
    expect read_file("roster.csv") == theirs
  })
}

const mona_adel: [Str] = ["Mona Adel,shift,12:00,14:00,Arabic,,", "Mona Adel,meal,12:00,12:30,,,"]

fn move_mona_adels_meal(roster: Str = roster_of(mona_adel)) -> HostProcess {
  app = open_lanes(roster, steady_needs(12, 14))
  press(app, ">", "Moved Mona Adel's meal to 12:15")
  expect read_file("roster.csv") == roster.replace("12:00,12:30", "12:15,12:45")
  app
}

test "a colleague's meal at the same time doesn't hide a lost move" with scenarios {
  first = roster_of(mona_adel) + "Omar,shift,12:00,14:00,Arabic,,\nOmar,meal,12:15,12:45,,,\n"
  in_office(() => {
    expect_lost_moves(move_mona_adels_meal(first), first, ["Mona Adel's meal at 12:15"])
  })
}

test "the agent's own coaching at the same time doesn't hide a lost move" with scenarios {
  theirs =
    roster_of([mona_adel[0], "Mona Adel,meal,13:00,13:30,,,", "Mona Adel,coaching,12:15,12:45,,,"])
  in_office(() => expect_lost_moves(move_mona_adels_meal(), theirs, ["Mona Adel's meal at 12:15"]))
}

test "a move isn't called lost because the name's case or spaces have changed" with scenarios {
  (name, reloads) = (each("MONAADEL", "MONA ADEL"), each(true, false))
  theirs = roster_of(mona_adel).replace("Mona Adel", name).replace("12:00,12:30", "12:15,12:45")
  in_office(() => {
    app = move_mona_adels_meal()
    if reloads {
      load_roster(app, theirs)
      expect screen(app).contains("{name}: meal 12:15-12:45")
    } else {
      write_file("roster.csv", theirs)
      expect_quiet_exit(app)
    }
  })
}

test "q is quiet about a move that wasn't saved, if a colleague's roster has it" with scenarios {
  in_office(() => {
    app = open_lanes(first_copy, trio_needs)
    write_file("roster.csv", with_ali(meal_moved))
    press(app, "\t>", "Not saved")
    expect read_file("roster.csv") == with_ali(meal_moved)
    expect_quiet_exit(app)
  })
}

fn with_saras_extra_hour(roster: Str) -> Text {
  roster.replace("Sara,shift,08:00,16:00", "Sara,shift,08:00,17:00")
}

test "q looks for her moves in a roster that only fits the new needs" with scenarios {
  has_move = each(true, false)
  in_office(() => {
    app = open_lanes(first_copy, trio_needs)
    press(app, "\t>", "Moved")
    write_file("needs.csv", needs_until_five)
    write_file("roster.csv", with_saras_extra_hour(if has_move { meal_moved } else { first_copy }))
    if has_move {
      expect_quiet_exit(app)
    } else {
      expect_warning_at_exit(app, meal_moved, "lacks 1 of your moves: Mona's meal at 12:15")
    }
  })
}

test "q gives the mistake in a roster that fits neither needs against those on file"
    with scenarios {
  mistake = "roster.csv: row 6: 08:00-18:00 isn't within the needs' hours, 08:00-17:00"
  in_office(() => {
    app = open_lanes(first_copy, trio_needs)
    press(app, "\t>", "Moved")
    write_file("needs.csv", needs_until_five)
    write_file("roster.csv", meal_moved.replace("Sara,shift,08:00,16:00", "Sara,shift,08:00,18:00"))
    expect_warning_at_exit(app, meal_moved, "your moves can't be found in the file: {mistake}")
    expect app.terminal_output().trim_end().ends_with(mistake)
  })
}

test "a roster that fits the needs on the screen or on file is judged just by her move"
    with scenarios {
  // The screen has 08:00-16:00. An hour of 24 or more is on the day after the needs start.
  on_file = each("gone", "broken", "8-16", "8-17", "9-15", "22-41")
  (saras_shift, fits) = each(
    ("08:00,16:00", true),
    ("08:00,17:00", on_file is "8-17" | "22-41"),
    ("23:00,07:00", on_file == "22-41"),
    ("08:00,18:00", false),
  )
  (has_move, is_saved) = (each(true, false), each(true, false))
  theirs = (if has_move { meal_moved } else { first_copy }).replace(
    "Sara,shift,08:00,16:00,Arabic",
    "Sara,shift,{saras_shift},Arabic English",
  )
  in_office(() => {
    app = open_lanes(first_copy, trio_needs)
    if is_saved { press(app, "\t>", "Moved") }
    write_file("roster.csv", theirs)
    if not is_saved { press(app, "\t>", "Not saved") }
    match on_file.split('-').filter_map(hour => hour.to_int()) {
      [from, to] => write_file("needs.csv", steady_needs(from, to))
      _ if on_file == "gone" => remove_file("needs.csv")
      else => write_file("needs.csv", "time\n")
    }

    if fits and has_move { return expect_quiet_exit(app) }
    expect_warning_at_exit(
      app,
      meal_moved,
      if not is_saved {
        "it wasn't saved"
      } else if fits {
        "lacks 1 of your moves: Mona's meal at 12:15"
      } else {
        "your moves can't be found in the file"
      },
    )
  })
}

test "moves are printed if the roster can no longer be read, unless there are none" with scenarios {
  (has_moved, ending) = (each(false, true), each("q", "SIGTERM"))
  in_office(() => {
    app = open_lanes()
    if has_moved { press(app, "\t1", "Every line is covered") }
    write_file("roster.csv", "")
    if ending == "q" { app.type_text("q") } else { app.signal(:term) }
    expect app.wait_for_exit(1s)
      == if ending == "SIGTERM" { 143 } else if has_moved { 1 } else { 0 }
    expect app.terminal_output().contains("Mona,meal,") == has_moved
  })
}

test "a note can't wipe the printed moves off the terminal" with scenarios {
  in_office(() => {
    app = open_lanes(roster_csv.replace("English,,,", "English,,,\x1b[2J"))
    write_file("roster.csv", roster_csv)
    press(app, "\t1", "Not saved")
    app.type_text("q")
    expect app.wait_for_exit(1s) == 1 and screen(app).contains("Mona,meal,13:15,13:45")
  })
}

test "the printed roster keeps its text, and has nothing that a terminal acts on" with scenarios {
  code = each(0..0xa0)
  if code is 9 | 10 | 0x20..=0x7e { return }
  in_office(() => {
    app = open_lanes(roster_csv.replace("soup", "\u{200f}شوربة\t<{Char(u8(code))}>"))
    write_file("roster.csv", roster_csv)
    app.type_text("\t1q")
    expect app.wait_for_exit(1s) == 1
    expect app.terminal_output().contains("Mona,meal,13:15,13:45,,,,\"\u{200f}شوربة\t<?>, again\"")
  })
}
