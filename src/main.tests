// These tests run the real main on a simulated machine.
import extra/tui
import server/scenarios {
  CommandResult, HostProcess, becomes_true, main_host, read_file, remove_file, run_command,
  start_command, wait, write_file,
}
import ./clock
import ./needs as needs_file
import ./office {
  needs_csv, pair_needs, pair_roster, roster_csv, roster_of, steady_needs, trio_needs, trio_roster,
}

fn in_office(story: fn()) {
  scenarios.run(
    main,
    autostart: false,
    files: [("roster.csv", roster_csv), ("needs.csv", needs_csv)],
    story,
  )
}

fn screen(app: HostProcess) -> Text {
  var pane = tui.Pane.new(80, 24, 0)
  _ = pane.push(app.terminal_output().bytes)
  pane.frame(0).text()
}

// Types the keys, and waits for the screen to show the text.
fn press(app: HostProcess, keys: Str, expected: Str) {
  app.type_text(keys)
  expect becomes_true(1s, () => screen(app).contains(expected))
}

// Starts the program on the files as they are, and waits for its title.
fn start_lanes() -> HostProcess {
  hours = needs_file.parse(read_file("needs.csv") else panic("there are no needs")).hours
  app = start_command("roster.csv needs.csv", has_terminal: true)
  press(app, "", "Break lanes  {hours.text()}")
  app
}

fn open_lanes(roster: Str = roster_csv, needs: Str = needs_csv) -> HostProcess {
  write_file("roster.csv", roster)
  write_file("needs.csv", needs)
  start_lanes()
}

fn fill_disk() { main_host().edit_disk(disk => disk.free_bytes = 0) }

fn free_disk() { main_host().edit_disk(disk => disk.free_bytes = 1_000_000) }

fn wait_until_saved(app: HostProcess) {
  expect becomes_true(6s, () => not screen(app).contains("Not saved"))
}

test "q quits, and Ctrl-C isn't a success" with scenarios {
  (key, exit_code) = each(("q", 0), ("\x03", 130))
  in_office(() => {
    app = open_lanes()
    app.type_text(key)
    expect app.wait_for_exit(1s) == exit_code
  })
}

test "a mistake is reported with its file and row" with scenarios {
  in_office(() => {
    write_file("needs.csv", needs_csv + "15:00,1,1,1\n")
    expect run_command("roster.csv needs.csv") == CommandResult {
      exit_code: 1,
      stderr: "lanes: needs.csv: row 10: the next quarter hour is 14:00\n",
    }
  })
}

test "a roster's first mistake stops the start, and at r leaves the day as it was" with scenarios {
  in_office(() => {
    app = open_lanes()
    write_file(
      "roster.csv",
      roster_csv.replace("12:15,12:45,,,", "12:15,12:45,,15:00,13:00") + "Nour,shift,,,,,,",
    )
    message = "roster.csv: row 3: window_to must be after window_from"
    expect run_command("--print roster.csv needs.csv")
      == CommandResult { exit_code: 1, stderr: "lanes: {message}\n" }
    press(app, "\tr", "Not loaded: {message}")
    expect screen(app).contains("Mona: meal 12:15-12:45")
  })
}

test "it says so if there's no terminal" with scenarios {
  in_office(() => {
    result = run_command("roster.csv needs.csv")
    expect result.exit_code == 1 and result.stderr.contains("can't use the terminal")
  })
}

fn roster_with_meal(times: Str) -> Text { roster_csv.replace("meal,12:15,12:45", "meal,{times}") }

test "each move is saved at once, and so is an undo" with scenarios {
  in_office(() => {
    app = open_lanes()
    press(app, "\t1", "Every line is covered")
    expect read_file("roster.csv") == roster_with_meal("13:15,13:45")
    press(app, "u", "Short by 30")
    expect read_file("roster.csv") == roster_csv

    press(app, "2", "Mona: meal 13:30-14:00")
    app.signal(:kill)
    press(start_lanes(), "\t", "Mona: meal 13:30-14:00")
  })
}

test "a change made elsewhere isn't overwritten, and the moves are printed instead" with scenarios {
  in_office(() => {
    app = open_lanes()
    theirs = roster_csv + "Sara,rest,13:00,13:15,,,,\n"
    write_file("roster.csv", theirs)
    press(app, "\t1", "Not saved: something else has changed roster.csv. Press r")
    expect read_file("roster.csv") == theirs
    expect_warning_at_exit(app, roster_with_meal("13:15,13:45"), "it wasn't saved")
  })
}

test "moves that a spreadsheet's older copy has replaced aren't lost in silence" with scenarios {
  in_office(() => {
    app = open_lanes()
    press(app, "\t1", "Every line is covered")
    expect read_file("roster.csv") == roster_with_meal("13:15,13:45")
    expect_lost_moves(app, roster_csv, ["Mona's meal at 13:15"])
  })
}

test "whichever copy is saved over the roster, she's told just if it lacks a move" with scenarios {
  // Each step has its keys, and where Mona's meal and Omar's prayer then start.
  steps: [(Str, Str, Str)] = [
    ("", "12:15", "13:00"),
    ("\t1", "13:15", "13:00"),
    ("\t>", "13:15", "13:15"),
    ("r", "13:15", "13:15"),
    ("u", "13:15", "13:00"),
    ("u", "12:15", "13:00"),
  ]

  last = each(0..steps.size)
  (copied, reloads) = (each(0..=last), each(false, true))
  in_office(() => {
    app = open_lanes()
    var copies = List<Text>()
    for (keys, _, _) in steps[..=last] {
      app.type_text(keys)
      wait(1s)
      copies.push(read_file("roster.csv") else panic("there's no roster"))
    }

    // It's been edited too, so that its agents and their breaks are in new places.
    theirs = copies[copied].replace(
      "Mona,shift",
      "Nour,shift,12:00,13:00,Arabic,,,\nMona,rest,12:00,12:15,,,,\nMona,shift",
    )
    write_file("roster.csv", theirs)
    lacks_meal = steps[copied].1 != steps[last].1
    lacks_prayer = steps[copied].2 != steps[last].2
    if reloads {
      app.type_text("r")
      wait(1s)
      said = screen_words(app)
      expect said.contains("Loaded")
      expect said.contains("Mona's meal at {steps[last].1}") == lacks_meal
      expect said.contains("Omar's prayer at {steps[last].2}") == lacks_prayer
    }

    app.type_text("q")
    is_printed = not reloads and (lacks_meal or lacks_prayer)
    expect app.wait_for_exit(1s) == if is_printed { 1 } else { 0 }
    expect app.terminal_output().contains("Mona,meal,{steps[last].1}") == is_printed
    expect read_file("roster.csv") == theirs
  })
}

test "moves are printed if the roster can no longer be read, unless there are none" with scenarios {
  (has_moved, ending) = (each(false, true), each("q", "SIGTERM"))
  in_office(() => {
    app = open_lanes()
    if has_moved { press(app, "\t1", "Every line is covered") }
    write_file("roster.csv", "")
    if ending == "q" { app.type_text("q") } else { app.signal(:term) }
    expect app.wait_for_exit(1s)
      == if ending == "SIGTERM" { 143 } else if has_moved { 1 } else { 0 }
    expect app.terminal_output().contains("Mona,meal,") == has_moved
  })
}

test "a note can't wipe the printed moves off the terminal" with scenarios {
  in_office(() => {
    app = open_lanes(roster_csv.replace("English,,,", "English,,,\x1b[2J"))
    write_file("roster.csv", roster_csv)
    press(app, "\t1", "Not saved")
    app.type_text("q")
    expect app.wait_for_exit(1s) == 1 and screen(app).contains("Mona,meal,13:15,13:45")
  })
}

test "the printed roster keeps its text, and has nothing that a terminal acts on" with scenarios {
  code = each(0..0xa0)
  if code is 9 | 10 | 0x20..=0x7e { return }
  in_office(() => {
    app = open_lanes(roster_csv.replace("soup", "\u{200f}شوربة\t<{Char(u8(code))}>"))
    write_file("roster.csv", roster_csv)
    app.type_text("\t1q")
    expect app.wait_for_exit(1s) == 1
    expect app.terminal_output().contains("Mona,meal,13:15,13:45,,,,\"\u{200f}شوربة\t<?>, again\"")
  })
}

test "of two leaders who move a break at once, one is saved and the other is told" with scenarios {
  in_office(() => {
    (first, second) = (start_lanes(), start_lanes())
    simulate(only: [], () => {
      first.type_text("\t1")
      second.type_text("\t2")

      // The simulation may resume a task over a second late, at each of a save's waits.
      expect becomes_true(
        30s,
        () => screen(first).contains("Moved") and screen(second).contains("Moved"),
      )
    })

    wait(1s)
    expect screen(first).contains("Not saved") != screen(second).contains("Not saved")
    kept = if screen(second).contains("Not saved") { "13:15,13:45" } else { "13:30,14:00" }
    expect read_file("roster.csv") == roster_with_meal(kept)
  })
}

test "a save that finds the disk full is tried again" with scenarios {
  in_office(() => {
    app = open_lanes()
    fill_disk()
    press(app, "\t1", "Not saved")
    expect read_file("roster.csv") == roster_csv

    free_disk()
    wait_until_saved(app)
    expect read_file("roster.csv") == roster_with_meal("13:15,13:45")
  })
}

test "moves that aren't saved are saved or printed, however the program is stopped" with scenarios {
  (has_room_again, ending) = (each(false, true), each("q", "Ctrl-C", "SIGTERM"))
  in_office(() => {
    app = open_lanes()
    fill_disk()
    press(app, "\t1", "Not saved")
    if has_room_again { free_disk() }
    match ending {
      "q" => app.type_text("q")
      "Ctrl-C" => app.type_text("\x03")
      else => app.signal(:term)
    }

    exit_code = app.wait_for_exit(1s)
    expect app.terminal_output().contains("Mona,meal,13:15,13:45") == not has_room_again
    expect read_file("roster.csv")
      == roster_with_meal(if has_room_again { "13:15,13:45" } else { "12:15,12:45" })
    expect exit_code == match ending {
      "SIGTERM" => 143
      _ if not has_room_again => 1
      "q" => 0
      else => 130
    }
  })
}

test "a save that's tried again doesn't overwrite a change made meanwhile" with scenarios {
  in_office(() => {
    app = open_lanes()
    fill_disk()
    press(app, "\t1", "Not saved")
    free_disk()
    theirs = roster_csv + "Sara,rest,13:00,13:15,,,,\n"
    write_file("roster.csv", theirs)
    expect becomes_true(6s, () => screen(app).contains("something else has changed"))
    expect read_file("roster.csv") == theirs
  })
}

test "r loads new needs, and moves can still be undone" with scenarios {
  in_office(() => {
    app = open_lanes()
    press(app, "\t1", "Every line is covered")
    write_file("needs.csv", needs_csv.replace("13:15,1,1,1", "13:15,1,2,1"))
    press(app, "r", "Short by 15")
    press(app, "u", "Short by 30")
    expect read_file("roster.csv") == roster_csv
  })
}

test "moves can still be undone when the new needs start earlier" with scenarios {
  in_office(() => {
    roster = roster_csv.replace("12:45,13:30", "11:30,13:30")
    app = open_lanes(roster)
    press(app, "\t1", "Every line is covered")
    write_file("needs.csv", needs_csv.replace("12:00,", "11:45,0,0,0\n12:00,"))
    press(app, "r", "11:45-14:00")
    press(app, "u", "Moved Mona's meal to 12:15")
    expect read_file("roster.csv") == roster
  })
}

test "r takes somebody else's roster, and later moves are saved in it" with scenarios {
  in_office(() => {
    app = open_lanes()
    theirs = roster_csv.lines()[..3].join("\n")
    write_file("roster.csv", theirs)
    press(app, "\t\t>", "Not saved")
    press(app, "ru", "There's nothing to undo.")
    expect not screen(app).contains("Not saved") and read_file("roster.csv") == theirs
    press(app, "\t<", "Mona: meal 12:00-12:30")
    expect read_file("roster.csv") == theirs.replace("12:15,12:45", "12:00,12:30")
  })
}

test "r loses nothing if a file has a mistake, or the disk is full" with scenarios {
  in_office(() => {
    app = open_lanes()
    fill_disk()
    press(app, "\t1", "Not saved")
    press(app, "r", "Loaded")
    expect screen(app).contains("Not saved") and screen(app).contains("Mona: meal 13:15-13:45")

    free_disk()
    write_file("needs.csv", "time\n")
    press(app, "r", "Not loaded: needs.csv: there's no arabic column")
    app.type_text("q")
    expect app.wait_for_exit(1s) == 0
    expect read_file("roster.csv") == roster_with_meal("13:15,13:45")
  })
}

test "p writes the day on the screen, and --print gives the same from the saved files"
    with scenarios {
  in_office(() => {
    app = open_lanes()
    press(app, "\t2p", "Everyone's day is in day-sheet.txt")
    sheet = read_file("day-sheet.txt") else panic("there's no sheet")
    expect sheet.contains("13:30-14:00  MEAL")
    expect run_command("--print roster.csv needs.csv") == CommandResult { stdout: sheet }
  })
}

test "p says so if the sheet can't be written" with scenarios {
  in_office(() => {
    app = open_lanes()
    fill_disk()
    press(app, "p", "Not printed")
    expect read_file("day-sheet.txt") is none
  })
}

test "p doesn't write over a file that was loaded" with scenarios {
  in_office(() => {
    write_file("day-sheet.txt", needs_csv)
    press(start_command("roster.csv day-sheet.txt", has_terminal: true), "p", "Not printed")
    expect read_file("day-sheet.txt") == needs_csv
  })
}

fn print_day(rows: [Str]) -> CommandResult {
  write_file("roster.csv", roster_of(rows))
  run_command("--print roster.csv needs.csv")
}

fn refused(message: Str) -> CommandResult {
  CommandResult { exit_code: 1, stderr: "lanes: roster.csv: {message}\n" }
}

// The screen as one line, for messages that wrap.
fn screen_words(app: HostProcess) -> Text { screen(app).words().list().join(" ") }

const mona_by_day = "Mona,shift,08:00,16:00,Arabic,,"
const day_off = "row 3: from and to are the same time. Leave out an agent who has the day off"

test "a day off that's written as a shift is refused" with scenarios {
  (from_hour, to_hour, times) = each(
    (0, 24, "00:00,00:00"),
    (0, 24, "24:00,00:00"),
    (0, 24, "24:00,24:00"),
    (0, 24, "0:00,00:00:00"),
    (8, 20, "00:00,00:00"),
    (6, 30, "06:00,06:00"),
  )
  in_office(() => {
    write_file("needs.csv", steady_needs(from_hour, to_hour))
    expect print_day([mona_by_day, "Karim,shift,{times},Arabic,,"]) == refused(day_off)
  })
}

test "at r, a day off hides no shortage, and 00:00 to 24:00 is a whole day" with scenarios {
  in_office(() => {
    app = open_lanes(roster_of([mona_by_day]), steady_needs(0, 24))
    press(app, "", "Short by 960 agent-minutes")

    write_file("roster.csv", roster_of([mona_by_day, "Karim,shift,00:00,00:00,Arabic,,"]))
    press(app, "r", "Not loaded")
    expect screen_words(app).contains("Not loaded: roster.csv: {day_off}")
    expect screen(app).contains("Short by 960 agent-minutes")

    write_file("roster.csv", roster_of([mona_by_day, "Karim,shift,16:00,00:00,Arabic,,"]))
    press(app, "r", "Short by 480 agent-minutes")
    write_file("roster.csv", roster_of([mona_by_day, "Karim,shift,00:00,24:00,Arabic,,"]))
    press(app, "r", "Every line is covered")
  })
}

test "a break from a time to the same time is refused, with no word of a day off" with scenarios {
  in_office(() => {
    write_file("needs.csv", steady_needs(0, 24))
    expect print_day(["Karim,shift,00:00,24:00,Arabic,,", "Karim,meal,00:00,00:00,,,"])
      == refused("row 3: from and to are the same time")
  })
}

test "a name that's written with and without a space doesn't cover two lines" with scenarios {
  in_office(() => {
    write_file("needs.csv", steady_needs(12, 14, need: "1,1,0"))
    shift = "shift,12:00,14:00,Arabic English,,"
    expect print_day(["Abdel Rahman,{shift}", "AbdelRahman,{shift}"])
      == refused("row 3: AbdelRahman already has a shift")
    expect print_day(["عبد الرحمن,{shift}", "عبدالرحمن,{shift}"])
      == refused("row 3: عبدالرحمن already has a shift")

    two = print_day(["Abdel Rahman,{shift}", "Abdel-Rahman,{shift}"])
    expect two.exit_code == 0 and two.stdout.contains("Every line is covered")
    expect two.stdout.lines().has("Abdel Rahman") and two.stdout.lines().has("Abdel-Rahman")
  })
}

test "a break under the other spelling is his, and is saved as it was spelled" with scenarios {
  in_office(() => {
    write_file("needs.csv", steady_needs(12, 14))
    shift = "Abdel Rahman,shift,12:00,14:00,Arabic,,"
    expect print_day(["Abdelrahman,meal,12:00,12:30,,,", shift]) == CommandResult {
      stdout: """
        Break lanes for 12:00-14:00

        Abdel Rahman
          Shift 12:00-14:00, speaks Arabic
          12:00-12:30  MEAL
          12:30-14:00  Arabic calls

        Short by 30 agent-minutes
          12:00-12:30  Arabic is 1 short

        """,
    }

    app = start_lanes()
    press(app, ">", "Abdel Rahman: meal 12:15-12:45")
    expect read_file("roster.csv") == roster_of(["Abdelrahman,meal,12:15,12:45,,,", shift])
    app.type_text("q")
    expect app.wait_for_exit(1s) == 0
  })
}

const mona_adel: [Str] = ["Mona Adel,shift,12:00,14:00,Arabic,,", "Mona Adel,meal,12:00,12:30,,,"]

fn move_mona_adels_meal(roster: Str = roster_of(mona_adel)) -> HostProcess {
  app = open_lanes(roster, steady_needs(12, 14))
  press(app, ">", "Moved Mona Adel's meal to 12:15")
  expect read_file("roster.csv") == roster.replace("12:00,12:30", "12:15,12:45")
  app
}

test "a colleague's meal at that time doesn't hide a lost move" with scenarios {
  first = roster_of(mona_adel) + "Omar,shift,12:00,14:00,Arabic,,\nOmar,meal,12:15,12:45,,,\n"
  in_office(() => {
    expect_lost_moves(move_mona_adels_meal(first), first, ["Mona Adel's meal at 12:15"])
  })
}

test "nor does the agent's own coaching" with scenarios {
  theirs =
    roster_of([mona_adel[0], "Mona Adel,meal,13:00,13:30,,,", "Mona Adel,coaching,12:15,12:45,,,"])
  in_office(() => expect_lost_moves(move_mona_adels_meal(), theirs, ["Mona Adel's meal at 12:15"]))
}

test "a move isn't called lost because the name's case or spaces have changed" with scenarios {
  (name, reloads) = (each("MONAADEL", "MONA ADEL"), each(true, false))
  theirs = roster_of(mona_adel).replace("Mona Adel", name).replace("12:00,12:30", "12:15,12:45")
  in_office(() => {
    app = move_mona_adels_meal()
    if reloads {
      load_roster(app, theirs)
      expect screen(app).contains("{name}: meal 12:15-12:45")
    } else {
      write_file("roster.csv", theirs)
      expect_quiet_exit(app)
    }
  })
}

test "pins aren't saved, and r keeps them even when undo's history goes" with scenarios {
  (edit_to_roster, is_kept) = each(("", true), ("\n", true), ("Sara,rest,13:00,13:15,,,,\n", false))
  in_office(() => {
    app = open_lanes()
    press(app, "\tx", "Mona: meal 12:15-12:45, pinned")
    expect read_file("roster.csv") == roster_csv

    press(app, ">", "Moved")
    write_file("roster.csv", roster_with_meal("12:30,13:00") + edit_to_roster)
    press(app, "r", "Loaded")
    expect screen(app).contains("Mona: meal 12:30-13:00, pinned")
    press(app, "u", if is_kept { "Moved Mona's meal" } else { "There's nothing to undo." })
  })
}

const meal_at_noon = pair_roster(["Mona,meal,12:00,12:30,,,"])

test "a proposal is saved at Enter, and not before" with scenarios {
  in_office(() => {
    app = open_lanes(meal_at_noon, pair_needs(["13:30-14:00"]))
    press(app, "\ta", "Move 1 break: short by 0 agent-minutes, down from 30.")
    expect screen(app).contains("Mona: meal 12:00 to 13:30")
    press(app, ">\x1b", "Short by 30")
    press(app, "u", "There's nothing to undo.")
    expect read_file("roster.csv") == meal_at_noon

    press(app, "a\r", "Every line is covered")
    expect read_file("roster.csv") == pair_roster(["Mona,meal,13:30,14:00,,,"])
    press(app, "a", "There are no shortages.")
  })
}

test "a proposal that's open isn't saved, however the program is stopped" with scenarios {
  (key, exit_code) = each(("q", 0), ("\x03", 130), ("SIGTERM", 143))
  in_office(() => {
    app = open_lanes(meal_at_noon, pair_needs(["13:30-14:00"]))
    press(app, "a", "Move 1 break")
    if key == "SIGTERM" { app.signal(:term) } else { app.type_text(key) }
    expect app.wait_for_exit(1s) == exit_code and read_file("roster.csv") == meal_at_noon
  })
}

test "breaks that trade places are saved together, and undone together" with scenarios {
  first =
    pair_roster(["Mona,prayer,12:00,12:15,,12:00,12:30", "Mona,meal,12:15,12:45,,11:45,12:45"])
  traded =
    pair_roster(["Mona,prayer,12:15,12:30,,12:00,12:30", "Mona,meal,11:45,12:15,,11:45,12:45"])
  undo_keys = each("u", "ru")
  in_office(() => {
    app = open_lanes(first, pair_needs(["11:45-12:30"]))
    press(app, "a\r", "Moved 2 breaks")
    expect read_file("roster.csv") == traded
    press(app, undo_keys, "Put back 2 breaks")
    app.type_text("q")
    expect app.wait_for_exit(1s) == 0 and read_file("roster.csv") == first
  })
}

const two_prayers =
  pair_roster(["Mona,prayer,12:00,12:15,,12:00,12:30", "Omar,prayer,12:15,12:30,,12:15,12:45"])

const two_prayers_moved =
  pair_roster(["Mona,prayer,12:15,12:30,,12:00,12:30", "Omar,prayer,12:30,12:45,,12:15,12:45"])

fn propose_two_prayers() -> HostProcess {
  app = open_lanes(two_prayers, pair_needs(["12:15-12:45"]))
  press(app, "a", "Move 2 breaks: short by 0 agent-minutes")
  app
}

test "a pinned break doesn't make way for another, even after r" with scenarios {
  in_office(() => {
    app = open_lanes(two_prayers, pair_needs(["12:15-12:45"]))
    press(app, "\t\txa", "No arrangement was found that helps.")
    press(app, "r", "Loaded")
    press(app, "a", "No arrangement was found that helps.")
    expect read_file("roster.csv") == two_prayers

    press(app, "xa\r", "Every line is covered")
    expect read_file("roster.csv") == two_prayers_moved
  })
}

test "each of a proposal's breaks counts as a move that can be lost" with scenarios {
  in_office(() => {
    app = propose_two_prayers()
    press(app, "\r", "Moved 2 breaks")
    expect read_file("roster.csv") == two_prayers_moved
    expect_lost_moves(app, two_prayers, ["Mona's prayer at 12:15", "Omar's prayer at 12:30"])
  })
}

test "a proposal doesn't overwrite a change that's made while it's open" with scenarios {
  in_office(() => {
    app = propose_two_prayers()
    theirs = two_prayers + "Omar,rest,15:00,15:15,,,\n"
    write_file("roster.csv", theirs)
    press(app, "\r", "Not saved: something else has changed roster.csv.")
    expect read_file("roster.csv") == theirs
  })
}

test "a proposal that finds the disk full is saved whole once there's room" with scenarios {
  in_office(() => {
    app = propose_two_prayers()
    fill_disk()
    press(app, "\r", "Not saved")
    expect read_file("roster.csv") == two_prayers

    free_disk()
    wait_until_saved(app)
    expect read_file("roster.csv") == two_prayers_moved
  })
}

test "a save that's tried again while a proposal is open has none of its moves" with scenarios {
  in_office(() => {
    app = open_lanes(meal_at_noon, pair_needs(["13:30-14:00"]))
    fill_disk()
    press(app, "\t>a", "Mona: meal 12:15 to 13:30")
    expect screen(app).contains("Not saved")

    free_disk()
    wait_until_saved(app)
    expect read_file("roster.csv") == pair_roster(["Mona,meal,12:15,12:45,,,"])
    expect screen(app).contains("Move 1 break")
  })
}

test "whatever fails, the roster has all of a proposal or none of it" with scenarios {
  in_office(() => {
    app = propose_two_prayers()
    simulate(() => {
      for key in ["\r", "u"] {
        app.type_text(key)
        wait(1s)
        saved = read_file("roster.csv")
        expect saved == two_prayers or saved == two_prayers_moved
      }
    })
  })
}

const swapped = trio_roster(monas_meal: "13:00,13:30", omars_meal: "12:00,12:30")

fn question(name: Str) -> Text {
  "Swap {name}'s meal with which break? Select it and press s."
}

fn mark_monas_meal() -> HostProcess {
  app = open_lanes(first_copy, trio_needs)
  press(app, "\ts", question("Mona"))
  expect screen(app).contains("Short by 30")
  app
}

fn swap_meals() -> HostProcess {
  app = mark_monas_meal()
  press(app, "\t", "Omar: meal 13:00-13:30")
  expect screen(app).contains(question("Mona")) and read_file("roster.csv") == first_copy
  press(app, "s", "Swapped Mona's meal and Omar's meal: fills 30 min.")
  app
}

test "a swap is saved, leaves the cursor where it is, and is undone by one u" with scenarios {
  in_office(() => {
    app = swap_meals()
    shown = screen(app)
    expect shown.contains("Every line is covered") and not shown.contains("which break?")
    expect shown.contains("> Omar") and shown.contains("13:00  Arabic has")
    expect read_file("roster.csv") == swapped

    press(app, "u", "Put back 2 breaks: opens 30 min.")
    expect read_file("roster.csv") == first_copy
    press(app, "u", "There's nothing to undo.")
  })
}

test "a swap back restores the roster, and can be undone after r" with scenarios {
  in_office(() => {
    app = swap_meals()
    press(app, "\t\ts\ts", "Swapped Omar's meal and Mona's meal: opens 30 min.")
    expect read_file("roster.csv") == first_copy
    press(app, "ru", "Every line is covered")
    expect read_file("roster.csv") == swapped
  })
}

test "once a mark is dropped, the next s makes a new one" with scenarios {
  key = each("s", "\x1b", "r")
  in_office(() => {
    app = mark_monas_meal()
    app.type_text(key)
    expect becomes_true(1s, () => not screen(app).contains("which break?"))
    press(app, "\ts", question("Omar"))
    expect read_file("roster.csv") == first_copy
  })
}

test "s on no break keeps the mark, and s partway through one takes its start" with scenarios {
  (home, right) = ("\x1b[H", "\x1b[C")
  in_office(() => {
    app = mark_monas_meal()
    press(app, "{home}s", "There's no break under the cursor. Tab selects one.")
    press(app, "\t\t{right}s", "Swapped")
    expect screen(app).contains("13:15  Arabic has") and read_file("roster.csv") == swapped
  })
}

test "a swap is undone in its turn among other moves" with scenarios {
  in_office(() => {
    app = mark_monas_meal()
    press(app, ">", "Moved Mona's meal to 12:15")
    press(app, "\ts\ts", "Swapped Omar's meal and Mona's meal: fills 15 min.")
    expect read_file("roster.csv")
      == trio_roster(monas_meal: "13:00,13:30", omars_meal: "12:15,12:45")
    press(app, "u", "Put back 2 breaks")
    expect read_file("roster.csv") == trio_roster(monas_meal: "12:15,12:45")
    press(app, "u", "Moved Mona's meal to 12:00")
    expect read_file("roster.csv") == first_copy
  })
}

test "each of a swap's breaks counts as a move that can be lost" with scenarios {
  in_office(() => {
    app = swap_meals()
    expect read_file("roster.csv") == swapped
    expect_lost_moves(app, first_copy, ["Mona's meal at 13:00", "Omar's meal at 12:00"])
  })
}

test "a swap doesn't overwrite a change that's made between the two presses" with scenarios {
  in_office(() => {
    app = mark_monas_meal()
    theirs = first_copy + "Sara,rest,15:00,15:15,,,\n"
    write_file("roster.csv", theirs)
    press(app, "\ts", "Not saved: something else has changed roster.csv.")
    expect read_file("roster.csv") == theirs
  })
}

test "a swap that finds the disk full is saved whole later, which keeps a new mark" with scenarios {
  in_office(() => {
    app = mark_monas_meal()
    fill_disk()
    press(app, "\ts", "Not saved")
    press(app, "\ts", question("Mona"))
    expect read_file("roster.csv") == first_copy

    free_disk()
    wait_until_saved(app)
    expect read_file("roster.csv") == swapped and screen(app).contains(question("Mona"))
  })
}

test "whatever fails, the roster has all of a swap or none of it" with scenarios {
  in_office(() => {
    app = mark_monas_meal()
    simulate(() => {
      for keys in ["\ts", "u"] {
        app.type_text(keys)
        wait(1s)
        saved = read_file("roster.csv")
        expect saved == first_copy or saved == swapped
      }
    })
  })
}

const first_copy = trio_roster()
const meal_moved = trio_roster(monas_meal: "12:15,12:45")
const loaded = "Loaded the roster and the needs again."

fn with_rows_reversed(roster: Str) -> Text { roster_of(roster.lines()[1..].reversed()) }

// Saves another version over the roster and presses r, which has to say just that.
fn load_roster(app: HostProcess, roster: Str, message: Str = loaded) {
  write_file("roster.csv", roster)
  app.type_text("r")
  wait(1s)
  rows = screen(app).trim_end().lines().map(row => Text(row.trim()))
  expect rows[..rows.size - 1].join(" ").ends_with(message)
}

// Tabs through that many breaks, and returns what the screen says of those that are pinned.
fn pinned_breaks(app: HostProcess, count: Size) -> List<Text> {
  var pinned = List<Text>()
  for _ in 0..count {
    app.type_text("\t")
    wait(1s)
    for row in screen(app).lines() {
      if row.trim().strip_suffix(", pinned") is some(pause) { pinned.push(pause) }
    }
  }

  pinned
}

fn expect_quiet_exit(app: HostProcess) {
  before = read_file("roster.csv")
  app.type_text("q")
  expect app.wait_for_exit(1s) == 0 and read_file("roster.csv") == before
  expect screen(app).is_blank()
}

// `hers` is the roster with her moves, which has to be printed.
fn expect_warning_at_exit(app: HostProcess, hers: Str, warning: Str) {
  before = read_file("roster.csv")
  app.type_text("q")
  expect app.wait_for_exit(1s) == 1 and read_file("roster.csv") == before
  output = app.terminal_output()
  expect hers.lines().all(row => output.contains(row)) and output.contains(warning)
}

// Saves another version over the roster. Whether she then presses r or q, it has to name just these
// moves.
fn expect_lost_moves(app: HostProcess, theirs: Str, moves: [Str]) {
  hers = read_file("roster.csv") else panic("there's no roster")
  lacks = "lacks {moves.size} of your moves: {moves.join(", ")}"
  if each("r", "q") == "r" {
    return load_roster(app, theirs, "{loaded} The roster {lacks}.")
  }

  write_file("roster.csv", theirs)
  expect_warning_at_exit(app, hers, lacks)
}

fn move_pin_and_sort() -> HostProcess {
  app = open_lanes(first_copy, trio_needs)
  press(app, "\t>x", "Pinned")
  load_roster(app, with_rows_reversed(meal_moved))
  app
}

test "sorted rows give the lanes their order, and keep her pin and her undo" with scenarios {
  in_office(() => {
    app = move_pin_and_sort()
    expect screen(app).lines()[2..5].map(row => row[2..6]) == ["Sara", "Omar", "Mona"]
    expect pinned_breaks(app, 2) == ["Mona: meal 12:15-12:45"]
    press(app, "a", "No arrangement was found that helps.")
    press(app, "u", "Moved Mona's meal to 12:00")
    expect read_file("roster.csv") == with_rows_reversed(first_copy)
  })
}

test "a move from before the rows were sorted is still looked for" with scenarios {
  in_office(() => {
    app = move_pin_and_sort()
    write_file("roster.csv", first_copy)
    warning = "lacks 1 of your moves: Mona's meal at 12:15"
    expect_warning_at_exit(app, with_rows_reversed(meal_moved), warning)
  })
}

test "when like breaks exchange rows, the pin and the undo stay with their break" with scenarios {
  early = "Mona,coaching,10:00,10:30,,,\n"
  moved = "Mona,coaching,10:15,10:45,,,\n"
  late = "Mona,coaching,14:00,14:30,,,\n"
  in_office(() => {
    app = open_lanes(first_copy + early + late, trio_needs)
    press(app, "\t>x", "Pinned")
    load_roster(app, first_copy + late + moved)
    expect pinned_breaks(app, 4) == ["Mona: coaching 10:15-10:45"]
    press(app, "u", "Moved Mona's coaching to 10:00")
    expect read_file("roster.csv") == first_copy + late + early
  })
}

test "a change between a sort and r isn't saved, but costs her nothing that was" with scenarios {
  (keys, unsaved) = each(("\t>", "Omar's meal at 13:15"), ("u", "Mona's meal at 12:00"))
  undoes = each(false, true)
  in_office(() => {
    app = open_lanes(first_copy, trio_needs)
    press(app, "\t>", "Moved")
    sorted = with_rows_reversed(meal_moved)
    write_file("roster.csv", sorted)
    press(app, keys, "Not saved")
    expect read_file("roster.csv") == sorted

    load_roster(app, sorted, "{loaded} The roster lacks 1 of your moves: {unsaved}.")
    if undoes {
      press(app, "u", "Moved Mona's meal to 12:00")
      expect read_file("roster.csv") == with_rows_reversed(first_copy)
      press(app, "u", "There's nothing to undo.")
    } else {
      expect_lost_moves(app, first_copy, ["Mona's meal at 12:15"])
    }
  })
}

fn with_ali(roster: Str) -> Text {
  roster.replace("Mona,shift", "Ali,shift,08:00,16:00,Arabic,,\nMona,shift")
}

test "adding an agent unpins nothing" with scenarios {
  in_office(() => {
    app = open_lanes(first_copy, trio_needs)
    press(app, "\tx", "Pinned")
    load_roster(app, with_ali(first_copy))
    expect pinned_breaks(app, 2) == ["Mona: meal 12:00-12:30"]
    press(app, "a", "No arrangement was found that helps.")
  })
}

test "r names a pin whose break has gone, and keeps the others" with scenarios {
  theirs = each(trio_roster(monas_meal: "14:00,14:30"), roster_of(first_copy.lines()[3..]))
  in_office(() => {
    app = open_lanes(first_copy, trio_needs)
    press(app, "\tx\tx", "Pinned Omar's meal")
    load_roster(app, theirs, "{loaded} Dropped 1 pin: Mona's meal at 12:00.")
    expect pinned_breaks(app, theirs.count("meal")) == ["Omar: meal 13:00-13:30"]

    load_roster(app, first_copy)
    expect pinned_breaks(app, 2) == ["Omar: meal 13:00-13:30"]
  })
}

test "r names up to six dropped pins, after any lost moves" with scenarios {
  (count, ending) = each((6, "."), (7, ", …."))
  rests =
    List.filled_by(count, at => "Mona,rest,{clock.label(33 + at)},{clock.label(34 + at)},,,\n")
  named = List.filled_by(6, at => "Mona's rest at {clock.label(33 + at)}").join(", ")
  lost = "The roster lacks 1 of your moves: Mona's meal at 12:15."
  in_office(() => {
    app = open_lanes(first_copy + rests.join(""), trio_needs)
    press(app, "\tx".repeat(count) + "\t>", "Moved")
    load_roster(app, first_copy, "{loaded} {lost} Dropped {count} pins: {named}{ending}")
  })
}

// What a colleague may do to a row of the roster.
type RowEdit = keep | remove | rename | change_kind | start_later | end_earlier | drop_window

// A new name or the removal of a shift goes for the agent's breaks too, which are below it.
fn with_row_edits(roster: Str, edits: [RowEdit]) -> Text {
  var rows: List<Text> = [], name: Text? = none
  for at, row in roster.lines()[1..] {
    var cells = row.split(',').map(cell => Text(cell))
    if cells[1] == "shift" {
      name = match edits[at] {
        :remove if at > 0 => none
        :rename => "Other {cells[0]}"
        else => cells[0].upper_ascii()
      }
    } else {
      from = clock.parse(cells[2]) else panic("not a time")
      is_long = clock.label(from + 1) != cells[3]
      match edits[at] {
        :remove => continue
        :change_kind => cells[1] = if cells[1] == "rest" { "meal" } else { "rest" }
        :start_later if is_long => cells[2] = clock.label(from + 1)
        :end_earlier => cells[3] = clock.label(from + 1)
        :drop_window => (cells[5], cells[6]) = ("", "")
        else => {}
      }
    }

    cells[0] = name else continue
    rows.push(cells.join(","))
  }

  roster_of(rows.reversed().map(row => row[..]))
}

test "whatever is edited, a pin stays on the same agent, kind and start, or r names it" (
  drawn: office.SmallDay,
  tabs: [office.Length; 5],
  edits: [RowEdit; 16],
  starts_earlier: Bool,
) with scenarios {
  day = drawn.loaded()
  theirs = with_row_edits(drawn.roster_csv(), edits)
  hour = day.hours().start / 4
  in_office(() => {
    app = open_lanes(drawn.roster_csv(), steady_needs(hour, hour + 4))
    press(app, tabs.map(count => "\t".repeat(count) + "x").join(""), "Break lanes")
    pinned = pinned_breaks(app, day.agents.sum(owner => owner.breaks.size))

    if starts_earlier { write_file("needs.csv", steady_needs(hour + 12, hour + 28)) }
    load_roster(app, theirs, "")
    said = screen_words(app)
    still_pinned = pinned_breaks(app, theirs.lines().size - 1 - theirs.count(",shift,"))
    var dropped = 0
    for shown in pinned {
      [_, lane, kind, times, ..] = shown.words().list() else panic("not a break")
      (number, start) = (lane.trim_suffix(":"), times[..5])
      is_there = theirs.contains("AGENT {number},{kind},{start}")
      expect still_pinned.any(now => now.starts_with("AGENT {number}: {kind} {start}")) == is_there
      expect said.contains("Agent {number}'s {kind} at {start}") == not is_there
      if not is_there { dropped += 1 }
    }

    expect said.contains(loaded) and still_pinned.size == pinned.size - dropped
    expect said.contains("Dropped {dropped} pin") == (dropped > 0)
  })
}

const needs_until_five = trio_needs + "16:00,1,0,0\n16:15,1,0,0\n16:30,1,0,0\n16:45,1,0,0\n"

fn with_saras_extra_hour(roster: Str) -> Text {
  roster.replace("Sara,shift,08:00,16:00", "Sara,shift,08:00,17:00")
}

test "q looks for her moves in a roster that only fits the new needs" with scenarios {
  has_move = each(true, false)
  in_office(() => {
    app = open_lanes(first_copy, trio_needs)
    press(app, "\t>", "Moved")
    write_file("needs.csv", needs_until_five)
    write_file("roster.csv", with_saras_extra_hour(if has_move { meal_moved } else { first_copy }))
    if has_move {
      expect_quiet_exit(app)
    } else {
      expect_warning_at_exit(app, meal_moved, "lacks 1 of your moves: Mona's meal at 12:15")
    }
  })
}

test "q is quiet about a move that wasn't saved, if a colleague's roster has it" with scenarios {
  in_office(() => {
    app = open_lanes(first_copy, trio_needs)
    write_file("roster.csv", with_ali(meal_moved))
    press(app, "\t>", "Not saved")
    expect read_file("roster.csv") == with_ali(meal_moved)
    expect_quiet_exit(app)
  })
}

test "a roster that fits the needs on the screen or on file is judged just by her move"
    with scenarios {
  // The screen has 08:00-16:00. An hour of 24 or more is on the day after the needs start.
  on_file = each("gone", "broken", "8-16", "8-17", "9-15", "22-41")
  (saras_shift, fits) = each(
    ("08:00,16:00", true),
    ("08:00,17:00", on_file is "8-17" | "22-41"),
    ("23:00,07:00", on_file == "22-41"),
    ("08:00,18:00", false),
  )
  (has_move, is_saved) = (each(true, false), each(true, false))
  theirs = (if has_move { meal_moved } else { first_copy }).replace(
    "Sara,shift,08:00,16:00,Arabic",
    "Sara,shift,{saras_shift},Arabic English",
  )
  in_office(() => {
    app = open_lanes(first_copy, trio_needs)
    if is_saved { press(app, "\t>", "Moved") }
    write_file("roster.csv", theirs)
    if not is_saved { press(app, "\t>", "Not saved") }
    match on_file.split('-').filter_map(hour => hour.to_int()) {
      [from, to] => write_file("needs.csv", steady_needs(from, to))
      _ if on_file == "gone" => remove_file("needs.csv")
      else => write_file("needs.csv", "time\n")
    }

    if fits and has_move { return expect_quiet_exit(app) }
    expect_warning_at_exit(
      app,
      meal_moved,
      if not is_saved {
        "it wasn't saved"
      } else if fits {
        "lacks 1 of your moves: Mona's meal at 12:15"
      } else {
        "your moves can't be found in the file"
      },
    )
  })
}

test "two agents don't exchange lines when a third goes to French" with scenarios {
  in_office(() => {
    write_file("needs.csv", "time,arabic,english,french\n09:45,1,1,0\n10:00,1,2,1\n")
    expect print_day([
      "Mona,shift,09:45,10:15,Arabic French,,",
      "Omar,shift,09:45,10:15,Arabic English,,",
      "Sara,shift,09:45,10:15,Arabic English,,",
    ])
      == CommandResult {
        stdout: """
          Break lanes for 09:45-10:15

          Mona
            Shift 09:45-10:15, speaks Arabic, French
            09:45-10:00  Arabic calls
            10:00-10:15  French calls

          Omar
            Shift 09:45-10:15, speaks Arabic, English
            09:45-10:15  English calls

          Sara
            Shift 09:45-10:15, speaks Arabic, English
            09:45-10:15  Arabic calls

          Short by 15 agent-minutes
            10:00-10:15  English is 1 short

          """,
      }
  })
}

test "an undo is saved already if an older copy has put the break back" with scenarios {
  in_office(() => {
    app = open_lanes(first_copy, trio_needs)
    press(app, "\t>", "Moved")
    write_file("roster.csv", first_copy)
    press(app, "u", "Moved Mona's meal to 12:00")
    expect not screen(app).contains("Not saved")
    expect_quiet_exit(app)
  })
}

test "so is a move that somebody else made first, and the next is saved as usual" with scenarios {
  in_office(() => {
    app = open_lanes(first_copy, trio_needs)
    write_file("roster.csv", meal_moved)
    press(app, "\t>", "Moved Mona's meal to 12:15")
    expect not screen(app).contains("Not saved")
    press(app, ">", "Moved Mona's meal to 12:30")
    expect read_file("roster.csv") == trio_roster(monas_meal: "12:30,13:00")
  })
}

test "midnight to midnight reads 00:00-24:00, and other midnights read 00:00" with scenarios {
  in_office(() => {
    write_file("needs.csv", steady_needs(0, 24))
    printed = print_day(["Mona,shift,00:00,24:00,Arabic,,", "Omar,shift,16:00,24:00,Arabic,,"])
    expect printed.stdout == """
      Break lanes for 00:00-24:00

      Mona
        Shift 00:00-24:00, speaks Arabic
        00:00-24:00  Arabic calls

      Omar
        Shift 16:00-00:00, speaks Arabic
        16:00-00:00  Arabic calls

      Every line is covered.

      """
    press(start_lanes(), "", "Break lanes  00:00-24:00")
  })
}

test "p prints the day on the screen, even if the files have changed since" with scenarios {
  in_office(() => {
    app = open_lanes(first_copy, trio_needs)
    before = run_command("--print roster.csv needs.csv").stdout
    write_file("roster.csv", with_ali(meal_moved))
    write_file("needs.csv", needs_until_five)
    press(app, "p", "ready for the printer")
    expect read_file("day-sheet.txt") == before
  })
}

test "an undo counts as one of her moves" with scenarios {
  in_office(() => {
    app = open_lanes(first_copy, trio_needs)
    press(app, "\t>u", "Moved Mona's meal to 12:00")
    expect_lost_moves(app, trio_roster(monas_meal: "14:00,14:30"), ["Mona's meal at 12:00"])
  })
}

test "names that differ by a hamza are two agents" with scenarios {
  in_office(() => {
    write_file("needs.csv", steady_needs(12, 14, need: "2,0,0"))
    shift = "shift,12:00,14:00,Arabic,,"
    expect print_day(["أحمد,{shift}", "احمد,{shift}"]).stdout.contains("Every line is covered")
  })
}
