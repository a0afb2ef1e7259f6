// Runs the real main on a simulated machine. These helpers also serve the main_*.tests files, which
// have a subject each.
import extra/tui
import server/scenarios {
  CommandResult, HostProcess, becomes_true, main_host, read_file, run_command, start_command, wait,
  write_file,
}
import ./needs as needs_file
import ./office { needs_csv, roster_csv, roster_of }

pub fn in_office(story: fn()) {
  scenarios.run(
    main,
    autostart: false,
    files: [("roster.csv", roster_csv), ("needs.csv", needs_csv)],
    story,
  )
}

pub fn screen(app: HostProcess) -> Text {
  var pane = tui.Pane.new(80, 24, 0)
  _ = pane.push(app.terminal_output().bytes)
  pane.frame(0).text()
}

// The screen as one line, for messages that wrap.
pub fn screen_words(app: HostProcess) -> Text { screen(app).words().list().join(" ") }

// Types the keys, and waits for the screen to show the text.
pub fn press(app: HostProcess, keys: Str, expected: Str) {
  app.type_text(keys)
  expect becomes_true(1s, () => screen(app).contains(expected))
}

// Starts the program on the files as they are, and waits for its title.
pub fn start_lanes() -> HostProcess {
  hours = needs_file.parse(read_file("needs.csv") else panic("there are no needs")).hours
  app = start_command("roster.csv needs.csv", has_terminal: true)
  press(app, "", "Break lanes  {hours.text()}")
  app
}

pub fn open_lanes(roster: Str = roster_csv, needs: Str = needs_csv) -> HostProcess {
  write_file("roster.csv", roster)
  write_file("needs.csv", needs)
  start_lanes()
}

pub fn print_day(rows: [Str]) -> CommandResult {
  write_file("roster.csv", roster_of(rows))
  run_command("--print roster.csv needs.csv")
}

pub fn fill_disk() { main_host().edit_disk(disk => disk.free_bytes = 0) }

pub fn free_disk() { main_host().edit_disk(disk => disk.free_bytes = 1_000_000) }

pub fn wait_until_saved(app: HostProcess) {
  expect becomes_true(6s, () => not screen(app).contains("Not saved"))
}

pub const loaded = "Loaded the roster and the needs again."

// Saves another version over the roster and presses r, which has to say just that.
pub fn load_roster(app: HostProcess, roster: Str, message: Str = loaded) {
  write_file("roster.csv", roster)
  app.type_text("r")
  wait(1s)
  rows = screen(app).trim_end().lines().map(row => Text(row.trim()))
  expect rows[..rows.size - 1].join(" ").ends_with(message)
}

pub fn expect_quiet_exit(app: HostProcess) {
  before = read_file("roster.csv")
  app.type_text("q")
  expect app.wait_for_exit(1s) == 0 and read_file("roster.csv") == before
  expect screen(app).is_blank()
}

// `hers` is the roster with her moves, which has to be printed.
pub fn expect_warning_at_exit(app: HostProcess, hers: Str, warning: Str) {
  before = read_file("roster.csv")
  app.type_text("q")
  expect app.wait_for_exit(1s) == 1 and read_file("roster.csv") == before
  output = app.terminal_output()
  expect hers.lines().all(row => output.contains(row)) and output.contains(warning)
}

// Saves another version over the roster. Whether she then presses r or q, it has to name just these
// moves.
pub fn expect_lost_moves(app: HostProcess, theirs: Str, moves: [Str]) {
  hers = read_file("roster.csv") else panic("there's no roster")
  lacks = "lacks {moves.size} of your moves: {moves.join(", ")}"
  if each("r", "q") == "r" {
    return load_roster(app, theirs, "{loaded} The roster {lacks}.")
  }

  write_file("roster.csv", theirs)
  expect_warning_at_exit(app, hers, lacks)
}

test "q quits, and Ctrl-C isn't a success" with scenarios {
  (key, exit_code) = each(("q", 0), ("\x03", 130))
  in_office(() => {
    app = open_lanes()
    app.type_text(key)
    expect app.wait_for_exit(1s) == exit_code
  })
}

test "it says so if there's no terminal" with scenarios {
  in_office(() => {
    result = run_command("roster.csv needs.csv")
    expect result.exit_code == 1 and result.stderr.contains("can't use the terminal")
  })
}
