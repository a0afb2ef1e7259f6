// These tests run the real main on a simulated machine.
import extra/tui
import server/scenarios {
  CommandResult, HostProcess, becomes_true, run_command, start_command, write_file,
}
import ./office { needs_csv, roster_csv }

fn in_office(story: fn()) {
  scenarios.run(
    main,
    autostart: false,
    files: [("roster.csv", roster_csv), ("needs.csv", needs_csv)],
    story,
  )
}

fn screen(app: HostProcess) -> Text {
  var pane = tui.Pane.new(80, 24, 0)
  _ = pane.push(app.terminal_output().bytes)
  pane.frame(0).text()
}

// Types the keys, and waits for the screen to show the text.
fn press(app: HostProcess, keys: Str, expected: Str) {
  app.type_text(keys)
  expect becomes_true(1s, () => screen(app).contains(expected))
}

fn open_lanes() -> HostProcess {
  app = start_command("roster.csv needs.csv", has_terminal: true)
  press(app, "", "12:00-14:00")
  app
}

test "q quits, and Ctrl-C isn't a success" with scenarios {
  (key, exit_code) = each(("q", 0), ("\x03", 130))
  in_office(() => {
    app = open_lanes()
    app.type_text(key)
    expect app.wait_for_exit(1s) == exit_code
  })
}

test "a mistake is reported with its file and row" with scenarios {
  in_office(() => {
    write_file("needs.csv", needs_csv + "15:00,1,1,1\n")
    expect run_command("roster.csv needs.csv") == CommandResult {
      exit_code: 1,
      stderr: "lanes: needs.csv: row 10: the next quarter hour is 14:00\n",
    }
  })
}

test "it says so if there's no terminal" with scenarios {
  in_office(() => {
    result = run_command("roster.csv needs.csv")
    expect result.exit_code == 1 and result.stderr.contains("can't use the terminal")
  })
}
