// lanes [--print] ROSTER NEEDS
//
// Shows a contact center's day on the terminal. Each break that's moved is saved in ROSTER at once.
import cli
import io
import screen_io { ScreenIo }
import system
import terminal
import unicode
import extra/term_ui as ui
import ./app { App }
import ./day_sheet
import ./desk { Desk, NotSaved, Paths, Trouble }
import ./view

// Plans the day's breaks, and checks that every language line stays covered.
data Options {
  roster: cli.File,  // a CSV file of shifts and breaks, in which moves are saved
  needs: cli.File,   // a CSV file of the agents needed on each line in each quarter hour
  print: Bool,       // print everyone's day, and don't open the screen
}

Options is cli.Cli { roster as "ROSTER", needs as "NEEDS" }

// How long the program has to finish after a signal such as SIGTERM.
const time_to_stop = 5s
const retry_interval = 5s

// A longer list of lost moves or dropped pins would push the chart off the screen.
const most_breaks_named = 6

type State { app: App, desk: Desk }

fn State.save(edit self) {
  @app.save_problem.clear()
  @desk.save(@app.plan.agents) catch reason { return @app.save_problem.add(with_advice(reason)) }
  @app.record_save()
}

// The advice only applies while the screen is open.
fn with_advice(reason: NotSaved) -> Text {
  (message, advice): (Text, Str) = match reason {
    :file_error(why) => (why, "")
    :outside_change(why) =>
      (why, "Press r to load it and drop your unsaved moves, or q to quit and list them.")
  }

  "{message} {advice}"
}

fn State.reload(edit self) {
  day = @desk.reload(@app.plan.agents) catch e { return @app.notice.add("Not loaded: {e.message}") }
  lost = @app.moves_missing_from(day.agents)
  unpinned = @app.replace_plan(day)
  @app.notice = "Loaded the roster and the needs again."
  if not lost.is_empty() { @app.notice.add(" The roster lacks {describe(lost)}.") }
  if not unpinned.is_empty() {
    pins = if unpinned.size == 1 { "pin" } else { "pins" }
    @app.notice.add(" Dropped {unpinned.size} {pins}: {first_few(unpinned)}.")
  }

  @save()
}

// Saves for the last time, and returns why her moves may be lost, or none if she can quit quietly.
fn State.finish(edit self) -> Text? {
  var not_saved: NotSaved? = none
  @desk.save(@app.plan.agents) catch reason { not_saved = reason }
  if not_saved is some(:file_error(message)) { return "it wasn't saved: {message}" }

  // A colleague's roster may have the moves that couldn't be saved in it, and a spreadsheet may
  // have saved an older copy over those that were.
  match (@look_for_moves(), not_saved) {
    (:all_there, _) => none
    (_, some(:outside_change(message))) => "it wasn't saved: {message}"
    (:missing(lost), _) => "something else has changed the file, which lacks {describe(lost)}"
    (:unreadable(message), _) => "your moves can't be found in the file: {message}"
  }
}

type MovesOnFile = all_there | missing(List<Text>) | unreadable(Text)

fn State.look_for_moves(self) -> MovesOnFile {
  if not @app.has_moved() { return :all_there }

  on_file = @desk.agents_on_file(@app.plan.hours()) catch e { return :unreadable(e.message) }
  lost = @app.moves_missing_from(on_file)
  if lost.is_empty() { :all_there } else { :missing(lost) }
}

fn describe(lost: [Text]) -> Text { "{lost.size} of your moves: {first_few(lost)}" }

fn first_few(breaks: [Text]) -> Text {
  more = if breaks.size > most_breaks_named { ", …" } else { "" }
  "{breaks.first_items(most_breaks_named).join(", ")}{more}"
}

fn State.print(edit self) {
  name = @desk.write_day_sheet(@app.plan) catch e {
    return @app.notice.add("Not printed: {e.message}")
  }

  @app.notice = "Everyone's day is in {name}, ready for the printer."
}

// Does the work on the files that the last key called for, and retries a save that failed.
fn State.serve(edit self) {
  if not @app.save_problem.is_empty() and ui.every("retry", retry_interval) { @save() }
  match @app.request.take() else return {
    :save => @save()
    :reload => @reload()
    :print => @print()
  }
}

fn run_on_screen(edit state: State) -> ui.Ending {
  (ending, received) = terminal.full_screen(time_to_stop, screen => with ScreenIo = screen.io() {
    ui.run(edit state, (edit draft, edit provider) => with ui.View = edit provider {
      view.show(edit draft.app)
      draft.serve()
    })
  }) catch e {
    fail Trouble { message: "can't use the terminal: {e}" }
  }

  // If a signal stopped the program, it exits by that signal once main has returned.
  if received is some(signal) { Signals.exit_with_signal(signal) }
  ending
}

// The leader's own columns may hold anything, and an escape code could wipe out what's printed.
fn print_roster(text: Str) {
  for line in text.lines() {
    Console.print(
      unicode
        .split_where(line, char => char is '\0'..='\x08' | '\x0a'..='\x1f' | '\x7f'..='\u{9f}')
        .join("?")
    )
  }
}

fn run(options: Options) -> u8 {
  (files, day) = desk.open(Paths { roster: options.roster.path(), needs: options.needs.path() })
  if options.print {
    io.write_stdout(day_sheet.text(day)) catch e {
      fail Trouble { message: "output was lost: {e}" }
    }

    return 0
  }

  var state = State { app: App.new(day), desk: files }
  ending = run_on_screen(edit state)

  if state.finish() is some(warning) {
    print_roster(state.desk.roster_text(state.app.plan.agents))
    fail Trouble { message: "the roster is printed above, since {warning}" }
  }

  match ending {
    :quit => 0
    :interrupted => 130  // as a shell reports Ctrl-C
  }
}

fn main() -> u8 {
  options = cli.read<Options>("lanes") catch e { return cli.report(e) }
  run(options) catch e { io.report(1, "lanes: {system.unquoted_line(e.message)}") }
}
