// lanes ROSTER NEEDS
//
// Shows a contact center's day on the terminal.
import cli
import io
import screen_io { ScreenIo }
import system
import terminal
import extra/term_ui as ui
import ./app { App }
import ./needs
import ./plan { Plan }
import ./roster
import ./view

// Plans the day's breaks, and checks that every language line stays covered.
data Options { roster: cli.File, needs: cli.File }

Options is cli.Cli { roster as "ROSTER", needs as "NEEDS" }

// How long the program has to finish after a signal such as SIGTERM.
const time_to_stop = 5s

fn run_on_screen(edit app: App) -> ui.Ending {
  (ending, received) = terminal.full_screen(time_to_stop, screen => with ScreenIo = screen.io() {
    ui.run(edit app, (edit draft, edit provider) => with ui.View = edit provider {
      view.show(edit draft)
    })
  })

  // If a signal stopped the program, it exits by that signal once main has returned.
  if received is some(signal) { Signals.exit_with_signal(signal) }
  ending
}

fn report(message: Str) -> u8 { io.report(1, "lanes: {system.unquoted_line(message)}") }

fn main() -> u8 {
  options = cli.read<Options>("lanes") catch e { return cli.report(e) }
  roster_path = options.roster.path()
  needs_path = options.needs.path()
  needs_text = io.read_text(needs_path) catch e { return report(e.unquoted()) }
  roster_text = io.read_text(roster_path) catch e { return report(e.unquoted()) }
  day = needs.parse(needs_text) catch e { return report("{needs_path.display()}: {e.message}") }
  team = roster.parse(roster_text, day.hours) catch e {
    return report("{roster_path.display()}: {e.message}")
  }

  var app = App.new(Plan.new(day, team.agents))
  ending = run_on_screen(edit app) catch e { return report("can't use the terminal: {e}") }

  match ending {
    :quit => 0
    :interrupted => 130  // as a shell reports Ctrl-C
  }
}
