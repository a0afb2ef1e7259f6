// lanes NEEDS
//
// Shows a contact center's day on the terminal.
import cli
import io
import screen_io { ScreenIo }
import system
import terminal
import extra/term_ui as ui
import ./needs { Needs }
import ./view

// Plans the day's breaks, and checks that every language line stays covered.
data Options { needs: cli.File }

Options is cli.Cli { needs as "NEEDS" }

// How long the program has to finish after a signal such as SIGTERM.
const time_to_stop = 5s

fn run_on_screen(edit day: Needs) -> ui.Ending {
  (ending, received) = terminal.full_screen(time_to_stop, screen => with ScreenIo = screen.io() {
    ui.run(edit day, (edit draft, edit provider) => with ui.View = edit provider {
      view.show(draft)
    })
  })

  // If a signal stopped the program, it exits by that signal once main has returned.
  if received is some(signal) { Signals.exit_with_signal(signal) }
  ending
}

fn report(message: Str) -> u8 { io.report(1, "lanes: {system.unquoted_line(message)}") }

fn main() -> u8 {
  options = cli.read<Options>("lanes") catch e { return cli.report(e) }
  path = options.needs.path()
  text = io.read_text(path) catch e { return report(e.unquoted()) }
  var day = needs.parse(text) catch e { return report("{path.display()}: {e.message}") }
  ending = run_on_screen(edit day) catch e { return report("can't use the terminal: {e}") }

  match ending {
    :quit => 0
    :interrupted => 130  // as a shell reports Ctrl-C
  }
}
