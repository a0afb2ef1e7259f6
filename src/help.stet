// The box that explains the chart and the keys.
import extra/term_ui as ui
import extra/tui { Run, Style }
import ./agent { Kind }
import ./chart
import ./language { Language }

const keys: [(Str, Str)] = [
  ("Arrows", "move the cursor, as do Home, End, PgUp and PgDn"),
  ("Tab", "select the next break, or with Shift the previous"),
  ("n", "go to the next shortage, and a break that causes it"),
  ("< >", "move the selected break earlier or later (also , .)"),
  ("1-6", "move it to a time that's offered"),
  ("s", "mark it, then s on another swaps them; Esc cancels"),
  ("x", "pin or unpin it; proposals leave a pinned break alone"),
  ("a", "propose new times; Enter takes them, Esc drops them"),
  ("A", "the same, but only from the cursor's quarter hour on"),
  ("u", "undo a move, swap or proposal; each is saved at once"),
  ("p", "write everyone's day to day-sheet.txt"),
  ("r", "load the roster and the needs again"),
  ("q", "quit"),
]

// Returns true when it's closed.
pub fn show() -> Bool {
  var is_closed = false
  ui.dialog("help", "Help", width: :fixed(66), () => {
    legend(
      "Calls",
      Language.all.map(line => ("{line.letter}─", line.title, chart.line_style(line))),
    )
    legend(
      "Breaks",
      Kind.all.map(kind => (kind.letter.repeat(2), kind.name, chart.break_style(kind))),
    )
    legend(
      "Pinned",
      Kind.all.map(
        kind => (chart.pinned_letter(kind).repeat(2), kind.name, chart.break_style(kind))
      ),
    )
    legend("", [("══", "the window of the selected break, if it's protected", Style {})])
    legend("Lines", [
      ("·", "covered", Style {}),
      ("+", "spare", Style {}),
      ("2", "agents short", chart.alarm),
      ("!", "many short", chart.alarm),
    ])

    ui.separator()
    for (key, meaning) in keys { ui.label("{key.pad_end(heading_width)}{meaning}") }
    ui.separator()
    is_closed = ui.is_pressed(:escape, help: "close")
      or ui.is_pressed(:char('?'))
      or ui.is_pressed(:char('q'))
    ui.key_help()
  })

  is_closed
}

const heading_width = 8

// Each entry has a mark, its meaning and its style.
fn legend(heading: Str, entries: [(Text, Str, Style)]) {
  var runs: List<Run> = [Run { text: heading.pad_end(heading_width) }]
  for (mark, meaning, style) in entries {
    runs.push(Run { text: mark, style })
    runs.push(Run { text: " {meaning}  " })
  }

  ui.styled_text(runs)
}
