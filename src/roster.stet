// The roster file, which has a row for each shift and a row for each break.
import unicode
import ./agent { Agent, Break, Kind, name_key }
import ./clock { Span }
import ./language { Language, Languages }
import ./spreadsheet { Edit, Mistake, Row }
import ./window { Asked }

const columns: [Str] = ["agent", "activity", "from", "to", "languages", "window_from", "window_to"]

// This is the file as it was read. Moves are made in a Plan.
pub type Roster { pub readonly agents: List<Agent>, source: Text, break_rows: List<BreakRow> }

// The row that an agent's break came from.
data BreakRow { number: Size, owner: Size, index: Size }

// Returns the file with its breaks at the times that they have in `moved`, which is these agents
// after some moves. The leader's own columns, order and spelling are kept.
pub fn Roster.text_with(self, moved: [Agent]) -> Text {
  var edits = List<Edit>()
  for row in @break_rows {
    time = moved[row.owner].breaks[row.index].time
    if time == @agents[row.owner].breaks[row.index].time { continue }
    edits.push(Edit { row_number: row.number, column: "from", value: clock.label(time.start) })
    edits.push(Edit { row_number: row.number, column: "to", value: clock.label(time.end) })
  }

  spreadsheet.with_edits(@source, edits)
}

// `hours` is the day that's being planned, which settles the day that each time falls on.
pub fn parse(text: Str, hours: Span) -> Roster {
  sheet = spreadsheet.read(text, columns)
  var team = Team.of(sheet.rows, hours), break_rows = List<BreakRow>()
  for row in sheet.rows {
    name = read_name(row)
    owner = team.owners.get(name_key(name))
    if is_shift(row) {
      _ = read_shift(row, hours)
      if owner?.row_number != row.number { fail row.mistake("{name} already has a shift") }
      continue
    }

    pause = read_break(row, owner?.shift, hours)
    position = owner?.position else {
      if sheet.damage is not none { continue }  // The shift may be beyond the damage.
      fail row.mistake("{name} has no shift")
    }

    edit agent = team.agents[position]
    break_rows.push(BreakRow { number: row.number, owner: position, index: agent.breaks.size })
    agent.add_break(pause) catch reason {
      fail row.mistake("{name}'s {pause.kind.name} is {reason.text()}")
    }
  }

  if sheet.damage is some(mistake) { fail mistake }
  if team.agents.is_empty() { fail Mistake { message: "there are no shifts" } }
  Roster { agents: team.agents, source: text, break_rows }
}

// The agents, and each one's first shift row by the key of their name.
data Team { agents: List<Agent> = [], owners: Map<Text, Owner> = Map() }

// `shift` is none if its times have a mistake.
data Owner { position: Size, row_number: Size, shift: Span? }

// The shifts are found first, so that the rows can be in any order. One with a mistake is refused
// when its row's turn comes, and until then a stand-in holds its breaks, to check those above it.
fn Team.of(rows: [Row], hours: Span) -> Team {
  var team = Team {}
  for row in rows {
    if not is_shift(row) { continue }
    name = read_name(row) catch _ { continue }
    key = name_key(name)
    if team.owners.has(key) { continue }

    shift: Span? = read_time(row, hours) catch _ { none }
    team.owners[key] = Owner { position: team.agents.size, row_number: row.number, shift }
    team.agents.push(read_shift(row, hours) catch _ {
      Agent.new(name, language.no_languages, shift else hours)
    })
  }

  team
}

fn is_shift(row: Row) -> Bool { row.cell("activity").equals_no_case_ascii("shift") }

fn read_shift(row: Row, hours: Span) -> Agent {
  if has_window(row) { fail row.mistake("only a break can have a window") }
  Agent.new(read_name(row), read_languages(row), read_time(row, hours))
}

fn read_break(row: Row, shift: Span?, hours: Span) -> Break {
  kind = Kind.from_name(row.cell("activity").lower_ascii())
    else fail row.mistake("activity must be shift, meal, prayer, coaching or rest")
  time = read_time(row, hours)
  if not has_window(row) { return Break { kind, time } }

  asked = Asked { from: row.reading("window_from"), to: row.reading("window_to") }
  if asked.is_backward(shift else time, hours) {
    // On needs that pass midnight, the order of two times doesn't say which way round they go.
    fail row.mistake(
      if asked.from == asked.to or hours.end <= clock.quarters_per_day {
        "window_to must be after window_from"
      } else {
        "the window may be backward. If it's right, give just the part of it in the shift"
      }
    )
  }

  Break { kind, time, window: asked.around(time.start, hours) }
}

// Arabic names often come with invisible direction marks, which mustn't make one person into two.
fn read_name(row: Row) -> Text {
  var visible = ""
  for char in row.cell("agent").chars {
    if unicode.is_default_ignorable(char) { continue }
    visible.push_char(if char.is_unsafe_to_print() { ' ' } else { char })
  }

  name = unicode.words(visible).join(" ")
  if name.is_empty() { fail row.mistake("the agent has no name") }
  name
}

fn read_languages(row: Row) -> Languages {
  spelled = row.cell("languages").lower_ascii()
  words = unicode
    .split_where(spelled, char => char.is_space() or char is ',' | ';' | '/' | '+')
    .filter(word => not word.is_empty())
  if words.is_empty() or words.any(word => Language.from_name(word) is none) {
    fail row.mistake("languages must be one or more of Arabic, English and French")
  }

  language.those(line => words.has(line.name))
}

fn read_time(row: Row, hours: Span) -> Span {
  claim if row.reading("from") returns from and row.reading("to") returns to and succeeds {
    hours.contains(result) and is_written_as(result, from, to)
  }

  // Nothing that fits is refused. A move that ends at midnight is saved with 00:00, and fits too.
  claim if row.reading("from") returns from and row.reading("to") returns to {
    every meant: Span {
      if hours.length() <= 96 and hours.contains(meant) and is_written_as(meant, from, to) {
        succeeds and result == meant
      }
    }
  }

  is_whole_day = row.reading("from") == 0 and row.reading("to") == clock.quarters_per_day
  if row.time("from") == row.time("to") and not is_whole_day {
    advice = if is_shift(row) { ". Leave out an agent who has the day off" } else { "" }
    fail row.mistake("from and to are the same time{advice}")
  }

  hours.between(row.time("from"), row.time("to")) else fail row.mistake(
    "{row.cell("from")}-{row.cell("to")} isn't within the needs' hours, {hours.text()}"
  )
}

// It starts at `from`, and lasts just as long as the clock takes to reach `to`. A Span is never
// empty, so none is written from a time to that same time.
spec fn is_written_as(time: Span, from: Int, to: Int) -> Bool {
  time.start % 96 == from % 96
    and time.end - time.start == if from <= to { to - from } else { 96 - from + to }
}

fn has_window(row: Row) -> Bool {
  not (row.cell("window_from").is_empty() and row.cell("window_to").is_empty())
}
