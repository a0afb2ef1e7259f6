// Draws the lanes, with a ruler above them and each line's coverage below.
import extra/tui { Color, Frame, Style }
import ./agent { Agent, Kind }
import ./app { App }
import ./clock { Quarter, Span }
import ./cover { Coverage }
import ./language { Language }
import ./plan { Activity, BreakId }

// These are the ruler, the dividing line and a row for each language.
pub const rows_besides_lanes = 5

const max_name_width = 16
const max_cell_width = 4
const faint = Style { dim: true }
pub const alarm = Style { color: :white, background: :red, bold: true }

pub table line_style(line: Language) -> Style {
  :arabic  => Style { color: :green }
  :english => Style { color: :cyan }
  :french  => Style { color: :magenta }
}

pub fn break_style(kind: Kind) -> Style { Style { color: :black, background: break_color(kind) } }

table break_color(kind: Kind) -> Color {
  :meal     => :yellow
  :prayer   => :cyan
  :coaching => :magenta
  :rest     => :white
}

// A break may be one column wide, so its letter has to show the pin as well as the kind.
pub table pinned_letter(kind: Kind) -> Str {
  :meal     => "M"
  :prayer   => "P"
  :coaching => "C"
  :rest     => "R"
}

// Which part of the day fits on the screen, and where. A cell is one quarter hour.
data Layout { name_width: Size, cell_width: Size, shown: Span }

// A name has the cursor's mark before it, and the agent's languages after it.
fn left_margin(name_width: Size) -> Size { name_width + "> ".size + " AEF ".size }

fn Layout.of(app: App, columns: Size) -> Layout {
  widest = app.plan.agents.map(each => tui.display_width(each.name)).max() else 0
  name_width = widest.clamp(5, max_name_width)
  room = max(columns - left_margin(name_width), 1)
  hours = app.plan.hours()
  cell_width = (room / hours.length()).clamp(1, max_cell_width)
  count = min(room / cell_width, hours.length())
  start = hours.start + first_shown(app.quarter - hours.start, count, hours.length())
  Layout { name_width, cell_width, shown: Span { start, end: start + count } }
}

fn Layout.column(self, quarter: Quarter) -> Int {
  left_margin(@name_width) + (quarter - @shown.start) * @cell_width
}

// Scrolls so that the cursor is as near the middle as it can be.
fn first_shown(cursor: Size, count: Size, total: Size) -> Size {
  (cursor - count / 2).clamp(0, total - count)
}

pub fn draw(edit frame: Frame, app: App) {
  layout = Layout.of(app, frame.columns)
  total = app.plan.agents.size
  count = (frame.rows - rows_besides_lanes).clamp(1, total)
  first = first_shown(app.lane, count, total)

  draw_ruler(edit frame, layout, app.plan.hours())
  for index in 0..count { draw_lane(edit frame, 1 + index, layout, app, first + index) }

  frame.put(0, count + 1, "─".repeat(layout.column(layout.shown.end)), faint)
  if count < total {
    frame.put(0, count + 1, "{first + 1}-{first + count} of {total} ", faint)
  }

  frame.put(layout.column(app.quarter), count + 1, "▼", Style { bold: true })
  draw_coverage(edit frame, count + 2, layout, app)
}

fn draw_ruler(edit frame: Frame, layout: Layout, hours: Span) {
  for quarter in layout.shown.start..layout.shown.end {
    if quarter % 4 != 0 { continue }
    time = clock.label(quarter)
    frame.put(
      layout.column(quarter),
      0,
      if layout.cell_width == 1 { time[..2] } else { time },
      faint,
    )
  }

  if layout.shown.start > hours.start {
    frame.put(layout.column(layout.shown.start) - 2, 0, "◀", Style {})
  }

  if layout.shown.end < hours.end { frame.put(frame.columns - 2, 0, " ▶", Style {}) }
}

fn draw_lane(edit frame: Frame, row: Size, layout: Layout, app: App, lane: Size) {
  draw_name(edit frame, row, layout, app.plan.agents[lane], is_current: lane == app.lane)
  window = if lane == app.lane { app.selected()?.window } else { none }

  var before: Activity = :off
  for quarter in layout.shown.start..layout.shown.end {
    activity = app.plan.activity(lane, quarter)
    stroke = if window is some(asked) and asked.has(quarter) { "═" } else { "─" }
    (first, rest, style): (Str, Str, Style) = match activity {
      :off => (" ", " ", Style {})
      :calls(line) => (line.letter, stroke, line_style(line))
      :away(index) => {
        kind = app.plan.agents[lane].breaks[index].kind
        is_pinned = app.pins.has(BreakId { lane, index })
        letter = if is_pinned { pinned_letter(kind) } else { kind.letter }
        (letter, letter, break_style(kind))
      }
    }

    cell = "{if activity == before { rest } else { first }}{rest.repeat(layout.cell_width - 1)}"
    is_cursor = lane == app.lane and quarter == app.quarter
    frame.put(
      layout.column(quarter),
      row,
      cell,
      if is_cursor { Style { reverse: true, bold: true } } else { style },
    )
    before = activity
  }
}

fn draw_name(edit frame: Frame, row: Size, layout: Layout, owner: Agent, is_current: Bool) {
  if is_current { frame.put(0, row, ">", Style { bold: true }) }

  // In a frame of its own, a name can't push the lane sideways.
  var name = Frame.new((layout.name_width, 1))
  name.put(0, 0, tui.truncate(owner.name, layout.name_width), Style { bold: is_current })
  frame.put_frame(2, row, name)

  for index, line in Language.all {
    if owner.speaks.at(line) {
      frame.put(layout.name_width + 3 + index, row, line.letter, line_style(line))
    }
  }
}

fn draw_coverage(edit frame: Frame, top: Size, layout: Layout, app: App) {
  for index, line in Language.all { frame.put(2, top + index, line.title, line_style(line)) }

  for quarter in layout.shown.start..layout.shown.end {
    coverage = app.plan.coverage(quarter)
    for index, line in Language.all {
      mark = coverage_mark(coverage, line, layout.cell_width).pad_end(layout.cell_width)
      frame.put(
        layout.column(quarter),
        top + index,
        mark,
        if coverage.shortage(line) > 0 { alarm } else { faint },
      )
    }
  }
}

// A number is always a shortage. One that's too wide for its cell becomes !, and is never cut off.
fn coverage_mark(coverage: Coverage, line: Language, cell_width: Size) -> Text {
  if coverage.has_spare(line) { return "+" }
  if coverage.shortage(line) == 0 { return "·" }
  digits = "{coverage.shortage(line)}"
  if digits.size <= max(cell_width - 1, 1) { digits } else { "!" }
}
