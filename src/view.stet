// What the screen shows, and what each key does.
import extra/term_ui as ui
import extra/tui { Run, Style }
import ./app { App, break_count, effect }
import ./bottleneck
import ./chart
import ./clock
import ./help
import ./language { Language }
import ./plan { BreakId }
import ./proposal { Proposal }

const bold = Style { bold: true }
const notice_style = Style { color: :yellow }
const lanes_per_page = 10

// Each offer that's shown has one of these keys.
const offer_keys: [Char] = ['1', '2', '3', '4', '5', '6']
const offers_per_row = 3
const offer_width = 26

const key_rows = 1
const separator_rows = 1

// Text that's been fitted to the screen's width.
type Rows = List<List<Run>>

// This runs again after every key, so change the state only inside a handler.
pub fn show(edit app: App) {
  // A notice lasts until the next key.
  ui.intercept_keys(_ => {
    app.notice.clear()
    false
  })

  if app.proposal is some(offered) {
    show_proposal(app, offered)
    proposal_keys(edit app)
  } else {
    show_day(edit app)
  }
}

fn show_day(edit app: App) {
  ui.with_size((columns, rows) => {
    heading = tui.wrap(title(app), columns)
    details = detail_rows(app, columns)
    messages = message_rows(app, columns)
    above_messages = max(rows - messages.size - key_rows, 0)
    room = above_messages - heading.size - separator_rows - details.size
    wanted = app.plan.agents.size + chart.rows_besides_lanes
    height = min(wanted, max(room, chart.rows_besides_lanes + 1))

    // On a short screen this part is cut, so that a save that failed is still shown.
    ui.column(height: :fixed(above_messages), () => {
      put(heading)
      ui.canvas(height: :fixed(height), (edit frame) => chart.draw(edit frame, app))
      ui.separator()
      put(details)
    })

    put(messages)
    ui.column(height: :fixed(key_rows), () => ui.key_help())
  })

  cursor_keys(edit app)
  moving_keys(edit app)
  swap_keys(edit app)
  if take_command(edit app, 'p', help: "print") { app.request = :print }
  if take_command(edit app, 'r') { app.request = :reload }
  if take_command(edit app, '?', help: "help") { app.shows_help = true }
  if take_command(edit app, 'q', help: "quit") { ui.quit() }
  if app.shows_help and help.show() { app.shows_help = false }
}

fn cursor_keys(edit app: App) {
  if ui.is_pressed(:up) { app.move_cursor(-1, 0) }
  if ui.is_pressed(:down) { app.move_cursor(1, 0) }
  if ui.is_pressed(:left) { app.move_cursor(0, -1) }
  if ui.is_pressed(:right) { app.move_cursor(0, 1) }
  if ui.is_pressed(:page_up) { app.move_cursor(-lanes_per_page, 0) }
  if ui.is_pressed(:page_down) { app.move_cursor(lanes_per_page, 0) }
  if ui.is_pressed(:home) { app.move_cursor(0, -clock.quarters_per_day) }
  if ui.is_pressed(:end) { app.move_cursor(0, clock.quarters_per_day) }
  if ui.is_pressed(:tab, help: "break") { app.select_next_break() }
  if ui.is_pressed(:tab, mods: :shift) { app.select_previous_break() }
  if ui.is_pressed(:char('n'), help: "gap") { app.select_next_shortage() }
}

// The comma and the period share their keys with < and >, and save holding Shift.
fn moving_keys(edit app: App) {
  if take_command(edit app, '<', help: "earlier") or take_command(edit app, ',') {
    app.nudge(:earlier)
  }

  if take_command(edit app, '>', help: "later") or take_command(edit app, '.') { app.nudge(:later) }
  for position, key in offer_keys {
    if take_command(edit app, key) { app.take_offer(position) }
  }

  if take_command(edit app, 'a', help: "arrange") { app.propose(from_cursor: false) }
  if take_command(edit app, 'A') { app.propose(from_cursor: true) }
  if take_command(edit app, 'x') { app.toggle_pin() }
  if take_command(edit app, 'u', help: "undo") { app.undo() }
}

fn swap_keys(edit app: App) {
  if ui.is_pressed(:char('s')) { app.mark_or_swap() }
  if ui.is_pressed(:escape) { app.drop_mark() }
}

// Returns true when that key is pressed. Unlike a move of the cursor, a command drops any mark.
fn take_command(edit app: App, key: Char, help: Str = "") -> Bool {
  if not ui.is_pressed(:char(key), help: help) { return false }
  app.drop_mark()
  true
}

fn show_proposal(app: App, offered: Proposal) {
  left = clock.minutes(offered.plan.total_shortage())
  now = clock.minutes(app.plan.total_shortage())
  ui.with_size((columns, rows) => {
    messages = message_rows(app, columns)
    ui.column(height: :fixed(max(rows - messages.size - key_rows, 0)), () => {
      ui.text(
        "Move {break_count(offered.moves)}: short by {left} agent-minutes, down from {now}.",
        style: bold,
      )
      if app.staffing_warning() is some(warning) { ui.text(warning, style: notice_style) }
      ui.separator()
      ui.scroll_list("moves", offered.moves.size, position => {
        move = offered.moves[position]
        owner = app.plan.agents[move.id.lane]
        pause = app.plan.break_of(move.id)
        ui.text(
          "{owner.name}: {pause.kind.name} {clock.label(pause.time.start)} to {clock.label(move.start)}"
        )
      })
    })

    put(messages)
    ui.column(height: :fixed(key_rows), () => ui.key_help())
  })
}

// The list has its own keys for scrolling.
fn proposal_keys(edit app: App) {
  if ui.is_pressed(:enter, help: "take it") { app.take_proposal() }
  if ui.is_pressed(:escape, help: "drop it") { app.drop_proposal() }
  if ui.is_pressed(:char('q'), help: "quit without it") { ui.quit() }
}

fn put(rows: Rows) {
  for row in rows { ui.styled_text(row, wraps: false) }
}

fn title(app: App) -> List<Run> {
  shortage = app.plan.total_shortage()
  verdict = if shortage == 0 {
    Run { text: "Every line is covered", style: Style { color: :green, bold: true } }
  } else {
    Run { text: " Short by {clock.minutes(shortage)} agent-minutes ", style: chart.alarm }
  }

  [Run { text: "Break lanes  {app.plan.hours().text()}  ", style: bold }, verdict]
}

// What's under the cursor. Rows are kept for the offers, so that the chart doesn't jump at a break.
fn detail_rows(app: App, columns: Size) -> Rows {
  reason =
    bottleneck.find(app.plan, app.quarter)?.text() else "No line is short in this quarter hour."
  per_row = (columns / offer_width).clamp(1, offers_per_row)
  var offers = offer_rows(app, per_row)
  offers.grow_to(offer_keys.size.ceil_div(per_row), [])

  figure_rows(app, columns)
    + tui.wrap([Run { text: reason }], columns)
    + tui.wrap([Run { text: selection(app), style: bold }], columns)
    + offers
}

// A line's two figures stay together on one row.
fn figure_rows(app: App, columns: Size) -> Rows {
  coverage = app.plan.coverage(app.quarter)
  var rows: Rows = [], row: List<Run> = [Run { text: clock.label(app.quarter), style: bold }]
  for line in Language.all {
    text = "{line.title} has {coverage.staffed.at(line)}, needs {coverage.need.at(line)}"
    if row.sum(run => run.text.size) + "  ".size + text.size > columns {
      rows.push(replace(edit row, []))
    }

    row.push(Run { text: "  " })
    row.push(Run {
      text,
      style: if coverage.shortage(line) > 0 { chart.alarm } else { chart.line_style(line) },
    })
  }

  rows + [row]
}

fn selection(app: App) -> Text {
  doing = match app.plan.activity(app.lane, app.quarter) {
    :off => "off, the shift is {app.agent().shift.text()}"
    :calls(line) => "{line.title} calls"
    :away(index) => {
      pause = app.agent().breaks[index]
      pin = if app.pins.has(BreakId { lane: app.lane, index }) { ", pinned" } else { "" }
      "{pause.kind.name} {pause.time.text()}{pause.protection()}{pin}"
    }
  }

  "{app.agent().name}: {doing}"
}

fn offer_rows(app: App, per_row: Size) -> Rows {
  if app.selected() is none { return [] }
  offers = app.offers()
  if offers.is_empty() { return [[Run { text: "There's no other time for it." }]] }

  var rows: Rows = [], runs = List<Run>()
  for position, offer in offers.first_items(offer_keys.size) {
    if position > 0 and position % per_row == 0 { rows.push(replace(edit runs, [])) }

    color: tui.Color = if offer.change < 0 {
      :green
    } else if offer.change > 0 {
      :red
    } else {
      :usual
    }

    key = "[{offer_keys[position]}] "
    runs.push(Run { text: key, style: bold })
    runs.push(Run {
      text: "{clock.label(offer.start)} {effect(offer.change)}".pad_end(offer_width - key.size),
      style: Style { color },
    })
  }

  rows + [runs]
}

// There's always a row for the notice, so that the chart doesn't jump when one appears.
fn message_rows(app: App, columns: Size) -> Rows {
  var rows: Rows = []
  for text in [app.swap_question() else "", app.notice] {
    if not text.is_empty() {
      rows.append(tui.wrap([Run { text, style: notice_style }], columns))
    }
  }

  if rows.is_empty() { rows.push([]) }
  if not app.save_problem.is_empty() {
    rows.append(
      tui.wrap([Run { text: "Not saved: {app.save_problem}", style: chart.alarm }], columns)
    )
  }

  rows
}
