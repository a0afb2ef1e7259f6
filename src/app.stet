// The state of the interface, and what the team leader can do to it. There are no ports here.
import ./agent { Agent, Break }
import ./clock { Quarter }
import ./plan { Plan }

// The cursor is on one quarter hour of one agent's lane.
pub type App { pub readonly plan: Plan, pub readonly lane: Size, pub readonly quarter: Quarter }

pub fn App.new(take plan: Plan) -> App {
  require not plan.agents.is_empty()

  App { lane: 0, quarter: plan.agents[0].shift.start, plan }
}

pub fn App.agent(self) -> read Agent { @plan.agents[@lane] }

// The selected break is the one under the cursor.
pub fn App.selected(self) -> Break? {
  index = try @agent().break_at(@quarter)
  @agent().breaks[index]
}

// The cursor stops at the edges of the chart.
pub fn App.move_cursor(edit self, lanes: Int, quarters: Int) {
  @lane = (@lane + lanes).clamp(0, @plan.agents.size - 1)
  @quarter = (@quarter + quarters).clamp(@plan.hours().start, @plan.hours().end - 1)
}

// Every break's lane and start, in the order that they'd be read on the screen.
fn App.break_positions(self) -> List<(Size, Quarter)> {
  var positions = List<(Size, Quarter)>()
  for lane, each in @plan.agents {
    for pause in each.breaks { positions.push((lane, pause.time.start)) }
  }

  positions.sorted()
}

pub fn App.select_next_break(edit self) {
  positions = @break_positions()
  next = positions.first_where(position => position > (@lane, @quarter)) else positions.first()
  (@lane, @quarter) = next else return
}

pub fn App.select_previous_break(edit self) {
  positions = @break_positions()
  here = (@lane, @selected()?.time.start else @quarter)
  previous = positions.last_where(position => position < here) else positions.last()
  (@lane, @quarter) = previous else return
}
