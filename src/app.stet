// The state of the interface, and what the team leader can do to it. There are no ports here.
import ./agent { Agent, Break, has_room }
import ./bottleneck
import ./break_finder { BreakFinder }
import ./clock { Quarter }
import ./history { History }
import ./offers { Offer }
import ./plan { BreakId, Move, Plan, has_made, is_moved }
import ./proposal { Proposal, is_sound }
import ./proposal_rules { Scope }
import ./swaps { can_swap, is_swapped }

// The cursor is on one quarter hour of one agent's lane.
pub type App {
  pub readonly plan: Plan,
  pub readonly lane: Size,
  pub readonly quarter: Quarter,
  // The breaks that proposals have to leave alone.
  pub readonly pins: Set<BreakId> = Set(),
  // The break that she wants to swap with another.
  pub readonly mark: BreakId? = none,
  // The proposal that's open, which she has yet to take or drop.
  pub readonly proposal: Proposal? = none,
  // The day's shortage with no breaks, as of her last request. It's too slow to find at every key.
  understaffing: Int = 0,
  // What the last key did, or why it did nothing.
  pub notice: Text = "",
  pub shows_help: Bool = false,
  // Why the roster file doesn't have the latest moves. It's empty if it does.
  pub save_problem: Text = "",
  // Work on the files that the last key called for, which is left to the caller.
  pub request: Request? = none,
  history: History = History {},
  // What to go back to if `r` drops the moves that came after the last save.
  last_save: Snapshot = Snapshot {},
}
  claim if @proposal is some(offered) { is_sound(offered, @plan) }

data Snapshot { agents: List<Agent> = [], history: History = History {} }

pub type Request = save | reload | print

pub table Direction | step: Int {
  earlier           | -1
  later             | 1
}

pub fn App.new(take plan: Plan) -> App {
  require not plan.agents.is_empty()

  App { lane: 0, quarter: plan.agents[0].shift.start, plan }
}

// Keeps what it can of her moves and her pins, and names each break whose pin is dropped.
pub fn App.replace_plan(edit self, take plan: Plan) -> List<Text> {
  require not plan.agents.is_empty()

  @history = @history.carried(from: @plan.agents, to: plan.agents)
    else @last_save.history.carried(from: @last_save.agents, to: plan.agents)
    else History {}

  finder = BreakFinder.new(plan.agents)
  var unpinned = List<Text>()
  for pin in replace(edit @pins, Set()) {
    match finder.find(@plan.agents, pin) {
      some(id) => @pins.add(id)
      none => unpinned.push(@name_and_start(pin))
    }
  }

  @mark = none
  @proposal = none
  @plan = plan
  @move_cursor(0, 0)
  unpinned
}

// Call this after each save that succeeds.
pub fn App.record_save(edit self) {
  @last_save = Snapshot { agents: @plan.agents, history: @history }
}

pub fn App.has_moved(self) -> Bool { not @history.moved_breaks.is_empty() }

// Names each break that's been moved here, and that another roster doesn't have at the same time.
pub fn App.moves_missing_from(self, others: [Agent]) -> List<Text> {
  finder = BreakFinder.new(others)
  @history.moved_breaks.filter_map(moved => {
    is_there = finder.find(@plan.agents, moved) is some(id)
      and others[id.lane].breaks[id.index].time.length() == @plan.break_of(moved).time.length()
    if is_there { return none }
    @name_and_start(moved)
  })
}

fn App.break_name(self, id: BreakId) -> Text {
  "{@plan.agents[id.lane].name}'s {@plan.break_of(id).kind.name}"
}

fn App.name_and_start(self, id: BreakId) -> Text {
  "{@break_name(id)} at {clock.label(@plan.break_of(id).time.start)}"
}

pub fn App.agent(self) -> read Agent { @plan.agents[@lane] }

// The selected break is the one under the cursor.
pub fn App.selected(self) -> Break? {
  index = try @agent().break_at(@quarter)
  @agent().breaks[index]
}

fn App.selected_id(self) -> BreakId? {
  BreakId { lane: @lane, index: try @agent().break_at(@quarter) }
}

// The cursor stops at the edges of the chart.
pub fn App.move_cursor(edit self, lanes: Int, quarters: Int) {
  @lane = (@lane + lanes).clamp(0, @plan.agents.size - 1)
  @quarter = (@quarter + quarters).clamp(@plan.hours().start, @plan.hours().end - 1)
}

// Every break's lane and start, in the order that they'd be read on the screen.
fn App.break_positions(self) -> List<(Size, Quarter)> {
  var positions = List<(Size, Quarter)>()
  for lane, each in @plan.agents {
    for pause in each.breaks { positions.push((lane, pause.time.start)) }
  }

  positions.sorted()
}

pub fn App.select_next_break(edit self) {
  positions = @break_positions()
  next = positions.first_where(position => position > (@lane, @quarter)) else positions.first()
  (@lane, @quarter) = next else return
}

pub fn App.select_previous_break(edit self) {
  positions = @break_positions()
  here = (@lane, @selected()?.time.start else @quarter)
  previous = positions.last_where(position => position < here) else positions.last()
  (@lane, @quarter) = previous else return
}

// Goes to the next quarter hour that's short, and to the first break there that causes it, if any
// does.
pub fn App.select_next_shortage(edit self) {
  hours = @plan.hours()
  for ahead in 1..=hours.length() {
    quarter = hours.start + (@quarter - hours.start + ahead) % hours.length()
    cause = bottleneck.find(@plan, quarter) else continue
    @quarter = quarter
    @lane = @plan.agents.find_where(
      each => each.break_at(quarter) is not none and cause.is_eased_by(each)
    ) else return @notice.add("Nobody who could help is on a break then.")
    return
  }

  @notice = no_shortages
}

const no_shortages = "There are no shortages."
const nothing_helps = "No arrangement was found that helps."
const nothing_selected = "There's no break under the cursor. Tab selects one."

pub fn App.toggle_pin(edit self) {
  id = @selected_id() else return @notice.add(nothing_selected)
  was_pinned = @pins.swap_remove(id)
  if not was_pinned { @pins.add(id) }
  @notice = "{if was_pinned { "Unpinned" } else { "Pinned" }} {@break_name(id)}."
}

// Moves the selected break to the nearest time that's allowed, which may be beyond another break.
pub fn App.nudge(edit self, direction: Direction) {
  claim moves_at_most_one(old self, self)

  // If any time that way is allowed, the break goes that way, and no further than that time.
  claim if (old self).agent().break_at(old @quarter) is some(index) {
    was = (old self).agent().breaks[index].time.start
    now = @plan.agents[old @lane].breaks[index].time.start
    every start: Quarter {
      if has_room((old self).agent(), index, start) {
        match direction {
          :earlier => start >= was or start <= now < was
          :later => start <= was or was < now <= start
        }
      }
    }
  }

  index = @agent().break_at(@quarter) else return @notice.add(nothing_selected)
  pause = @agent().breaks[index]
  for distance in 1..@agent().shift.length() {
    // No nearer time that way is allowed.
    invariant every tried: Quarter {
      if 0 < (tried - pause.time.start) * direction.step < distance {
        not has_room(@agent(), index, tried)
      }
    }

    start = pause.time.start + distance * direction.step
    if @agent().move_refusal(index, start) is none { return @move_selected(index, start) }
  }

  reason =
    @agent().move_refusal(index, pause.time.start + direction.step) else panic("no time is allowed")
  @notice = "Any {direction.name}, the {pause.kind.name} would be {reason.text()}."
}

// Returns the other times for the selected break, best first.
pub fn App.offers(self) -> List<Offer> {
  index = @agent().break_at(@quarter) else return []
  offers.for_break(@plan, @lane, index)
}

pub fn App.take_offer(edit self, position: Size) {
  claim moves_at_most_one(old self, self)

  // The break goes to the time that was shown, and the day's shortage changes as the offer said.
  claim if (old self).offers() returns shown {
    if shown.get(position) is some(offer) {
      @plan.total_shortage() == (old @plan).total_shortage() + offer.change
        and (old self).agent().break_at(old @quarter) is some(index)
        and @plan.agents[old @lane].breaks[index].time.start == offer.start
    } else {
      @plan == old @plan
    }
  }

  index = @agent().break_at(@quarter) else return @notice.add(nothing_selected)
  offered = @offers()
  offer = offered.get(position) else return @notice.add("There's no offer {position + 1}.")
  @move_selected(index, offer.start)
}

fn App.move_selected(edit self, index: Size, start: Quarter) {
  id = BreakId { lane: @lane, index }
  @history.undo_moves.push(:one(Move { id, start: @plan.break_of(id).time.start }))
  @apply(Move { id, start })
}

// Marks the selected break, or swaps it with the one that's marked.
pub fn App.mark_or_swap(edit self) {
  claim @lane == old @lane and @quarter == old @quarter and identical(@pins, old @pins)

  // A swap that fits is made whole, says what it did to the shortage, and adds one step to the
  // history, which leads back. Otherwise there's nothing to save or to undo.
  claim if old @mark is some(marked)
      and (old self).selected_id() is some(chosen)
      and marked != chosen
      and can_swap(old @plan, marked, chosen) {
    is_swapped(old @plan, @plan, marked, chosen)
      and @notice
        == @swap_notice(marked, chosen, @plan.total_shortage() - (old @plan).total_shortage())
      and @request == :save
      and @mark is none
      and @history.undo_moves.last() is some(:all(back))
      and @history.undo_moves == old @history.undo_moves + [:all(back)]
      and has_made(@plan, old @plan, back)
  } else {
    identical(self, App { ..old self, mark: @mark, notice: @notice })
  }

  chosen = @selected_id() else return @notice.add(nothing_selected)
  match @mark {
    none => @mark = chosen
    some(marked) => if marked == chosen { @drop_mark() } else { @swap(marked, chosen) }
  }
}

pub fn App.drop_mark(edit self) { @mark = none }

pub fn App.swap_question(self) -> Text? {
  "Swap {@break_name(try @mark)} with which break? Select it and press s."
}

// If the swap is refused, the mark stays, so that she can choose another break.
fn App.swap(edit self, first: BreakId, second: BreakId) {
  moves = swaps.moves(@plan, first, second) catch misfit {
    return @notice.add("Not swapped: {@break_name(misfit.id)} would be {misfit.reason.text()}.")
  }

  @mark = none
  @history.undo_moves.push(:all(@plan.moves_back(moves)))
  change =
    @change_day(moves, (edit day) => day.move_breaks(moves) catch _ { panic("both breaks fit") })
  @notice = @swap_notice(first, second, change)
}

fn App.swap_notice(self, first: BreakId, second: BreakId, change: Int) -> Text {
  "Swapped {@break_name(first)} and {@break_name(second)}: {effect(change)}."
}

// Opens a proposal for the whole day or for the rest of it, or says why there's none.
pub fn App.propose(edit self, from_cursor: Bool) {
  claim @plan == old @plan and @request == old @request and identical(@history, old @history)
  claim if @proposal is some(offered) {
    offered.scope.pins == @pins and if from_cursor { offered.scope.earliest == @quarter }
  }

  @proposal =
    proposal.find(@plan, Scope { pins: @pins, earliest: if from_cursor { @quarter } else { 0 } })
  @understaffing = @plan.shortage_without_breaks()
  if @proposal is not none { return }

  @notice = if @plan.total_shortage() == 0 { no_shortages } else { nothing_helps }
  if @staffing_warning() is some(warning) { @notice.add("\n{warning}") }
}

// Tells her when to call someone in. It goes with the answer to a request for a proposal.
pub fn App.staffing_warning(self) -> Text? {
  if @understaffing == 0 { return none }
  "Even with no breaks, the day is short by {clock.minutes(@understaffing)} agent-minutes."
}

pub fn App.drop_proposal(edit self) {
  claim identical(self, App { ..old self, proposal: none })

  @proposal = none
}

pub fn App.take_proposal(edit self) {
  claim @proposal is none
  claim if old @proposal is some(taken) {
    @plan == taken.plan
      and @plan.total_shortage() < (old @plan).total_shortage()
      and @request == :save
  } else {
    @plan == old @plan
  }

  // No break that she asked to have left alone has moved.
  claim if old @proposal is some(taken) {
    every lane, owner in (old @plan).agents {
      every index, pause in owner.breaks {
        if taken.scope.pins.has(BreakId { lane, index })
            or pause.time.start < taken.scope.earliest {
          @plan.agents[lane].breaks[index] == pause
        }
      }
    }
  }

  // The history gains one step, which leads back to the whole day as it was.
  claim if old @proposal is not none {
    @history.undo_moves.last() is some(:all(back))
      and @history.undo_moves == old @history.undo_moves + [:all(back)]
      and has_made(@plan, old @plan, back)
  }

  taken = @proposal.take() else return
  @history.undo_moves.push(:all(@plan.moves_back(taken.moves)))

  // The proposal's day is already worked out, and swapping it in saves a copy.
  var proposed = taken.plan
  change = @change_day(taken.moves, (edit day) => swap(edit day, edit proposed))
  @notice = "Moved {break_count(taken.moves)}: {effect(change)}."
}

pub fn App.undo(edit self) {
  // The latest step in the history is made whole, and is taken out of it.
  claim if (old @history).undo_moves.last() is some(step) {
    old @history.undo_moves == @history.undo_moves + [step] and match step {
      :one(move) => moves_at_most_one(old self, self)
        and @plan.agents[move.id.lane].breaks[move.id.index].time.start == move.start
      :all(moves) => has_made(old @plan, @plan, moves) and @request == :save
    }
  } else {
    @plan == old @plan
  }

  match @history.undo_moves.pop() else return @notice.add("There's nothing to undo.") {
    :one(move) => @apply(move)
    :all(moves) => @put_back(moves)
  }
}

fn App.put_back(edit self, moves: [Move]) {
  change = @change_day(moves, (edit day) => {
    day.move_breaks(moves) catch _ { panic("the day was like that before") }
  })

  @notice = "Put back {break_count(moves)}: {effect(change)}."
}

// The cursor follows the break.
fn App.apply(edit self, move: Move) {
  change = @change_day([move], (edit day) => {
    day.move_break(move.id.lane, move.id.index, move.start) catch _ {
      panic("the time was allowed")
    }
  })

  (@lane, @quarter) = (move.id.lane, move.start)
  @notice = "Moved {@break_name(move.id)} to {clock.label(move.start)}: {effect(change)}."
}

// Every move, swap, proposal and undo goes through here, with `make` to make those moves. Returns
// the change in the day's shortage.
fn App.change_day(edit self, moves: [Move], make: fn(edit Plan)) -> Int {
  @proposal = none
  before = @plan.total_shortage()
  make(edit @plan)
  for move in moves { @history.moved_breaks.add(move.id) }
  @request = :save
  @plan.total_shortage() - before
}

// Either the plan is as it was, or just one break has moved, to the cursor, and a save is asked
// for.
spec fn moves_at_most_one(before: App, after: App) -> Bool {
  if after.plan == before.plan { return true }
  owner = before.plan.agents.get(after.lane) else return false
  moved = after.plan.agents.get(after.lane) else return false
  after.request == :save
    and after.plan.needs == before.plan.needs
    and after.plan.agents == before.plan.agents.with_item_at(after.lane, moved)
    and any index in 0..owner.breaks.size { is_moved(owner, moved, index, after.quarter) }
}

// Describes a change in the day's shortage.
pub fn effect(change: Int) -> Text {
  if change == 0 { return "no change" }
  "{if change < 0 { "fills" } else { "opens" }} {clock.minutes(change.abs())} min"
}

pub fn break_count(moves: [Move]) -> Text {
  "{moves.size} {if moves.size == 1 { "break" } else { "breaks" }}"
}
