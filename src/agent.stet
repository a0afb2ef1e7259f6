// An agent's shift and breaks, and the rules for moving a break.
import unicode
import ./clock { Quarter, Span }
import ./language { Languages }

// Coaching counts as a break here, since it also takes an agent off the lines.
pub table Kind | letter: Str {
  meal         | "m"
  prayer       | "p"
  coaching     | "c"
  rest         | "r"
}

// A break that has a window is protected.
pub data Break { kind: Kind, time: Span, window: Span? = none }

// Words to put after a break's name, which are none if it isn't protected.
pub fn Break.protection(self) -> Text {
  if @window is some(window) { ", protected within {window.text()}" } else { "" }
}

fn Break.starting_at(self, start: Quarter) -> Break {
  Break { ..self, time: Span { start, end: start + @time.length() } }
}

pub type Agent {
  pub readonly name: Text,
  pub readonly speaks: Languages,
  pub readonly shift: Span,
  // These stay in the order that they were added, so an index still names a break after a move.
  pub readonly breaks: List<Break>,
}
  claim every pause in @breaks {
    is_in_bounds(pause.time.start, pause.time.end, @shift, pause.window)
  }
  claim every i in 0..@breaks.size {
    every j in 0..@breaks.size {
      i == j or is_clear_of(@breaks[i].time.start, @breaks[i].time.end, @breaks[j])
    }
  }

spec fn is_in_bounds(start: Int, end: Int, shift: Span, window: Span?) -> Bool {
  shift.start <= start
    and end <= shift.end
    and if window is some(asked) { asked.start <= start and end <= asked.end } else { true }
}

spec fn is_clear_of(start: Int, end: Int, other: Break) -> Bool {
  end <= other.time.start or other.time.end <= start
}

// Whether the rules let a break start then.
pub spec fn has_room(agent: Agent, index: Int, start: Int) -> Bool {
  pause = agent.breaks.get(index) else return false
  end = start + pause.time.end - pause.time.start
  is_in_bounds(start, end, agent.shift, pause.window)
    and every i in 0..agent.breaks.size { i == index or is_clear_of(start, end, agent.breaks[i]) }
}

// Whether the rules let a break have the start of another of the agent's, which then has its own.
pub spec fn has_room_if_swapped(agent: Agent, index: Int, other: Int) -> Bool {
  pause = agent.breaks.get(index) else return false
  partner = agent.breaks.get(other) else return false
  start = partner.time.start
  end = start + pause.time.end - pause.time.start
  partner_end = pause.time.start + partner.time.end - partner.time.start
  is_in_bounds(start, end, agent.shift, pause.window)
    and (end <= pause.time.start or partner_end <= start)
    and every i in 0..agent.breaks.size {
      i == index or i == other or is_clear_of(start, end, agent.breaks[i])
    }
}

pub type Refusal = outside_shift | outside_window(Span) | overlaps(Break)

pub fn Refusal.text(self) -> Text {
  match self {
    :outside_shift => "outside the shift"
    :outside_window(window) => "outside its protected window, {window.text()}"
    :overlaps(other) => "over the {other.kind.name} at {other.time.text()}"
  }
}

pub fn Agent.new(name: Str, speaks: Languages, shift: Span) -> Agent {
  Agent { name, speaks, shift, breaks: [] }
}

// Two names are the same agent's just if they have the same key, which ignores case and spaces.
pub fn name_key(name: Str) -> Text { unicode.name_key(unicode.words(name).join("")) }

pub fn Agent.add_break(edit self, pause: Break) {
  claim @breaks == if succeeds { old @breaks + [pause] } else { old @breaks }
  claim succeeds
    == (is_in_bounds(pause.time.start, pause.time.end, @shift, pause.window)
      and every other in old @breaks { is_clear_of(pause.time.start, pause.time.end, other) })

  if @refusal(pause, among: @breaks, replacing: none) is some(reason) { fail reason }
  @breaks.push(pause)
}

pub fn Agent.move_break(edit self, index: Size, start: Quarter) {
  require index < @breaks.size

  claim succeeds == has_room(old self, index, start)
  claim if fails { self == old self }

  // The break keeps its length, its kind and its window.
  claim if succeeds { @breaks[index].time.start == start }
  claim @breaks[index].time.end - @breaks[index].time.start
    == (old @breaks)[index].time.end - (old @breaks)[index].time.start
  claim @breaks[index] == Break { ..(old @breaks)[index], time: @breaks[index].time }

  // Nothing else changes.
  claim self == Agent { ..old self, breaks: @breaks } and @breaks.size == old @breaks.size
  claim every i in 0..@breaks.size { i == index or @breaks[i] == (old @breaks)[i] }

  if @move_refusal(index, start) is some(reason) { fail reason }
  @breaks[index].time = Span { start, end: start + @breaks[index].time.length() }
}

// Returns the agent with a start for each break. Only the outcome has to keep the rules, so breaks
// may trade places.
pub fn Agent.with_starts(self, starts: [Quarter]) -> Agent {
  require starts.size == @breaks.size

  claim if succeeds {
    is_retimed(self, result) and every i, pause in result.breaks { pause.time.start == starts[i] }
  }

  var retimed = Agent.new(@name, @speaks, @shift)
  for index, pause in @breaks {
    (start, end) = (starts[index], starts[index] + pause.time.length())
    if end > @shift.end { fail Refusal.outside_shift }
    retimed.add_break(Break { ..pause, time: Span { start, end } })
  }

  retimed
}

// Nothing has changed but when the breaks start.
pub spec fn is_retimed(before: Agent, after: Agent) -> Bool {
  after.name == before.name
    and after.speaks == before.speaks
    and after.shift == before.shift
    and after.breaks.size == before.breaks.size
    and every i, pause in after.breaks {
      pause.time.end - pause.time.start == before.breaks[i].time.end - before.breaks[i].time.start
        and pause.kind == before.breaks[i].kind
        and pause.window == before.breaks[i].window
    }
}

// Returns why a break can't start then, or none if it can.
pub fn Agent.move_refusal(self, index: Size, start: Int) -> Refusal? {
  require index < @breaks.size

  claim (result is none) == has_room(self, index, start)

  pause = @breaks[index]
  if not @shift.start <= start <= @shift.end - pause.time.length() { return :outside_shift }
  @refusal(pause.starting_at(start), among: @breaks, replacing: index)
}

// Returns why a break wouldn't fit if it swapped starts with another of the agent's, or none if it
// would.
pub fn Agent.swap_refusal(self, index: Size, other: Size) -> Refusal? {
  require index < @breaks.size, other < @breaks.size, index != other

  claim (result is none) == has_room_if_swapped(self, index, other)

  var swapped = copy @breaks
  swapped[index] = @breaks[index].starting_at(@breaks[other].time.start)
  swapped[other] = @breaks[other].starting_at(@breaks[index].time.start)
  @refusal(swapped[index], among: swapped, replacing: index)
}

fn Agent.refusal(self, pause: Break, among: [Break], replacing: Size?) -> Refusal? {
  if not @shift.contains(pause.time) { return :outside_shift }
  if pause.window is some(window) and not window.contains(pause.time) {
    return :outside_window(window)
  }

  for index, other in among {
    if replacing != index and other.time.overlaps(pause.time) { return :overlaps(other) }
  }

  none
}

// Returns the index of the break that the agent is on then.
pub fn Agent.break_at(self, quarter: Quarter) -> Size? {
  claim every index, pause in @breaks {
    (result == index) == (pause.time.start <= quarter < pause.time.end)
  }

  @breaks.find_where(pause => pause.time.has(quarter))
}

pub fn Agent.is_available(self, quarter: Quarter) -> Bool {
  claim result == is_free(self, quarter)

  @shift.has(quarter) and @break_at(quarter) is none
}

pub spec fn is_free(agent: Agent, quarter: Int) -> Bool {
  agent.shift.start <= quarter < agent.shift.end
    and every pause in agent.breaks { quarter < pause.time.start or pause.time.end <= quarter }
}
