// What the team leader has done to the day, and how that carries over to a roster that's been
// loaded again.
import ./agent { Agent, Kind, name_key }
import ./break_finder { BreakFinder }
import ./clock { Span, TimeOfDay, quarters_per_day }
import ./plan { BreakId, Move }

// What one `u` does: take back a move by hand, or all of a swap's or a proposal's.
pub type Undo = one(Move) | all(List<Move>)

// Its ids and quarter hours are those of the day that the moves left.
pub data History {
  // The moves that would take back those made so far, with the latest last.
  undo_moves: List<Undo> = [],
  // Each break that's been moved, even if that was undone, in the order of their first moves.
  moved_breaks: Set<BreakId> = Set(),
}

// Returns the same history for another day's agents. It's none unless those have the same shifts
// and breaks, in any order, since otherwise an undo might not fit.
pub fn History.carried(self, from: [Agent], to: [Agent]) -> History? {
  if timetables(to) != timetables(from) { return none }

  finder = BreakFinder.new(to)
  History {
    undo_moves: @undo_moves.map(step => match step {
      :one(move) => Undo.one(carried_move(move, from, to, finder))
      :all(moves) => Undo.all(moves.map(move => carried_move(move, from, to, finder)))
    }),
    moved_breaks: Set.of(@moved_breaks.map(id => carried_id(id, from, finder))),
  }
}

fn carried_id(id: BreakId, from: [Agent], finder: BreakFinder) -> BreakId {
  finder.find(from, id) else panic("the timetables are the same")
}

// The needs may now begin on the other side of midnight, from which quarter hours are counted.
fn carried_move(move: Move, from: [Agent], to: [Agent], finder: BreakFinder) -> Move {
  id = carried_id(move.id, from, finder)
  Move { id, start: move.start + to[id.lane].shift.start - from[move.id.lane].shift.start }
}

// An agent's times on the clock, which are only ever compared whole. Unlike the Agent, this doesn't
// depend on the needs' hours or on the order of the rows.
data Timetable { shift: ClockSpan, breaks: List<TimedBreak> }

// `allowed` is the part of the shift that the break may be in.
data TimedBreak { kind: Kind, time: ClockSpan, allowed: ClockSpan }

// A Span, on whichever day.
data ClockSpan { start: TimeOfDay, length: Size }

fn ClockSpan.of(span: Span) -> ClockSpan {
  ClockSpan { start: span.start % quarters_per_day, length: span.length() }
}

fn Timetable.of(owner: Agent) -> Timetable {
  shift = owner.shift
  breaks = owner.breaks.map(pause => {
    window = pause.window else shift
    allowed = Span { start: max(window.start, shift.start), end: min(window.end, shift.end) }
    TimedBreak { kind: pause.kind, time: ClockSpan.of(pause.time), allowed: ClockSpan.of(allowed) }
  })

  Timetable { shift: ClockSpan.of(shift), breaks: breaks.sorted_by(pause => pause.time.start) }
}

// Two of these are equal whatever the order of the agents, or the case and spaces of their names.
fn timetables(agents: [Agent]) -> Map<Text, Timetable> {
  Map.of(agents, owner => (name_key(owner.name), Timetable.of(owner)))
}
