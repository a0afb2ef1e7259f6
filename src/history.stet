// Carries the team leader's moves over to a roster that's been loaded again.
import ./agent { Agent, name_key }
import ./break_finder { BreakFinder }
import ./clock { Span }
import ./plan { BreakId, Move }

// What one `u` does: take back a move by hand, or all of a swap's or a proposal's.
pub type Undo = one(Move) | all(List<Move>)

// The lanes, indexes and quarter hours are those of `agents`, which is the day that the moves left.
pub data History {
  agents: List<Agent> = [],
  undo_moves: List<Undo> = [],
  moved_breaks: List<BreakId> = [],
}

// Returns none unless these have the same shifts and breaks, in any order, since otherwise an undo
// might not fit.
pub fn History.carried_to(self, agents: [Agent]) -> History? {
  if agents.map(timetable).sorted() != @agents.map(timetable).sorted() { return none }

  finder = BreakFinder.new(agents)
  History {
    agents,
    undo_moves: @undo_moves.map(step => match step {
      :one(move) => Undo.one(@carried_move(move, agents, finder))
      :all(moves) => Undo.all(moves.map(move => @carried_move(move, agents, finder)))
    }),
    moved_breaks: @moved_breaks.map(id => @new_id(id, finder)),
  }
}

fn History.new_id(self, id: BreakId, finder: BreakFinder) -> BreakId {
  finder.find(@agents, id) else panic("the timetables are the same")
}

// The needs may now begin on the other side of midnight, from which quarter hours are counted.
fn History.carried_move(self, move: Move, agents: [Agent], finder: BreakFinder) -> Move {
  id = @new_id(move.id, finder)
  offset = agents[id.lane].shift.start - @agents[move.id.lane].shift.start
  Move { id, start: move.start + offset }
}

// An agent's times on the clock, with the part of the shift that each break may be in. Unlike the
// Agent, this doesn't depend on the needs' hours, the rows' order, or the name's case and spaces.
fn timetable(owner: Agent) -> List<Text> {
  shift = owner.shift
  breaks = owner.breaks.map(pause => {
    window = pause.window else shift
    allowed = Span { start: max(window.start, shift.start), end: min(window.end, shift.end) }
    "{pause.kind.name} {pause.time.text()} within {allowed.text()}"
  })

  ["{name_key(owner.name)} {shift.text()}"] + breaks.sorted()
}
