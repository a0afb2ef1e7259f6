// Looks for better times for the day's breaks. Nothing here is proved, so what it finds is checked.
//
// Each step lowers the shortage, or else keeps it and disturbs people less. So the search ends, and
// by then no break could be put back for free.
import ./agent { Agent }
import ./clock { Quarter, Span }
import ./language { Languages }
import ./plan { BreakId, Move, Plan }
import ./proposal_rules { Scope, is_meal_or_rest, meal_spacing }
import ./tally { Tally }

part search_pairs

// A break, as the search sees it.
data Piece {
  speaks: Languages,
  is_spaced: Bool,
  // Where it was when she asked, and where the search has it now.
  home: Span,
  time: Span,
  // Its home and each other time that it may have, if the agent's other breaks leave room.
  choices: List<Span>,
}

fn Piece.of(scope: Scope, owner: Agent, id: BreakId) -> Piece {
  pause = owner.breaks[id.index]
  var choices = List<Span>()
  for start in owner.shift.start..=owner.shift.end - pause.time.length() {
    time = Span { start, end: start + pause.time.length() }
    if time == pause.time or scope.lets_move(owner, id, time) { choices.push(time) }
  }

  Piece {
    speaks: owner.speaks,
    is_spaced: is_meal_or_rest(pause),
    home: pause.time,
    time: pause.time,
    choices,
  }
}

// Whether two of one agent's breaks may have these times. Two that haven't moved may stay close.
fn can_share_lane(a: Piece, a_time: Span, b: Piece, b_time: Span) -> Bool {
  has_moved = a_time != a.home or b_time != b.home
  gap = if a.is_spaced and b.is_spaced and has_moved { meal_spacing } else { 0 }
  a_time.end + gap <= b_time.start or b_time.end + gap <= a_time.start
}

// The shortage that some breaks cause, how many of them have moved, and how far. Less is better.
type Score = (Int, Int, Int)

fn Piece.score(self, time: Span, cost: Int) -> Score {
  (cost, if time == @home { 0 } else { 1 }, (time.start - @home.start).abs())
}

type Search { tally: Tally, lanes: List<List<Piece>> }

fn Search.piece(self, id: BreakId) -> edit Piece { @lanes[id.lane][id.index] }

// Returns the moves in lane order, and then by old time. There are none unless they help.
pub fn find_moves(day: Plan, scope: Scope) -> List<Move> {
  lanes = List.filled_by(day.agents.size, lane => {
    List.filled_by(
      day.agents[lane].breaks.size,
      index => Piece.of(scope, day.agents[lane], BreakId { lane, index }),
    )
  })

  var search = Search { tally: Tally.of(day), lanes }
  while search.improve_singles() or search.improve_own_pairs() or search.improve_exchanges() {}

  var moves = List<Move>()
  for lane, pieces in search.lanes {
    for index, piece in pieces {
      if piece.time != piece.home {
        moves.push(Move { id: BreakId { lane, index }, start: piece.time.start })
      }
    }
  }

  moves.sorted_by(move => (move.id.lane, search.piece(move.id).home.start))
}

// Whether a break at that time would be clear of its owner's others, apart from one that's moving
// too.
fn Search.has_room(self, id: BreakId, time: Span, ignoring: Size? = none) -> Bool {
  for index, other in @lanes[id.lane] {
    if index == id.index or ignoring == index { continue }
    if not can_share_lane(@piece(id), time, other, other.time) { return false }
  }

  true
}

// For a break that's been taken out of the tally, the cost of putting it back where it was.
fn Search.present_cost(self, speaks: Languages, time: Span) -> Size {
  @tally.cost(speaks, time) else panic("no step takes a language's last speaker")
}

// Gives each break in turn its best time, and returns whether any moved.
fn Search.improve_singles(edit self) -> Bool {
  var has_improved = false
  for lane in 0..@lanes.size {
    for index in 0..@lanes[lane].size {
      if @improve_single(BreakId { lane, index }) { has_improved = true }
    }
  }

  has_improved
}

fn Search.improve_single(edit self, id: BreakId) -> Bool {
  piece = @piece(id)
  @tally.bring_back(piece.speaks, piece.time)
  var best = piece.time, least = piece.score(piece.time, @present_cost(piece.speaks, piece.time))
  for time in piece.choices {
    score = piece.score(time, @tally.cost(piece.speaks, time) else continue)
    if score < least and @has_room(id, time) { (best, least) = (time, score) }
  }

  @tally.send_away(piece.speaks, best)
  replace(edit @piece(id).time, best) != best
}
