// The steps that retime two breaks together, for when neither would help alone.
part of search

fn Search.improve_own_pairs(edit self) -> Bool {
  var has_improved = false
  for lane in 0..@lanes.size {
    for second in 0..@lanes[lane].size {
      for first in 0..second {
        if @improve_own_pair(BreakId { lane, index: first }, BreakId { lane, index: second }) {
          has_improved = true
        }
      }
    }
  }

  has_improved
}

// Gives two of one agent's breaks their best times. They never overlap, so their costs add up.
fn Search.improve_own_pair(edit self, first: BreakId, second: BreakId) -> Bool {
  (a, b) = (@piece(first), @piece(second))
  @tally.bring_back(a.speaks, a.time)
  @tally.bring_back(b.speaks, b.time)
  var best = (a.time, b.time)
  var least = total(
    a.score(a.time, @present_cost(a.speaks, a.time)),
    b.score(b.time, @present_cost(b.speaks, b.time)),
  )

  b_options = @options(second, ignoring: first.index)
  for (a_score, a_time) in @options(first, ignoring: second.index) {
    for (b_score, b_time) in b_options {
      if total(a_score, b_score) >= least { break }
      if can_share_lane(a, a_time, b, b_time) {
        (best, least) = ((a_time, b_time), total(a_score, b_score))
      }
    }
  }

  @tally.send_away(a.speaks, best.0)
  @tally.send_away(b.speaks, best.1)
  has_improved = best != (a.time, b.time)
  (@piece(first).time, @piece(second).time) = best
  has_improved
}

fn total(a: Score, b: Score) -> Score { (a.0 + b.0, a.1 + b.1, a.2 + b.2) }

// The times for a break that's been taken out of the tally, best first.
fn Search.options(self, id: BreakId, ignoring: Size) -> List<(Score, Span)> {
  piece = @piece(id)
  piece.choices
    .filter(time => @has_room(id, time, ignoring))
    .filter_map(time => (piece.score(time, try @tally.cost(piece.speaks, time)), time))
    .sorted_by(option => option.0)
}

// The breaks at one time whose owners speak the same languages. Any of them would do as much for
// the shortage as another, so a large team has far fewer pairs of these to try than of breaks.
data Bunch {
  speaks: Languages,
  time: Span,
  members: List<BreakId>,
  // The other times that any of them could go to, in order.
  choices: List<Span>,
}

// Leaves out the breaks that aren't at that time any more.
fn Search.bunch(self, speaks: Languages, time: Span, breaks: [BreakId]) -> Bunch {
  members = breaks.filter(id => @piece(id).time == time)
  var choices = Set<Span>()
  for id in members {
    choices.extend(@piece(id).choices.filter(to => to != time and @has_room(id, to)))
  }

  Bunch { speaks, time, members, choices: choices.into_list().sorted_by(to => to.start) }
}

fn Search.bunches(self) -> List<Bunch> {
  var alike = Map<(Languages, Span), List<BreakId>>()
  for lane, pieces in @lanes {
    for index, piece in pieces {
      alike.get_or_insert((piece.speaks, piece.time), []).push(BreakId { lane, index })
    }
  }

  alike.map((key, breaks) => @bunch(key.0, key.1, breaks))
}

// Whether one of these could be moved onto some of that time.
fn Bunch.reaches(self, time: Span) -> Bool {
  first = @choices.first() else return false
  first.start < time.end and time.start < @choices[@choices.size - 1].end
}

fn Search.causes_shortage(edit self, bunch: Bunch) -> Bool {
  @tally.bring_back(bunch.speaks, bunch.time)
  cost = @present_cost(bunch.speaks, bunch.time)
  @tally.send_away(bunch.speaks, bunch.time)
  cost > 0
}

// Retimes pairs of breaks that are different agents'. Once no single move helps, a pair only can if
// one of them causes a shortage, and one moves onto a time that the other leaves.
//
// The bunches go out of date as breaks move, but they're exact in the last round, where none does.
fn Search.improve_exchanges(edit self) -> Bool {
  var causing = List<Bunch>(), harmless = List<Bunch>(), has_improved = false
  for bunch in take @bunches() {
    if @causes_shortage(bunch) { causing.push(bunch) } else { harmless.push(bunch) }
  }

  causes = causing.size
  var bunches = causing + harmless
  for first in 0..causes {
    for second in first + 1..bunches.size {
      while @improve_exchange(bunches[first], bunches[second]) {
        has_improved = true
        for at in [first, second] {
          bunches[at] = @bunch(bunches[at].speaks, bunches[at].time, bunches[at].members)
        }
      }
    }
  }

  has_improved
}

// Moves one break of each bunch, if that lowers the shortage.
fn Search.improve_exchange(edit self, a: Bunch, b: Bunch) -> Bool {
  if a.choices.is_empty() or b.choices.is_empty() { return false }
  if not (a.reaches(b.time) or b.reaches(a.time)) { return false }

  @tally.bring_back(a.speaks, a.time)
  a_cost = @present_cost(a.speaks, a.time)
  @tally.bring_back(b.speaks, b.time)
  found = @best_exchange(a, b, below: a_cost + @present_cost(b.speaks, b.time))
  @tally.send_away(a.speaks, found?.a_time else a.time)
  @tally.send_away(b.speaks, found?.b_time else b.time)

  exchange = found else return false
  @piece(exchange.a).time = exchange.a_time
  @piece(exchange.b).time = exchange.b_time
  true
}

// Two breaks, and their new times.
data Exchange { a: BreakId, a_time: Span, b: BreakId, b_time: Span }

// With a break of each bunch out of the tally, finds the times for them that cost least together.
fn Search.best_exchange(edit self, a: Bunch, b: Bunch, below: Int) -> Exchange? {
  // Another absence never makes one cheaper, so this is the least that b can cost, wherever a goes.
  var b_least = below
  for time in b.choices {
    b_least = min(b_least, @tally.cost(b.speaks, time) else continue)
  }

  var best: Exchange? = none, least = below
  for a_time in a.choices {
    if b_least >= least { break }
    a_cost = @tally.cost(a.speaks, a_time) else continue
    if a_cost + b_least >= least { continue }

    @tally.send_away(a.speaks, a_time)
    for b_time in b.choices {
      cost = a_cost + (@tally.cost(b.speaks, b_time) else continue)
      if cost < least and @exchange(a, a_time, b, b_time) is some(found) {
        (best, least) = (found, cost)
      }
    }

    @tally.bring_back(a.speaks, a_time)
  }

  best
}

// Finds two agents, one from each bunch, who can take those times.
fn Search.exchange(self, a: Bunch, a_time: Span, b: Bunch, b_time: Span) -> Exchange? {
  b_takers = @takers(b, b_time)
  for first in @takers(a, a_time) {
    second = b_takers.first_where(each => each.lane != first.lane) else continue
    return Exchange { a: first, a_time, b: second, b_time }
  }

  none
}

fn Search.takers(self, bunch: Bunch, time: Span) -> List<BreakId> {
  bunch.members.filter(id => @piece(id).choices.has(time) and @has_room(id, time))
}
