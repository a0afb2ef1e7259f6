// Routes are followed one at a time, so together they may have agents trade lines for nothing.
part of cover

// Puts a pair or a ring of agents back on their previous lines, and returns false if none has
// traded.
fn undo_trade(speaks: [Languages], previous: [Language?], edit lines: [Language?]) -> Bool {
  require previous.size == speaks.size, lines.size == speaks.size

  claim if is_complete(speaks, old lines) { is_complete(speaks, lines) }
  claim every line: Language { on_line(lines, line) == on_line(old lines, line) }
  claim if result { changes(previous, lines) < changes(previous, old lines) }
  claim if not result { lines == old lines }
  claim if not result and is_possible(speaks, lines) and could_stay(speaks, previous) {
    not has_trade(previous, lines)
  }

  for at, route in routes {
    invariant every tried in routes[..at] { not is_traded(speaks, previous, lines, tried) }

    first = changer(speaks, previous, lines, route.from, route.to) else continue
    if changer(speaks, previous, lines, route.to, route.from) is some(second) {
      put_back(previous, edit lines, second)
    } else {
      second = changer(speaks, previous, lines, route.to, route.via) else continue
      third = changer(speaks, previous, lines, route.via, route.from) else continue
      put_back(previous, edit lines, second)
      put_back(previous, edit lines, third)
    }

    put_back(previous, edit lines, first)
    return true
  }

  false
}

fn put_back(previous: [Language?], edit lines: [Language?], agent: Size) {
  require previous.size == lines.size, agent < lines.size

  claim lines == (old lines).with_item_at(agent, previous[agent])
  claim if (old lines)[agent] != previous[agent] {
    changes(previous, lines) < changes(previous, old lines)
  }

  lines[agent] = previous[agent]
}

// Returns an agent who has gone from one line to the other, and could go back.
fn changer(
  speaks: [Languages],
  previous: [Language?],
  lines: [Language?],
  from: Language,
  to: Language,
) -> Size? {
  require previous.size == speaks.size, lines.size == speaks.size

  claim (result is not none) == has_changer(speaks, previous, lines, from, to)
  claim if result is some(agent) {
    agent < lines.size and lines[agent] == to and previous[agent] == from and speaks[agent].at(from)
  }

  for agent, line in lines {
    if line == to and previous[agent] == from and speaks[agent].at(from) { return agent }
  }

  none
}

spec fn has_changer(
  speaks: [Languages],
  previous: [Language?],
  lines: [Language?],
  from: Language,
  to: Language,
) -> Bool {
  any i in 0..min(lines.size, min(previous.size, speaks.size)) {
    lines[i] == to and previous[i] == from and speaks[i].at(from)
  }
}

spec fn is_traded(
  speaks: [Languages],
  previous: [Language?],
  lines: [Language?],
  route: Route,
) -> Bool {
  has_changer(speaks, previous, lines, route.from, route.to)
    and (has_changer(speaks, previous, lines, route.to, route.from)
      or (has_changer(speaks, previous, lines, route.to, route.via)
        and has_changer(speaks, previous, lines, route.via, route.from)))
}

// Everyone who isn't away can still answer their previous line.
pub spec fn could_stay(speaks: [Languages], previous: [Language?]) -> Bool {
  previous.size == speaks.size and every i in 0..speaks.size {
    if previous[i] is some(line) { speaks[i].at(line) or speaks[i] == language.no_languages }
  }
}

// How many agents aren't on their previous line.
spec fn changes(previous: [Language?], lines: [Language?]) -> Int {
  claim result >= 0

  last = lines.size - 1
  if last < 0 or last >= previous.size { return 0 }
  changes(previous, lines[..last]) + if lines[last] == previous[last] { 0 } else { 1 }
}
