// Why reassigning finishes: each route leaves less unmet, or shares the same shortage more evenly.
part of cover

spec fn is_route(route: Route) -> Bool {
  route.from != route.via and route.via != route.to and route.from != route.to
}

spec fn has_followed(before: [Language?], after: [Language?], route: Route) -> Bool {
  on_line(after, route.from) == on_line(before, route.from) - 1
    and on_line(after, route.via) == on_line(before, route.via)
    and on_line(after, route.to) == on_line(before, route.to) + 1
}

spec fn is_gain(need: Need, lines: [Language?], from: Language, to: Language) -> Bool {
  to_share = on_line(lines, to) * need.at(from)
  from_share = (on_line(lines, from) - 1) * need.at(to)
  on_line(lines, to) < need.at(to)
    and (on_line(lines, from) > need.at(from)
      or (on_line(lines, from) > 0
        and (to_share < from_share or (to_share == from_share and Int(to) < Int(from)))))
}

// Adds up the ranks of the places that are filled, in the order that `is_worthwhile` uses.
spec fn unevenness(need: Need, lines: [Language?]) -> Int {
  claim result >= 0

  ranks(need, :arabic, on_line(lines, :arabic))
    + ranks(need, :english, on_line(lines, :english))
    + ranks(need, :french, on_line(lines, :french))
}

spec fn ranks(need: Need, line: Language, staffed: Int) -> Int {
  claim result >= 0

  if staffed <= 0 {
    0
  } else {
    ranks(need, line, staffed - 1) + rank(need, line, staffed - 1)
  }
}

// This is the share of its need that a line has without the place, multiplied by all three needs
// to keep it whole. The line's position breaks a tie.
spec fn rank(need: Need, line: Language, others: Int) -> Int {
  opaque

  claim if others >= 0 { result >= 0 }

  weight = match line {
    :arabic => max(Int(need.english), 1) * max(Int(need.french), 1)
    :english => max(Int(need.arabic), 1) * max(Int(need.french), 1)
    :french => max(Int(need.arabic), 1) * max(Int(need.english), 1)
  }

  3 * others * weight + Int(line)
}

proof fn makes_progress(need: Need, before: [Language?], after: [Language?], route: Route) {
  require is_route(route), is_gain(need, before, route.from, route.to)
  require has_followed(before, after, route)

  claim total_unmet(need, after) < total_unmet(need, before)
    or (total_unmet(need, after) == total_unmet(need, before)
      and unevenness(need, after) < unevenness(need, before))

  (left, joined) = (on_line(before, route.from) - 1, on_line(before, route.to))
  if left < need.at(route.from) { ranks_lower(need, route, left, joined) }
}

proof fn ranks_lower(need: Need, route: Route, left: Int, joined: Int) {
  require is_route(route), need.at(route.from) > 0, need.at(route.to) > 0

  spec gap = left * need.at(route.to) - joined * need.at(route.from)

  require gap > 0 or (gap == 0 and Int(route.to) < Int(route.from))

  claim rank(need, route.to, joined) < rank(need, route.from, left)

  third = max(Int(need.at(route.via)), 1)
  prove rank(need, route.from, left) == 3 * left * need.at(route.to) * third + Int(route.from)

  prove rank(need, route.to, joined) == 3 * joined * need.at(route.from) * third + Int(route.to)
}
