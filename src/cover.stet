// Assigns the agents to lines for one quarter hour.
//
// Here an agent is a position in two lists. `speaks` has the lines that each agent can answer,
// which is none of them for someone who's away, and `lines` has the one that each is answering.
import ./language { Language, Languages, Need, PerLine }

part cover_progress, cover_trades

// Nobody is on a line that they can't answer.
pub spec fn is_possible(speaks: [Languages], lines: [Language?]) -> Bool {
  lines.size == speaks.size and every i in 0..lines.size {
    if lines[i] is some(line) { speaks[i].at(line) }
  }
}

// Everyone who can answer a line is on one.
pub spec fn is_complete(speaks: [Languages], lines: [Language?]) -> Bool {
  is_possible(speaks, lines) and every i in 0..lines.size {
    lines[i] is not none or not (speaks[i].arabic or speaks[i].english or speaks[i].french)
  }
}

pub spec fn on_line(lines: [Language?], line: Language) -> Int { lines.count(each => each == line) }

pub spec fn unmet(need: Need, lines: [Language?], line: Language) -> Int {
  max(need.at(line) - on_line(lines, line), 0)
}

pub spec fn total_unmet(need: Need, lines: [Language?]) -> Int {
  unmet(need, lines, :arabic) + unmet(need, lines, :english) + unmet(need, lines, :french)
}

// No other assignment of these agents leaves less unmet.
pub spec fn is_best(speaks: [Languages], need: Need, lines: [Language?]) -> Bool {
  every other: List<Language?> {
    if is_possible(speaks, other) { total_unmet(need, lines) <= total_unmet(need, other) }
  }
}

// Two agents have each gone to the other's previous line, or three have gone round in a ring. With
// three lines, any larger group that trades lines among themselves includes one of those.
pub spec fn has_trade(previous: [Language?], lines: [Language?]) -> Bool {
  any first in 0..lines.size {
    any second in 0..lines.size {
      takes_line_of(previous, lines, first, second)
        and (takes_line_of(previous, lines, second, first) or any third in 0..lines.size {
          takes_line_of(previous, lines, second, third)
            and takes_line_of(previous, lines, third, first)
        })
    }
  }
}

spec fn takes_line_of(previous: [Language?], lines: [Language?], agent: Int, other: Int) -> Bool {
  lines.get(agent) is some(some(line))
    and previous.get(other) == some(some(line))
    and previous.get(agent) != some(some(line))
}

pub spec fn speaks_any(speaks: Languages, group: Languages) -> Bool {
  (speaks.arabic and group.arabic)
    or (speaks.english and group.english)
    or (speaks.french and group.french)
}

// How many more agents these lines need than there are who speak any of them.
pub spec fn lack(speaks: [Languages], need: Need, group: Languages) -> Int {
  (if group.arabic { Int(need.arabic) } else { 0 })
    + (if group.english { Int(need.english) } else { 0 })
    + (if group.french { Int(need.french) } else { 0 })
    - speaks.count(each => speaks_any(each, group))
}

// The most that any group of lines lacks. It's what a best assignment leaves unmet (Hall's
// theorem), and so shows that this depends only on who's available.
pub spec fn least_unmet(speaks: [Languages], need: Need) -> Int {
  opaque
  var most = 0
  most = max(most, lack(speaks, need, Languages { arabic: true, english: false, french: false }))
  most = max(most, lack(speaks, need, Languages { arabic: false, english: true, french: false }))
  most = max(most, lack(speaks, need, Languages { arabic: false, english: false, french: true }))
  most = max(most, lack(speaks, need, Languages { arabic: true, english: true, french: false }))
  most = max(most, lack(speaks, need, Languages { arabic: true, english: false, french: true }))
  most = max(most, lack(speaks, need, Languages { arabic: false, english: true, french: true }))
  max(most, lack(speaks, need, Languages { arabic: true, english: true, french: true }))
}

// What each line needs, and what it has.
pub data Coverage { need: Need, staffed: PerLine<Size> }

pub fn Coverage.of(need: Need, lines: [Language?]) -> Coverage {
  claim result.need == need
  claim every line: Language { result.staffed.at(line) == on_line(lines, line) }

  staffed = PerLine<Size> {
    arabic: lines.count(line => line == :arabic),
    english: lines.count(line => line == :english),
    french: lines.count(line => line == :french),
  }

  Coverage { need, staffed }
}

pub fn Coverage.shortage(self, line: Language) -> Size {
  max(@need.at(line) - @staffed.at(line), 0)
}

pub fn Coverage.total_shortage(self) -> Int {
  @shortage(:arabic) + @shortage(:english) + @shortage(:french)
}

pub fn Coverage.has_spare(self, line: Language) -> Bool { @staffed.at(line) > @need.at(line) }

// A way to shift one agent's worth of cover between two lines. Either someone on `from` speaks
// `to`, or they relieve someone on `via` who does. With three lines, no chain is longer than that.
data Route { from: Language, via: Language, to: Language }

const routes = [
  Route { from: :english, via: :french, to: :arabic },
  Route { from: :french, via: :english, to: :arabic },
  Route { from: :arabic, via: :french, to: :english },
  Route { from: :french, via: :arabic, to: :english },
  Route { from: :arabic, via: :english, to: :french },
  Route { from: :english, via: :arabic, to: :french },
]

// Returns each agent's line. Agents start on their `previous` line, and are only moved from it to
// help a line that's short.
pub fn assign(speaks: [Languages], need: Need, previous: [Language?]) -> List<Language?> {
  require previous.size == speaks.size

  claim terminates
  claim is_complete(speaks, result)
  claim is_best(speaks, need, result)
  claim total_unmet(need, result) == least_unmet(speaks, need)
  claim if could_stay(speaks, previous) { not has_trade(previous, result) }

  // No line that's needed goes unanswered while one of its speakers shares another with a
  // colleague, or is on one that needs nobody.
  claim every i in 0..result.size {
    every dead: Language {
      if result[i] is some(line) and speaks[i].at(dead) and need.at(dead) > 0 {
        on_line(result, dead) > 0 or (on_line(result, line) == 1 and need.at(line) > 0)
      }
    }
  }

  var lines = List.filled_by(speaks.size, i => starting_line(speaks[i], previous[i]))
  loop {
    invariant is_complete(speaks, lines)
    decreases (total_unmet(need, lines), unevenness(need, lines), changes(previous, lines))

    if next_route(speaks, need, lines) is some(route) {
      spec before = lines
      follow(speaks, edit lines, route)
      proof makes_progress(need, before, lines, route)
    } else if not undo_trade(speaks, previous, edit lines) {
      break
    }
  }

  proof settled_is_best(speaks, need, lines)
  proof settled_answers_lines(speaks, need, lines)
  lines
}

fn starting_line(speaks: Languages, previous: Language?) -> Language? {
  if previous is some(line) and speaks.at(line) { return line }
  Language.all.first_where(line => speaks.at(line))
}

// Prefers a spare agent, and then the route that disturbs fewer people.
fn next_route(speaks: [Languages], need: Need, lines: [Language?]) -> Route? {
  require lines.size == speaks.size

  claim if result is some(route) {
    is_route(route) and is_gain(need, lines, route.from, route.to)
  }

  claim every route in routes {
    if result is none and has_mover(speaks, lines, route.from, route.to) {
      not is_gain(need, lines, route.from, route.to)
    }
  }

  coverage = Coverage.of(need, lines)
  routes
    .filter(
      route => is_worthwhile(coverage, route.from, route.to) and is_open(speaks, lines, route)
    )
    .min_by(
      route => (
        not coverage.has_spare(route.from),
        not can_move(speaks, lines, route.from, route.to),
      )
    )
}

// A spare agent always goes to a line that's short. Between two lines that both want an agent, the
// one that would have the smaller share of its need without them gets them, and a tie goes to the
// earlier line. That's a strict order on the places to fill, so the moves can't go round in
// circles.
fn is_worthwhile(coverage: Coverage, from: Language, to: Language) -> Bool {
  if coverage.shortage(to) == 0 { return false }
  if coverage.has_spare(from) { return true }
  if coverage.staffed.at(from) == 0 { return false }

  // The shares are multiplied by both needs, to keep them whole.
  to_share = i128(coverage.staffed.at(to)) * coverage.need.at(from)
  from_share = i128(coverage.staffed.at(from) - 1) * coverage.need.at(to)
  to_share < from_share or (to_share == from_share and Int(to) < Int(from))
}

fn is_open(speaks: [Languages], lines: [Language?], route: Route) -> Bool {
  require lines.size == speaks.size

  can_move(speaks, lines, route.from, route.to)
    or (can_move(speaks, lines, route.from, route.via)
      and can_move(speaks, lines, route.via, route.to))
}

fn follow(speaks: [Languages], edit lines: [Language?], route: Route) {
  require lines.size == speaks.size

  claim if is_complete(speaks, old lines) { is_complete(speaks, lines) }
  claim if is_route(route) { has_followed(old lines, lines, route) }

  if mover(speaks, lines, route.from, route.to) is some(agent) {
    lines[agent] = route.to
    return
  }

  relief = mover(speaks, lines, route.from, route.via) else panic("the route is open")
  relieved = mover(speaks, lines, route.via, route.to) else panic("the route is open")
  lines[relief] = route.via
  lines[relieved] = route.to
}

fn can_move(speaks: [Languages], lines: [Language?], from: Language, to: Language) -> Bool {
  require lines.size == speaks.size

  claim result == has_mover(speaks, lines, from, to)

  mover(speaks, lines, from, to) is not none
}

// Returns an agent who's on one line and can answer the other.
fn mover(speaks: [Languages], lines: [Language?], from: Language, to: Language) -> Size? {
  require lines.size == speaks.size

  claim (result is not none) == has_mover(speaks, lines, from, to)
  claim if result is some(agent) {
    agent < lines.size and lines[agent] == from and speaks[agent].at(to)
  }

  for agent, line in lines {
    if line == from and speaks[agent].at(to) { return agent }
  }

  none
}

spec fn has_mover(speaks: [Languages], lines: [Language?], from: Language, to: Language) -> Bool {
  any i in 0..min(lines.size, speaks.size) { lines[i] == from and speaks[i].at(to) }
}

spec fn reaches(speaks: [Languages], lines: [Language?], from: Language, to: Language) -> Bool {
  from == to
    or has_mover(speaks, lines, from, to)
    or (has_mover(speaks, lines, from, :arabic) and has_mover(speaks, lines, :arabic, to))
    or (has_mover(speaks, lines, from, :english) and has_mover(speaks, lines, :english, to))
    or (has_mover(speaks, lines, from, :french) and has_mover(speaks, lines, :french, to))
}

// The line is short, or could pass an agent to one that is.
spec fn is_tight(speaks: [Languages], need: Need, lines: [Language?], line: Language) -> Bool {
  (unmet(need, lines, :arabic) > 0 and reaches(speaks, lines, line, :arabic))
    or (unmet(need, lines, :english) > 0 and reaches(speaks, lines, line, :english))
    or (unmet(need, lines, :french) > 0 and reaches(speaks, lines, line, :french))
}

// Everyone who speaks a tight line's language is already on a tight line, and none of those lines
// has anyone to spare. So no assignment can put more people to use on them.
proof fn settled_is_best(speaks: [Languages], need: Need, lines: [Language?]) {
  require is_complete(speaks, lines)
  require every line: Language {
    if is_tight(speaks, need, lines, line) { on_line(lines, line) <= need.at(line) }
  }

  claim is_best(speaks, need, lines)
  claim total_unmet(need, lines) == least_unmet(speaks, need)

  tight = Languages {
    arabic: is_tight(speaks, need, lines, :arabic),
    english: is_tight(speaks, need, lines, :english),
    french: is_tight(speaks, need, lines, :french),
  }

  prove every other: List<Language?> {
    if is_possible(speaks, other) { total_unmet(need, lines) <= total_unmet(need, other) }
  } by {
    no_more_on(tight, lines, other)
  }

  prove every group: Languages { lack(speaks, need, group) <= total_unmet(need, lines) } by {
    only_speakers_on(group, speaks, lines)
  }

  all_speakers_on(tight, speaks, lines)

  // No group lacks more than what's unmet, and the tight lines lack just that.
  prove lack(speaks, need, tight) == total_unmet(need, lines)
}

proof fn settled_answers_lines(speaks: [Languages], need: Need, lines: [Language?]) {
  require lines.size == speaks.size
  require every route in routes {
    if has_mover(speaks, lines, route.from, route.to) {
      not is_gain(need, lines, route.from, route.to)
    }
  }

  claim every i in 0..lines.size {
    every dead: Language {
      if lines[i] is some(line) and speaks[i].at(dead) and need.at(dead) > 0 {
        on_line(lines, dead) > 0 or (on_line(lines, line) == 1 and need.at(line) > 0)
      }
    }
  }
}

proof fn only_speakers_on(group: Languages, speaks: [Languages], lines: [Language?]) {
  require is_possible(speaks, lines)

  claim on_lines(lines, group) <= speaks.count(each => speaks_any(each, group))

  if lines.size > 0 {
    only_speakers_on(group, speaks[..lines.size - 1], lines[..lines.size - 1])
  }
}

proof fn all_speakers_on(group: Languages, speaks: [Languages], lines: [Language?]) {
  require lines.size == speaks.size
  require every i in 0..lines.size {
    if speaks_any(speaks[i], group) { is_among(lines[i], group) }
  }

  claim speaks.count(each => speaks_any(each, group)) <= on_lines(lines, group)

  if lines.size > 0 {
    all_speakers_on(group, speaks[..lines.size - 1], lines[..lines.size - 1])
  }
}

spec fn is_among(line: Language?, group: Languages) -> Bool { line is some(on) and group.at(on) }

spec fn on_lines(lines: [Language?], group: Languages) -> Int {
  (if group.arabic { on_line(lines, :arabic) } else { 0 })
    + (if group.english { on_line(lines, :english) } else { 0 })
    + (if group.french { on_line(lines, :french) } else { 0 })
}

proof fn no_more_on(group: Languages, lines: [Language?], other: [Language?]) {
  claim if other.size == lines.size and every i in 0..lines.size {
    if is_among(other[i], group) { is_among(lines[i], group) }
  } {
    on_lines(other, group) <= on_lines(lines, group)
  }

  if lines.size > 0 and other.size > 0 {
    no_more_on(group, lines[..lines.size - 1], other[..other.size - 1])
  }
}
