// Says what it would cost for an agent to be away, without assigning anyone to a line.
//
// A quarter hour's shortage is the most that any group of lines lacks (cover.least_unmet). So one
// more absence adds to it just if the agent speaks a language of a group that lacks that much.
import arrays
import ./clock { Quarter, Span }
import ./language { Language, Languages, Need, groups, overlap }
import ./plan { Plan }

pub type Tally { opens: Quarter, slots: List<Slot> }

// One quarter hour.
data Slot {
  need: Need,
  // How many more agents each group of lines needs than there are who speak any of them.
  lacks: [Int; 7],
  // The languages that are needed, and had a speaker when the tally was made.
  guarded: Languages = language.no_languages,
  // The languages whose speakers can't be spared without adding to the shortage.
  tight: Languages = language.no_languages,
  // The guarded languages that are down to their last speaker.
  last: Languages = language.no_languages,
}

fn Slot.speakers(self, line: Language) -> Int { @need.at(line) - @lacks[Int(line)] }

// Adds to the number of available agents who speak those languages. Call `refresh` afterwards.
fn Slot.count(edit self, speaks: Languages, change: Int) {
  for at, group in groups {
    if overlap(speaks, group) { @lacks[at] -= change }
  }
}

// Works out `tight` and `last` from the other fields.
fn Slot.refresh(edit self) {
  var shortage = 0
  for lack in @lacks { shortage = max(shortage, lack) }

  var tight = language.no_languages
  for at, group in groups {
    if @lacks[at] == shortage {
      tight = language.those(line => tight.at(line) or group.at(line))
    }
  }

  @tight = tight
  @last = language.those(line => @guarded.at(line) and @speakers(line) == 1)
}

pub fn Tally.of(day: Plan) -> Tally {
  var slots = List<Slot>()
  for at, need in day.needs.by_quarter {
    var slot = Slot { need, lacks: arrays.map(groups, group => language.total_need(need, group)) }
    for each in day.agents {
      if each.is_available(day.hours().start + at) { slot.count(each.speaks, 1) }
    }

    slot.guarded = language.those(line => need.at(line) > 0 and slot.speakers(line) > 0)
    slot.refresh()
    slots.push(slot)
  }

  Tally { opens: day.hours().start, slots }
}

// Counts an agent who was away then as available.
pub fn Tally.bring_back(edit self, speaks: Languages, time: Span) { @count(speaks, time, 1) }

pub fn Tally.send_away(edit self, speaks: Languages, time: Span) { @count(speaks, time, -1) }

fn Tally.count(edit self, speaks: Languages, time: Span, change: Int) {
  for edit slot in @slots[time.start - @opens..time.end - @opens] {
    slot.count(speaks, change)
    slot.refresh()
  }
}

// Returns what sending an available agent away would add to the day's shortage, or none if it would
// take a needed language's last speaker.
pub fn Tally.cost(self, speaks: Languages, time: Span) -> Size? {
  var cost = 0
  for slot in @slots[time.start - @opens..time.end - @opens] {
    if overlap(speaks, slot.last) { return none }
    if overlap(speaks, slot.tight) { cost += 1 }
  }

  cost
}
