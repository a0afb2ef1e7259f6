// Says what it would cost for an agent to be away, without assigning anyone to a line.
//
// A quarter hour's shortage is the most that any group of lines lacks (cover.least_unmet). So one
// more absence adds to it just if the agent speaks a language of a group that lacks that much.
import ./assignment
import ./clock { Quarter, Span }
import ./language { Language, Languages, Need, groups, overlap }
import ./plan { Plan }

pub type Tally { opens: Quarter, slots: List<Slot> }

// One quarter hour.
data Slot {
  need: Need,
  // How many more agents each group of lines needs than there are who speak any of them.
  lacks: [Int; 7],
  // The languages that are needed, and had a speaker when the tally was made.
  guarded: Languages = language.no_languages,
  // The languages whose speakers can't be spared without adding to the shortage.
  tight: Languages = language.no_languages,
  // The guarded languages that are down to their last speaker.
  last: Languages = language.no_languages,
}

// `on_duty` has the lines that each agent can answer then.
fn Slot.of(need: Need, on_duty: [Languages]) -> Slot {
  var slot = Slot { need, lacks: [0; 7] }
  for at, group in groups {
    speakers = on_duty.count(speaks => overlap(speaks, group))
    slot.lacks[at] = language.total_need(need, group) - speakers
  }

  slot.guarded = language.those(line => need.at(line) > 0 and slot.speakers(line) > 0)
  slot.refresh(shortage: max(slot.lacks.max() else 0, 0))
  slot
}

fn Slot.speakers(self, line: Language) -> Int { @need.at(line) - @lacks[Int(line)] }

// Adds to the number of available agents who speak those languages. The search spends much of its
// time here, and is slower if the shortage is found in a loop of its own.
fn Slot.count(edit self, speaks: Languages, change: Int) {
  var shortage = 0
  for at, group in groups {
    if overlap(speaks, group) { @lacks[at] -= change }
    shortage = max(shortage, @lacks[at])
  }

  @refresh(shortage)
}

// Works out `tight` and `last`. The shortage is the most that any group lacks, or 0.
fn Slot.refresh(edit self, shortage: Int) {
  var tight = language.no_languages
  for at, group in groups {
    if @lacks[at] == shortage {
      tight = language.those(line => tight.at(line) or group.at(line))
    }
  }

  @tight = tight
  @last = language.those(line => @guarded.at(line) and @speakers(line) == 1)
}

pub fn Tally.of(day: Plan) -> Tally {
  opens = day.hours().start
  slots = List.filled_by(day.hours().length(), at => {
    Slot.of(day.needs.by_quarter[at], assignment.speakers(day.agents, opens + at))
  })

  Tally { opens, slots }
}

// Counts an agent who was away then as available.
pub fn Tally.bring_back(edit self, speaks: Languages, time: Span) {
  for edit slot in @slots[time.start - @opens..time.end - @opens] { slot.count(speaks, 1) }
}

pub fn Tally.send_away(edit self, speaks: Languages, time: Span) {
  for edit slot in @slots[time.start - @opens..time.end - @opens] { slot.count(speaks, -1) }
}

// Returns what sending an available agent away would add to the day's shortage, or none if it would
// take a needed language's last speaker.
pub fn Tally.cost(self, speaks: Languages, time: Span) -> Size? {
  var cost = 0
  for slot in @slots[time.start - @opens..time.end - @opens] {
    if overlap(speaks, slot.last) { return none }
    if overlap(speaks, slot.tight) { cost += 1 }
  }

  cost
}
