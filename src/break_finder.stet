// Finds a break again in another version of the roster, whatever the order of its rows, the needs'
// hours, or the case and spaces of its names.
import ./agent { Agent, Kind, name_key }
import ./clock { TimeOfDay, quarters_per_day }
import ./plan { BreakId }

pub type BreakFinder { ids: Map<Description, BreakId> }

// No two breaks in a roster have the same one.
data Description { owner: Text, kind: Kind, start: TimeOfDay }

fn describe(owner: Agent, index: Size) -> Description {
  pause = owner.breaks[index]
  Description {
    owner: name_key(owner.name),
    kind: pause.kind,
    start: pause.time.start % quarters_per_day,
  }
}

pub fn BreakFinder.new(agents: [Agent]) -> BreakFinder {
  var ids = Map<Description, BreakId>()
  for lane, owner in agents {
    for index in 0..owner.breaks.size { ids[describe(owner, index)] = BreakId { lane, index } }
  }

  BreakFinder { ids }
}

// Returns the break that has the same agent, kind and start as that one of `others`.
pub fn BreakFinder.find(self, others: [Agent], id: BreakId) -> BreakId? {
  @ids.get(describe(others[id.lane], id.index))
}
