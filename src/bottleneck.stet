// Says why a shortage can't be filled. It counts speakers, and never looks at the assignment.
import ./agent { Agent }
import ./assignment { on_duty }
import ./clock { Quarter }
import ./cover
import ./language { Language, Languages, groups, overlap }
import ./plan { Plan }

// These lines together need more agents than there are available who speak any of their languages.
pub data Bottleneck { lines: Languages, needed: Int, speakers: Size }

// Returns the group of lines that lacks the most agents, or none if every line can be covered. In a
// tie it's the earlier in `groups`, which blames as few lines as it can.
pub fn find(day: Plan, quarter: Quarter) -> Bottleneck? {
  require day.hours().has(quarter)

  // It accounts for the whole shortage, and is none just when there isn't one.
  claim (result is none) == (day.coverage(quarter).total_shortage() == 0)
  claim if result is some(cause) {
    cause.needed - cause.speakers == day.coverage(quarter).total_shortage()
  }

  need = day.needs.at(quarter)
  spec speaks = on_duty(day.agents, quarter)
  var worst: Bottleneck? = none
  for at, lines in groups {
    invariant if worst is some(cause) {
      cause.needed - cause.speakers > 0 and any i in 0..at {
        cause.needed - cause.speakers == cover.lack(speaks, need, groups[i])
      }
    }

    invariant every i in 0..at {
      cover.lack(speaks, need, groups[i])
        <= if worst is some(cause) { cause.needed - cause.speakers } else { 0 }
    }

    candidate = Bottleneck {
      lines,
      needed: language.total_need(need, lines),
      speakers: count_speakers(day.agents, quarter, lines),
    }

    prove candidate.needed - candidate.speakers == cover.lack(speaks, need, lines)

    if candidate.lacking() > (worst?.lacking() else 0) { worst = candidate }
  }

  worst
}

fn count_speakers(agents: [Agent], quarter: Quarter, lines: Languages) -> Size {
  claim result == on_duty(agents, quarter).count(each => cover.speaks_any(each, lines))

  agents.count(each => each.is_available(quarter) and overlap(each.speaks, lines))
}

fn Bottleneck.lacking(self) -> Int { @needed - @speakers }

pub fn Bottleneck.is_eased_by(self, someone: Agent) -> Bool { overlap(someone.speaks, @lines) }

pub fn Bottleneck.text(self) -> Text {
  (subject, object): (Text, Str) = match Language.all.filter(line => @lines.at(line)) {
    [only] => ("{only.title} needs", "it")
    [first, second] => ("{first.title} and {second.title} need", "either")
    else => ("The three lines need", "any of them")
  }

  available = match @speakers {
    0 => "nobody available speaks"
    1 => "only 1 available agent speaks"
    else => "only {@speakers} available agents speak"
  }

  "{subject} {@needed}, and {available} {object}."
}
