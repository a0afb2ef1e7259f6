// Says why a shortage can't be filled. It counts speakers, and never looks at the assignment.
import ./agent { Agent }
import ./clock { Quarter }
import ./language { Language }
import ./plan { Plan }

// These lines together need more agents than there are available who speak any of their languages.
pub data Bottleneck { lines: List<Language>, needed: Int, speakers: Size }

// The smaller groups come first, so that a tie blames as few lines as it can.
const groups: List<List<Language>> = [
  [:arabic],
  [:english],
  [:french],
  [:arabic, :english],
  [:arabic, :french],
  [:english, :french],
  [:arabic, :english, :french],
]

// Returns the group of lines that lacks the most agents, or none if every line can be covered.
pub fn find(day: Plan, quarter: Quarter) -> Bottleneck? {
  need = day.needs.at(quarter)
  var worst: Bottleneck? = none
  for lines in groups {
    candidate = Bottleneck {
      lines,
      needed: lines.sum(line => Int(need.at(line))),
      speakers: day.agents.count(each => each.is_available(quarter) and speaks_any(each, lines)),
    }

    if candidate.lacking() > (worst?.lacking() else 0) { worst = candidate }
  }

  worst
}

fn speaks_any(someone: Agent, lines: [Language]) -> Bool {
  lines.any(line => someone.speaks.at(line))
}

fn Bottleneck.lacking(self) -> Int { @needed - @speakers }

pub fn Bottleneck.is_eased_by(self, someone: Agent) -> Bool { speaks_any(someone, @lines) }

pub fn Bottleneck.text(self) -> Text {
  (subject, object): (Text, Str) = match @lines {
    [only] => ("{only.title} needs", "it")
    [first, second] => ("{first.title} and {second.title} need", "either")
    else => ("The three lines need", "any of them")
  }

  available = match @speakers {
    0 => "nobody available speaks"
    1 => "only 1 available agent speaks"
    else => "only {@speakers} available agents speak"
  }

  "{subject} {@needed}, and {available} {object}."
}
