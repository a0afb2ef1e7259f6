import ./absence
import ./office { SmallDay, small_plan }

expect find(small_plan(), 48) is none

expect find(small_plan(), 49)
  == Bottleneck { lines: language.those(line => line != :english), needed: 3, speakers: 2 }

expect Bottleneck { lines: language.those(_ => true), needed: 3, speakers: 1 }.text()
  == "The three lines need 3, and only 1 available agent speaks any of them."

test "it accounts for the whole shortage, and for who could ease it" (drawn: SmallDay) {
  day = drawn.plan()
  for quarter in day.hours().start..day.hours().end {
    cause = find(day, quarter)
    coverage = day.coverage(quarter)
    expect (cause?.lacking() else 0) == coverage.total_shortage()
    for line in Language.all {
      if coverage.shortage(line) > 0 { expect cause?.lines.at(line) == true }
    }

    for lane, someone in day.agents {
      if someone.is_available(quarter) { continue }
      expect (cause?.is_eased_by(someone) else false) == (absence.cost(day, lane, quarter) > 0)
    }
  }
}
