import ./agent { Agent, Break }
import ./clock { Span }
import ./language { Languages, Need }
import ./needs { Needs }
import ./office { small_plan }

fn summary(offers: [Offer]) -> Text {
  offers.map(offer => "{clock.label(offer.start)} {offer.change}").join(", ")
}

expect summary(for_break(small_plan(), 0, 0))
  == "13:15 -2, 13:30 -2, 13:00 -1, 12:00 0, 12:30 0, 12:45 0"

test "a protected break is only offered times inside its window" {
  expect summary(for_break(small_plan(), 2, 0)) == "13:15 0, 12:45 1"
}

const quarters = 8

type Start = Int where 0 <= it < quarters
type Length = Int where 1 <= it <= 3
type Few = u32 where it <= 2
data Pause { start: Start, length: Length, is_protected: Bool }
data Member { speaks: Languages, arrives: Few, pauses: [Pause; 3] }

// The breaks that don't fit are left out.
fn agent_from(member: Member) -> Agent {
  var made = Agent.new("", member.speaks, Span { start: Int(member.arrives), end: quarters })
  for pause in member.pauses {
    time = Span { start: pause.start, end: pause.start + pause.length }
    window = Span { start: max(time.start - 2, 0), end: time.end + 1 }
    made.add_break(Break {
      kind: :meal,
      time,
      window: if pause.is_protected { window } else { none },
    }) catch _ {}
  }

  made
}

test "the offers are just the moves that succeed, and each does what it says" (
  members: [Member; 4],
  wanted: [(Few, Few, Few); 8],
) {
  by_quarter = wanted.map(((arabic, english, french)) => Need { arabic, english, french })
  day = Plan.new(
    Needs { hours: Span { start: 0, end: quarters }, by_quarter },
    members.map(agent_from),
  )
  for lane, owner in day.agents {
    for index, pause in owner.breaks {
      var tried = List<Offer>()
      for start in 0..=quarters {
        if start == pause.time.start { continue }
        var moved = copy day
        moved.move_break(lane, index, start) catch _ { continue }
        tried.push(Offer { start, change: moved.total_shortage() - day.total_shortage() })
      }

      offers = for_break(day, lane, index)
      expect offers.sorted_by(offer => offer.start) == tried
      expect offers.map(offer => offer.change).is_sorted()
    }
  }
}
