import ./office { SmallDay, small_plan }

fn summary(offers: [Offer]) -> Text {
  offers.map(offer => "{clock.label(offer.start)} {offer.change}").join(", ")
}

expect summary(for_break(small_plan(), 0, 0))
  == "13:15 -2, 13:30 -2, 13:00 -1, 12:00 0, 12:30 0, 12:45 0"

test "a protected break is only offered times inside its window" {
  expect summary(for_break(small_plan(), 2, 0)) == "13:15 0, 12:45 1"
}

test "the offers are just the moves that succeed, and each does what it says" (drawn: SmallDay) {
  day = drawn.plan()
  for lane, owner in day.agents {
    for index, pause in owner.breaks {
      var tried = List<Offer>()
      for start in 0..=day.hours().end {
        if start == pause.time.start { continue }
        var moved = copy day
        moved.move_break(lane, index, start) catch _ { continue }
        tried.push(Offer { start, change: moved.total_shortage() - day.total_shortage() })
      }

      offers = for_break(day, lane, index)
      expect offers.sorted_by(offer => offer.start) == tried
      expect offers.map(offer => offer.change).is_sorted()
    }
  }
}
