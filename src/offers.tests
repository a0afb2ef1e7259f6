import ./clock { Span }
import ./office { SmallDay, small_plan }

fn summary(offers: [Offer]) -> Text {
  offers.map(offer => "{clock.label(offer.start)} {offer.change}").join(", ")
}

expect summary(for_break(small_plan(), 0, 0))
  == "13:15 -2, 13:30 -2, 13:00 -1, 12:00 0, 12:30 0, 12:45 0"

test "a protected break is only offered times inside its window" {
  expect summary(for_break(small_plan(), 2, 0)) == "13:15 0, 12:45 1"
}

// Tries every move of every break, and plans the whole day again for each.
fn expect_true_offers(day: Plan) {
  for lane, owner in day.agents {
    for index, pause in owner.breaks {
      var tried = List<Offer>()
      for start in 0..=day.hours().end {
        if start == pause.time.start { continue }
        var moved = copy day
        moved.move_break(lane, index, start) catch _ { continue }
        tried.push(Offer { start, change: moved.total_shortage() - day.total_shortage() })
      }

      offers = for_break(day, lane, index)
      expect offers.sorted_by(offer => offer.start) == tried
      expect offers.map(offer => offer.change).is_sorted()
    }
  }
}

test "the offers are just the moves that succeed, and each does what it says" (drawn: SmallDay) {
  expect_true_offers(drawn.plan())
}

test "the offers are true on a day of 24 hours, whenever it starts" {
  opens = each(0, 25, 95)
  at = [3, 5, 40, 90, 93, 94, 96, 98].map(after => clock.label(opens + after))
  needs = office.needs_of(opens, opens + 96, quarter => {
    after = quarter - opens
    "{after % 3},{after % 2},{after % 5 / 3}"
  })

  hours = Span { start: opens, end: opens + 96 }
  (_, times) = office.longest_shift(hours, including: each(hours.start, hours.end - 1))
  roster = """
    {office.roster_heading}
    Mona,shift,{times},Arabic French,,
    Mona,meal,{at[0]},{at[1]},,,
    Mona,prayer,{at[4]},{at[5]},,{at[3]},{at[7]}
    Sara,shift,{at[2]},{at[6]},Arabic English,,
    """
  expect_true_offers(office.plan_from(roster, needs))
}
