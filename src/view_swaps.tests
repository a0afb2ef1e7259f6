// The keys that mark and swap breaks.
import ./app { App }
import ./model
import ./office
import ./plan { BreakId, Plan }
import ./view {
  back_tab, down, end, escape, expected_effect, home, left, page_down, page_up, right, screen_after,
  top_rows, type_keys, up,
}

const mona_question = "Swap Mona's meal with which break? Select it and press s."

fn trio_app(more_rows: Str = "") -> App {
  App.new(office.plan_from(office.first_copy + more_rows, office.trio_needs))
}

test "the question stays while the cursor moves, and at a key that does nothing" {
  var app = trio_app()
  key = each(up, down, left, right, home, end, page_up, page_down, "\t", back_tab, "n", "z", "\r")
  expect type_keys(edit app, "\ts" + key).contains(mona_question) and app.request is none
}

test "another message doesn't hide the question" {
  var app = App.new(
    office.plan_from(office.first_copy, office.trio_needs.replace("15:00,1,0", "15:00,1,1"))
  )
  expect type_keys(edit app, "\tsnn").lines()[21..23].map(row => row.trim_end())
    == [mona_question, "Nobody who could help is on a break then."]
  expect type_keys(edit app, "s").lines()[21..23].map(row => row.trim_end())
    == [mona_question, "There's no break under the cursor. Tab selects one."]
}

test "s anywhere on the marked break drops the mark, as Esc does" {
  expect screen_after("\ts" + right + each("s", escape)) == screen_after("\t" + right)
}

test "any other command drops the mark, and does its usual job" {
  key = each("<", ">", ",", ".", "1", "6", "x", "a", "A", "u", "p", "r", "?", "q")
  var marked = trio_app(), plain = trio_app()
  expect type_keys(edit marked, "\ts").contains(mona_question)
  _ = type_keys(edit plain, "\t")
  expect type_keys(edit marked, key) == type_keys(edit plain, key) and marked == plain
}

test "one agent's breaks can be swapped, and a pin stays with its break" {
  var app = trio_app("Sara,rest,10:00,10:15,,,\nSara,coaching,15:45,16:00,,,\n")
  swapped = type_keys(edit app, "\t\t\txs\ts")
  expect swapped.contains("Swapped Sara's rest and Sara's coaching: no change.")
  expect top_rows(swapped, 24).has("Sara: rest 15:45-16:00, pinned")
  expect top_rows(type_keys(edit app, back_tab), 24).has("Sara: coaching 10:00-10:15")
}

test "a swap that doesn't fit says why, and leaves her to choose another break" {
  (row, reason) = each(
    ("Sara,rest,15:45,16:00,,,", "Mona's meal would be outside the shift"),
    (
      "Sara,prayer,15:00,15:15,,14:30,15:30",
      "Sara's prayer would be outside its protected window, 14:30-15:30",
    ),
  )
  var app = trio_app(row)
  _ = type_keys(edit app, "\ts\t\t")
  before = copy app
  refused = type_keys(edit app, "s")
  expect refused.contains("Not swapped: {reason}.") and refused.contains(mona_question)
  app.notice.clear()
  expect app == before
  expect type_keys(edit app, back_tab + "s").contains("Swapped Mona's meal and Omar's meal")
}

fn break_ids(day: Plan) -> List<BreakId> {
  var ids = List<BreakId>()
  for lane, owner in day.agents {
    for index in 0..owner.breaks.size { ids.push(BreakId { lane, index }) }
  }

  ids
}

// Does what s does on the break's last quarter hour, and returns its name.
fn choose(edit app: App, id: BreakId) -> Text {
  pause = app.plan.agents[id.lane].breaks[id.index]
  app.move_cursor(id.lane - app.lane, pause.time.end - 1 - app.quarter)
  app.mark_or_swap()
  "Agent {id.lane}'s {pause.kind.name}"
}

test "any two breaks are swapped just if they fit, with the effect that's said" (seed: u64) {
  (day, _) = model.tight_day(seed)
  was = model.starts_of(day)
  for first in break_ids(day) {
    for second in break_ids(day).filter(id => id != first) {
      var app = App.new(day), starts = copy was
      names = "{choose(edit app, first)} and {choose(edit app, second)}"
      starts[first.lane][first.index] = was[second.lane][second.index]
      starts[second.lane][second.index] = was[first.lane][first.index]
      if model.fits(day, starts) {
        change = model.shortage(day, starts) - model.shortage(day, was)
        expect app.notice == "Swapped {names}: {expected_effect(change)}."
        expect model.starts_of(app.plan) == starts
      } else {
        expect app.notice.starts_with("Not swapped") and app.plan == day and app.request is none
      }

      app.undo()
      expect app.plan == day
    }
  }
}
