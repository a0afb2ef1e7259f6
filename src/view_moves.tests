// The keys that move, pin and put back one break.
import ./app { App }
import ./clock
import ./office { small_plan }
import ./view { back_tab, down, expected_effect, left, right, screen_after, type_keys, up }

test "moving a break reassigns the agents at once" {
  screen = screen_after("\t" + each(">>>>>", ",......"))
  expect screen.contains("Every line is covered") and screen.contains("Mona: meal 13:30-14:00")
  expect screen.contains("Karim A F A───────────────────────F───────")
}

test "a move says what it did to the shortage, until the next key" {
  expect screen_after("\t>").contains("Moved Mona's meal to 12:30: no change.")
  expect screen_after("\t>>>>").contains("Moved Mona's meal to 13:15: fills 15 min.")
  expect screen_after("\t>>>><").contains("Moved Mona's meal to 13:00: opens 15 min.")
  expect not screen_after("\t>" + left).contains("Moved")
}

test "a break that can go no further stays whole, and says why" {
  early = screen_after("\t<<")
  expect early.contains("Any earlier, the meal would be outside the shift.")
  expect early.contains("Mona: meal 12:00-12:30")
  late = screen_after("\t\t>>")
  expect late.contains("Any later, the prayer would be outside its protected window, 12:45-13:30.")
  expect late.contains("Omar: prayer 13:15-13:30")
  expect screen_after(">").contains("There's no break under the cursor.")
}

test "a break hops over another" {
  roster = office.roster_csv + "Mona,coaching,12:45,13:15,,,,\n"
  var app = App.new(office.plan_from(roster, office.needs_csv))
  expect type_keys(edit app, "\t>").contains("Mona: meal 13:15-13:45")
}

test "a selected break is offered other times, and a digit takes one" {
  offered = screen_after("\t")
  expect offered.contains(
    "[1] 13:15 fills 30 min    [2] 13:30 fills 30 min    [3] 13:00 fills 15 min"
  )
  expect offered.contains("[4] 12:00 no change       [5] 12:30 no change       [6] 12:45 no change")
  expect screen_after("\t2").contains("Moved Mona's meal to 13:30: fills 30 min.")
  expect screen_after("\t2u").contains("Mona: meal 12:15-12:45")
}

test "a digit with no offer moves nothing" {
  expect screen_after("1").contains("There's no break under the cursor.")
  expect screen_after("\t\t3").contains("There's no offer 3.")
  var app = App.new(
    office.plan_from(office.roster_csv.replace("12:45,13:30", "13:00,13:15"), office.needs_csv)
  )
  expect type_keys(edit app, "\t\t").contains("There's no other time for it.")
}

test "a digit does what the screen offered beside it" (drawn: office.SmallDay, tabs: office.Few) {
  var app = App.new(drawn.plan())
  screen = type_keys(edit app, "\t".repeat(tabs + 1))
  before = app.plan.total_shortage()
  for key in "123456".chars {
    var taken = copy app
    _ = type_keys(edit taken, "{key}")
    if taken.plan == app.plan {
      expect not screen.contains("[{key}]")
      continue
    }

    words = expected_effect(taken.plan.total_shortage() - before)
    expect screen.contains("[{key}] {clock.label(taken.quarter)} {words}")
  }
}

test "x pins just the selected break, which its lane and its details show" {
  pinned = screen_after("\t\tx")
  expect pinned.contains("Omar: prayer 13:00-13:15, protected within 12:45-13:30, pinned")
  expect pinned.contains("════PPPPA═") and pinned.contains("F───mmmmmmmmF")
  expect screen_after("\t\txx" + left + right) == screen_after("\t\t")
  expect not screen_after("\t\tx\t").contains("pinned")
  expect screen_after("x").contains("There's no break under the cursor.")
  expect screen_after("?").contains("Pinned  MM meal  PP prayer  CC coaching  RR rest")
}

test "a pinned break can be moved by hand, and stays pinned" {
  expect screen_after("\tx" + each("1", ">>>>", "1>u")).contains("Mona: meal 13:15-13:45, pinned")
  expect screen_after("\txu").contains("There's nothing to undo.")
}

test "undo takes back each move in turn" {
  var app = App.new(small_plan())
  expect type_keys(edit app, "\t>>\t<uu").contains("Mona: meal 12:30-13:00")
  expect type_keys(edit app, "uu").contains("There's nothing to undo.")
  expect app.plan == small_plan()
}

test "whatever keys are pressed, breaks stay whole and in bounds, and can be put back" (
  drawn: office.SmallDay,
  choices: List<u8>,
) {
  keys: [Str] = [
    "\t",
    back_tab,
    "n",
    "<",
    ">",
    "1",
    "2",
    "6",
    "u",
    up,
    down,
    left,
    right,
    "x",
    "s",
    "s\ts",
    "a\r",
    "A\r",
  ]
  loaded = drawn.plan()
  var app = App.new(loaded)
  typed = choices.first_items(20)
  for choice in typed {
    _ = type_keys(edit app, keys[choice % keys.size])
    for lane, owner in app.plan.agents {
      for index, pause in owner.breaks {
        first = loaded.agents[lane].breaks[index]
        expect pause.time.length() == first.time.length() and owner.shift.contains(pause.time)
        expect (first.window else owner.shift).contains(pause.time)
      }
    }
  }

  _ = type_keys(edit app, "u".repeat(typed.size))
  expect app.plan == loaded
}
