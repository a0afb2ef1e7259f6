import ./office { small_plan }

fn Plan.letters(self, lane: Size) -> Text {
  var letters = ""
  for quarter in @hours().start..@hours().end {
    letters.add(match @activity(lane, quarter) {
      :off => " "
      :away(index) => @agents[lane].breaks[index].kind.letter
      :calls(line) => line.letter
    })
  }

  letters
}

fn Plan.lanes(self) -> List<Text> { List.filled_by(@agents.size, lane => @letters(lane)) }

test "a bilingual agent covers a colleague's meal" {
  plan = small_plan()
  expect plan.lanes() == ["FmmFFFFF", "AFFAAAAA", "AAAApAA ", "EEEEEEEE"]
  expect plan.coverage(49).shortage(:arabic) == 1 and plan.total_shortage() == 2
}

test "moving the meal to a quiet time fills the shortage" {
  var plan = small_plan()
  plan.move_break(0, 0, 54)
  expect plan.lanes() == ["FFFFFFmm", "AAAAAAFF", "AAAApAA ", "EEEEEEEE"]
  expect plan.total_shortage() == 0
}

test "a move that's refused changes nothing" {
  var plan = small_plan()
  expect plan.move_break(2, 0, 54) fails :outside_window(_)
  expect plan == small_plan()
}

test "an agent goes back to their line after a break" {
  plan = office.plan_from(
    office.roster_of(["Mona,shift,12:00,12:45,Arabic French,,", "Mona,rest,12:15,12:30,,,"]),
    "time,arabic,english,french\n12:00,0,0,1\n12:15,0,0,0\n12:30,0,0,0",
  )
  expect plan.lanes() == ["FrF"]
}

test "a move leaves the agent's languages and other breaks alone" {
  before = office.plan_from(office.roster_csv + "Mona,rest,13:00,13:15,,,,", office.needs_csv)
  var plan = copy before
  plan.move_break(0, 0, 54)
  expect plan.lanes()[0] == "FFFFrFmm" and plan.agents[0].speaks == before.agents[0].speaks
}

test "the day's shortage counts its first and last quarter hours, and the largest needs" {
  plan = office.plan_from(
    office.roster_of(["Mona,shift,00:00,00:15,Arabic,,"]),
    "time,arabic,english,french\n23:45,1,0,0\n00:00,1,0,0\n00:15,0,4294967295,4294967295",
  )
  expect plan.total_shortage() == 1 + 2 * 4294967295
}

fn move_to(lane: Size, index: Size, start: Quarter) -> Move {
  Move { id: BreakId { lane, index }, start }
}

test "breaks that can't be moved one at a time can trade places" {
  before = office.plan_from(office.roster_csv + "Mona,rest,12:00,12:15,,,,", office.needs_csv)
  var plan = copy before
  expect plan.move_break(0, 0, 48) fails :overlaps(_)
  expect plan.move_break(0, 1, 50) fails :overlaps(_)
  plan.move_breaks([move_to(0, 0, 48), move_to(0, 1, 50)])
  expect plan.lanes()[..2] == ["mmrFFFFF", "FFFAAAAA"]
}

test "if one of several moves doesn't fit, none is made" {
  before = office.plan_from(office.roster_csv + "Omar,rest,12:00,12:15,,,,", office.needs_csv)
  (index, start) = each((0, 54), (1, 52), (1, 55), (1, 47), (1, 288))
  var plan = copy before
  expect plan.move_breaks([move_to(0, 0, 54), move_to(2, index, start)]) fails _
  expect plan == before
}
