// What r loads, and what it keeps of her pins and of undo's history.
import server/scenarios { HostProcess, read_file, wait, write_file }
import ./clock
import ./main {
  expect_lost_moves, expect_warning_at_exit, fill_disk, free_disk, in_office, load_roster, loaded,
  open_lanes, press, screen, screen_words,
}
import ./office {
  first_copy, meal_moved, needs_csv, roster_csv, roster_of, roster_with_meal, steady_needs,
  trio_needs, trio_roster, with_ali, with_rows_reversed,
}

test "r loads new needs, and moves can still be undone" with scenarios {
  in_office(() => {
    app = open_lanes()
    press(app, "\t1", "Every line is covered")
    write_file("needs.csv", needs_csv.replace("13:15,1,1,1", "13:15,1,2,1"))
    press(app, "r", "Short by 15")
    press(app, "u", "Short by 30")
    expect read_file("roster.csv") == roster_csv
  })
}

test "moves can still be undone when the new needs start earlier" with scenarios {
  in_office(() => {
    roster = roster_csv.replace("12:45,13:30", "11:30,13:30")
    app = open_lanes(roster)
    press(app, "\t1", "Every line is covered")
    write_file("needs.csv", needs_csv.replace("12:00,", "11:45,0,0,0\n12:00,"))
    press(app, "r", "11:45-14:00")
    press(app, "u", "Moved Mona's meal to 12:15")
    expect read_file("roster.csv") == roster
  })
}

test "r takes somebody else's roster, and later moves are saved in it" with scenarios {
  in_office(() => {
    app = open_lanes()
    theirs = roster_csv.lines()[..3].join("\n")
    write_file("roster.csv", theirs)
    press(app, "\t\t>", "Not saved")
    press(app, "ru", "There's nothing to undo.")
    expect not screen(app).contains("Not saved") and read_file("roster.csv") == theirs
    press(app, "\t<", "Mona: meal 12:00-12:30")
    expect read_file("roster.csv") == theirs.replace("12:15,12:45", "12:00,12:30")
  })
}

test "r loses nothing if a file has a mistake, or the disk is full" with scenarios {
  in_office(() => {
    app = open_lanes()
    fill_disk()
    press(app, "\t1", "Not saved")
    press(app, "r", "Loaded")
    expect screen(app).contains("Not saved") and screen(app).contains("Mona: meal 13:15-13:45")

    free_disk()
    write_file("needs.csv", "time\n")
    press(app, "r", "Not loaded: needs.csv: there's no arabic column")
    app.type_text("q")
    expect app.wait_for_exit(1s) == 0
    expect read_file("roster.csv") == roster_with_meal("13:15,13:45")
  })
}

// Tabs through that many breaks, and returns what the screen says of those that are pinned.
fn pinned_breaks(app: HostProcess, count: Size) -> List<Text> {
  var pinned = List<Text>()
  for _ in 0..count {
    app.type_text("\t")
    wait(1s)
    for row in screen(app).lines() {
      if row.trim().strip_suffix(", pinned") is some(pause) { pinned.push(pause) }
    }
  }

  pinned
}

fn move_pin_and_sort() -> HostProcess {
  app = open_lanes(first_copy, trio_needs)
  press(app, "\t>x", "Pinned")
  load_roster(app, with_rows_reversed(meal_moved))
  app
}

test "sorted rows give the lanes their order, and keep her pin and her undo" with scenarios {
  in_office(() => {
    app = move_pin_and_sort()
    expect screen(app).lines()[2..5].map(row => row[2..6]) == ["Sara", "Omar", "Mona"]
    expect pinned_breaks(app, 2) == ["Mona: meal 12:15-12:45"]
    press(app, "a", "No arrangement was found that helps.")
    press(app, "u", "Moved Mona's meal to 12:00")
    expect read_file("roster.csv") == with_rows_reversed(first_copy)
  })
}

test "after a sort, the cursor keeps its place in the chart, on another agent" with scenarios {
  in_office(() => {
    app = open_lanes(first_copy, trio_needs)
    press(app, "\t", "Mona: meal 12:00-12:30")
    load_roster(app, with_rows_reversed(first_copy))
    expect screen(app).lines()[2].starts_with("> Sara")
    expect screen(app).contains("12:00  Arabic has") and screen(app).contains("Sara: Arabic calls")
  })
}

test "a move from before the rows were sorted is still looked for" with scenarios {
  in_office(() => {
    app = move_pin_and_sort()
    write_file("roster.csv", first_copy)
    warning = "lacks 1 of your moves: Mona's meal at 12:15"
    expect_warning_at_exit(app, with_rows_reversed(meal_moved), warning)
  })
}

test "when like breaks exchange rows, the pin and the undo stay with their break" with scenarios {
  early = "Mona,coaching,10:00,10:30,,,\n"
  moved = "Mona,coaching,10:15,10:45,,,\n"
  late = "Mona,coaching,14:00,14:30,,,\n"
  in_office(() => {
    app = open_lanes(first_copy + early + late, trio_needs)
    press(app, "\t>x", "Pinned")
    load_roster(app, first_copy + late + moved)
    expect pinned_breaks(app, 4) == ["Mona: coaching 10:15-10:45"]
    press(app, "u", "Moved Mona's coaching to 10:00")
    expect read_file("roster.csv") == first_copy + late + early
  })
}

test "a change between a sort and r isn't saved, but costs her nothing that was" with scenarios {
  (keys, unsaved) = each(("\t>", "Omar's meal at 13:15"), ("u", "Mona's meal at 12:00"))
  undoes = each(false, true)
  in_office(() => {
    app = open_lanes(first_copy, trio_needs)
    press(app, "\t>", "Moved")
    sorted = with_rows_reversed(meal_moved)
    write_file("roster.csv", sorted)
    press(app, keys, "Not saved")
    expect read_file("roster.csv") == sorted

    load_roster(app, sorted, "{loaded} The roster lacks 1 of your moves: {unsaved}.")
    if undoes {
      press(app, "u", "Moved Mona's meal to 12:00")
      expect read_file("roster.csv") == with_rows_reversed(first_copy)
      press(app, "u", "There's nothing to undo.")
    } else {
      expect_lost_moves(app, first_copy, ["Mona's meal at 12:15"])
    }
  })
}

test "r drops and names a move made after a sort, and its pin, and keeps the rest" with scenarios {
  sorted = with_rows_reversed(trio_roster(monas_meal: "12:15,12:45", omars_meal: "13:15,13:45"))
  lost = "The roster lacks 1 of your moves: Mona's meal at 12:30."
  in_office(() => {
    app = open_lanes(first_copy, trio_needs)
    press(app, "\tx\t>x\t>", "Moved Mona's meal to 12:15")
    expect with_rows_reversed(read_file("roster.csv") else panic("there's no roster")) == sorted

    write_file("roster.csv", sorted)
    press(app, ">", "Not saved")
    load_roster(app, sorted, "{loaded} {lost} Dropped 1 pin: Mona's meal at 12:30.")
    expect pinned_breaks(app, 2) == ["Omar: meal 13:15-13:45"]
    press(app, "uu", "Moved Omar's meal to 13:00")
    expect read_file("roster.csv") == with_rows_reversed(first_copy)
  })
}

test "pins aren't saved, and r keeps them even when undo's history goes" with scenarios {
  (edit_to_roster, is_kept) = each(("", true), ("\n", true), ("Sara,rest,13:00,13:15,,,,\n", false))
  in_office(() => {
    app = open_lanes()
    press(app, "\tx", "Mona: meal 12:15-12:45, pinned")
    expect read_file("roster.csv") == roster_csv

    press(app, ">", "Moved")
    write_file("roster.csv", roster_with_meal("12:30,13:00") + edit_to_roster)
    press(app, "r", "Loaded")
    expect screen(app).contains("Mona: meal 12:30-13:00, pinned")
    press(app, "u", if is_kept { "Moved Mona's meal" } else { "There's nothing to undo." })
  })
}

test "adding an agent unpins nothing" with scenarios {
  in_office(() => {
    app = open_lanes(first_copy, trio_needs)
    press(app, "\tx", "Pinned")
    load_roster(app, with_ali(first_copy))
    expect pinned_breaks(app, 2) == ["Mona: meal 12:00-12:30"]
    press(app, "a", "No arrangement was found that helps.")
  })
}

test "r names a pin whose break has gone, and keeps the others" with scenarios {
  theirs = each(trio_roster(monas_meal: "14:00,14:30"), roster_of(first_copy.lines()[3..]))
  in_office(() => {
    app = open_lanes(first_copy, trio_needs)
    press(app, "\tx\tx", "Pinned Omar's meal")
    load_roster(app, theirs, "{loaded} Dropped 1 pin: Mona's meal at 12:00.")
    expect pinned_breaks(app, theirs.count("meal")) == ["Omar: meal 13:00-13:30"]

    load_roster(app, first_copy)
    expect pinned_breaks(app, 2) == ["Omar: meal 13:00-13:30"]
  })
}

test "r names up to six dropped pins, after any lost moves" with scenarios {
  (count, ending) = each((6, "."), (7, ", …."))
  rests =
    List.filled_by(count, at => "Mona,rest,{clock.label(33 + at)},{clock.label(34 + at)},,,\n")
  named = List.filled_by(6, at => "Mona's rest at {clock.label(33 + at)}").join(", ")
  lost = "The roster lacks 1 of your moves: Mona's meal at 12:15."
  in_office(() => {
    app = open_lanes(first_copy + rests.join(""), trio_needs)
    press(app, "\tx".repeat(count) + "\t>", "Moved")
    load_roster(app, first_copy, "{loaded} {lost} Dropped {count} pins: {named}{ending}")
  })
}

// What a colleague may do to a row of the roster.
type RowEdit = keep | remove | rename | change_kind | start_later | end_earlier | drop_window

// A new name or the removal of a shift goes for the agent's breaks too, which are below it.
fn with_row_edits(roster: Str, edits: [RowEdit]) -> Text {
  var rows: List<Text> = [], name: Text? = none
  for at, row in roster.lines()[1..] {
    var cells = row.split(',').map(cell => Text(cell))
    if cells[1] == "shift" {
      name = match edits[at] {
        :remove if at > 0 => none
        :rename => "Other {cells[0]}"
        else => cells[0].upper_ascii()
      }
    } else {
      from = clock.parse(cells[2]) else panic("not a time")
      is_long = clock.label(from + 1) != cells[3]
      match edits[at] {
        :remove => continue
        :change_kind => cells[1] = if cells[1] == "rest" { "meal" } else { "rest" }
        :start_later if is_long => cells[2] = clock.label(from + 1)
        :end_earlier => cells[3] = clock.label(from + 1)
        :drop_window => (cells[5], cells[6]) = ("", "")
        else => {}
      }
    }

    cells[0] = name else continue
    rows.push(cells.join(","))
  }

  roster_of(rows.reversed().map(row => row[..]))
}

test "whatever is edited, a pin stays on the same agent, kind and start, or r names it" (
  drawn: office.SmallDay,
  tabs: [office.Length; 5],
  edits: [RowEdit; 16],
  starts_earlier: Bool,
) with scenarios {
  day = drawn.loaded()
  theirs = with_row_edits(drawn.roster_csv(), edits)
  hour = day.hours().start / 4
  in_office(() => {
    app = open_lanes(drawn.roster_csv(), steady_needs(hour, hour + 4))
    press(app, tabs.map(count => "\t".repeat(count) + "x").join(""), "Break lanes")
    pinned = pinned_breaks(app, day.agents.sum(owner => owner.breaks.size))

    if starts_earlier { write_file("needs.csv", steady_needs(hour + 12, hour + 28)) }
    load_roster(app, theirs, "")
    said = screen_words(app)
    still_pinned = pinned_breaks(app, theirs.lines().size - 1 - theirs.count(",shift,"))
    var dropped = 0
    for shown in pinned {
      [_, lane, kind, times, ..] = shown.words().list() else panic("not a break")
      (number, start) = (lane.trim_suffix(":"), times[..5])
      is_there = theirs.contains("AGENT {number},{kind},{start}")
      expect still_pinned.any(now => now.starts_with("AGENT {number}: {kind} {start}")) == is_there
      expect said.contains("Agent {number}'s {kind} at {start}") == not is_there
      if not is_there { dropped += 1 }
    }

    expect said.contains(loaded) and still_pinned.size == pinned.size - dropped
    expect said.contains("Dropped {dropped} pin") == (dropped > 0)
  })
}
