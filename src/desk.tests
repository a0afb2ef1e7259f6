import system { FakeDisk }
import tasks
import ./office { Few, needs_csv, roster_csv }

fn office_disk() -> FakeDisk {
  var disk = FakeDisk.new()
  disk.files["roster.csv"] = copy roster_csv.bytes
  disk.files["needs.csv"] = copy needs_csv.bytes
  disk
}

with Fs, Disk, FileInfo, FileControl = office_disk()

fn open_office() -> (Desk, Plan) { open(Paths { roster: "roster.csv", needs: "needs.csv" }) }

test "whatever the disk does to some saves, the file stays whole and a later one succeeds" {
  (opened, loaded) = open_office()
  var files = opened, day = loaded
  simulate(() => {
    for start in [52, 53] {
      day.move_break(0, 0, start)
      files.save(day.agents) catch _ { continue }
      expect Fs.files["roster.csv"] == files.roster_text(day.agents).bytes
    }
  })

  expect open_office().1.agents[0].breaks[0].time.start is 49 | 52 | 53
  day.move_break(0, 0, each(49, 54))
  files.save(day.agents)
  Disk.restart(0)  // The power fails.
  expect open_office().1 == day
}

test "of two saves at once, exactly one succeeds, and it's the one in the file" {
  (opened, loaded) = open_office()
  saved = simulate(only: [], () => tasks.map_index(2, leader => {
    var files = copy opened, day = copy loaded
    day.move_break(0, 0, 53 + leader)
    files.save(day.agents) catch _ { return false }
    true
  }))

  expect saved[0] != saved[1]
  expect open_office().1.agents[0].breaks[0].time.start == if saved[0] { 53 } else { 54 }
}

test "two saves of the same move at once both succeed" {
  (opened, loaded) = open_office()
  var day = loaded
  day.move_break(0, 0, 53)
  saved = simulate(only: [], () => tasks.map_index(2, _ => {
    var files = copy opened
    files.save(day.agents) catch _ { return false }
    true
  }))

  expect saved == [true, true] and open_office().1 == day
}

// Each has a time for Mona's meal. A colleague may also add a row.
type Writer = leader(Few) | colleague(Few, Bool)

test "a save is refused just if it would change what a colleague wrote" (writers: List<Writer>) {
  (opened, loaded) = open_office()
  var files = opened, day = loaded
  var last_saved: Text = roster_csv, on_file: Text = roster_csv
  for writer in writers {
    :leader(time) | :colleague(time, _) = writer
    text = roster_csv.replace("12:15,12:45", ["12:15,12:45", "12:30,13:00", "12:45,13:15"][time])
    if writer is :colleague(_, adds_row) {
      on_file = if adds_row { text + "Sara,rest,13:00,13:15,,,,\n" } else { text }
      io.save("roster.csv", on_file)
      continue
    }

    day.move_break(0, 0, 49 + time)
    if on_file == last_saved or on_file == text {
      files.save(day.agents)
      (last_saved, on_file) = (text, text)
    } else if text == last_saved {
      files.save(day.agents)  // There's nothing to write.
    } else {
      expect files.save(day.agents) fails :outside_change(_)
    }

    expect Fs.files["roster.csv"] == on_file.bytes
  }
}

test "a file that needs no change counts as saved, even if the disk takes no more" {
  (opened, loaded) = open_office()
  var files = opened, day = loaded
  day.move_break(0, 0, 53)
  io.save("roster.csv", files.roster_text(day.agents))
  if each(true, false) { Fs.free_bytes = 0 } else { Fs.syncs_before_failure = 0 }
  files.save(day.agents)
  expect open_office().1 == day
}
