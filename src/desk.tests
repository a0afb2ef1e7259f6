import system { FakeDisk }
import tasks
import ./office { needs_csv, roster_csv }

fn office_disk() -> FakeDisk {
  var disk = FakeDisk.new()
  disk.files["roster.csv"] = copy roster_csv.bytes
  disk.files["needs.csv"] = copy needs_csv.bytes
  disk
}

with Fs, Disk, FileInfo, FileControl = office_disk()

fn open_office() -> (Desk, Plan) { open(Paths { roster: "roster.csv", needs: "needs.csv" }) }

test "whatever the disk does to some saves, the file stays whole and a later one succeeds" {
  (opened, loaded) = open_office()
  var files = opened, day = loaded
  simulate(() => {
    for start in [52, 53] {
      day.move_break(0, 0, start)
      files.save(day.agents) catch _ { continue }
      expect Fs.files["roster.csv"] == files.roster_text(day.agents).bytes
    }
  })

  expect open_office().1.agents[0].breaks[0].time.start is 49 | 52 | 53
  day.move_break(0, 0, each(49, 54))
  files.save(day.agents)
  Disk.restart(0)  // The power fails.
  expect open_office().1 == day
}

test "of two saves at once, exactly one succeeds, and it's the one in the file" {
  (opened, loaded) = open_office()
  saved = simulate(only: [], () => tasks.map_index(2, leader => {
    var files = copy opened, day = copy loaded
    day.move_break(0, 0, 53 + leader)
    files.save(day.agents) catch _ { return false }
    true
  }))

  expect saved[0] != saved[1]
  expect open_office().1.agents[0].breaks[0].time.start == if saved[0] { 53 } else { 54 }
}
