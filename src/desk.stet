// The team leader's files. Only this module reads or writes them.
import io
import ./agent { Agent }
import ./clock { Span }
import ./day_sheet
import ./needs { Needs }
import ./plan { Plan }
import ./roster { Roster }

// The message is for the team leader to read.
pub data Trouble { message: Text }

// Why a save failed. Each has a message for the team leader.
pub type NotSaved = outside_change(Text) | file_error(Text)

pub data Paths { roster: Path, needs: Path }

pub type Desk {
  paths: Paths,
  roster: Roster,
  // What the roster file holds, unless somebody else has changed it. A save that fails may still
  // have been written, so after one there are several texts that it might hold.
  ours: List<Text>,
}

// The screen freezes while a save waits for another copy of the program to finish its own.
const save_wait = 1s

pub fn open(paths: Paths) -> (Desk, Plan) {
  text = read(paths.roster)
  (team, day) = load(paths, text)
  (Desk { paths, roster: team, ours: [text] }, day)
}

fn read(path: Path) -> Text {
  io.read_text(path) catch e { fail Trouble { message: e.unquoted() } }
}

fn load(paths: Paths, roster_text: Str) -> (Roster, Plan) {
  wanted = read_needs(paths.needs)
  team = parse_roster(paths.roster, roster_text, wanted.hours)
  (team, Plan.new(wanted, team.agents))
}

fn read_needs(path: Path) -> Needs {
  text = read(path)
  needs.parse(text) catch e { fail Trouble { message: "{path.display()}: {e.message}" } }
}

fn parse_roster(path: Path, text: Str, hours: Span) -> Roster {
  roster.parse(text, hours) catch e { fail Trouble { message: "{path.display()}: {e.message}" } }
}

// Returns the agents that the roster file has now, whoever saved it last. It may fit either
// these hours or those that the needs' file has now.
pub fn Desk.agents_on_file(self, hours: Span) -> List<Agent> {
  text = read(@paths.roster)
  team = parse_roster(@paths.roster, text, hours) catch mistake {
    wanted = read_needs(@paths.needs) catch _ { fail mistake }
    parse_roster(@paths.roster, text, wanted.hours)
  }

  team.agents
}

pub fn Desk.roster_text(self, agents: [Agent]) -> Text { @roster.text_with(agents) }

// Writes the moves to the roster file, unless that would overwrite somebody else's change.
pub fn Desk.save(edit self, agents: [Agent]) {
  text = @roster_text(agents)
  if not @has_anything_new(text) { return }

  // This is asked first, since a write that fails may leave the text in the file but not synced.
  was_there = @file_has(text)
  @write(text) catch io.Error(e) {
    if not was_there {
      @ours.push_unique(text)
      fail NotSaved.file_error(e.unquoted())
    }
  }

  @ours = [text]
}

// With nothing new to save, the file isn't looked at, so it doesn't matter who has changed it.
fn Desk.has_anything_new(self, text: Str) -> Bool { @ours != [text] }

// A file that has the text already counts as saved even if the write fails, as on a full disk.
fn Desk.file_has(self, text: Str) -> Bool {
  (read(@paths.roster) == text) catch _ { false }
}

// Other copies of the program wait between the look at the file and the write.
fn Desk.write(self, text: Str) {
  io.update(@paths.roster, wait: save_wait, found => {
    if found is some(bytes) and @may_replace(bytes, text) { return copy text.bytes }
    fail NotSaved.outside_change("something else has changed {@paths.roster.display()}.")
  })
}

// Nobody's work is lost if the file is as we left it, or if they wrote just what we would.
fn Desk.may_replace(self, found: [u8], text: Str) -> Bool {
  found == text.bytes or @ours.any(each => each.bytes == found)
}

// Reads both files again. If nobody else has changed the roster, moves that aren't saved are kept.
pub fn Desk.reload(edit self, agents: [Agent]) -> Plan {
  found = read(@paths.roster)
  (team, day) = load(@paths, if @ours.has(found) { @roster_text(agents) } else { found })
  if not @ours.has(found) { @ours = [found] }
  @roster = team
  day
}

// Writes everyone's day to a file in the working folder, and returns its name.
pub fn Desk.write_day_sheet(self, day: Plan) -> Text {
  path: Path = "day-sheet.txt"
  {
    if io.is_same_file(path, @paths.roster) or io.is_same_file(path, @paths.needs) {
      fail Trouble { message: "{path.display()} is one of the files that were loaded." }
    }

    io.save(path, day_sheet.text(day))
  } catch io.Error(e) {
    fail Trouble { message: e.unquoted() }
  }

  path.display()
}
