// README.md's example, which has to run as it's shown.
import server/scenarios { CommandResult, read_file, run_command }
import ./main { expect_quiet_exit, in_office, open_lanes, press, screen }

const readme: Str = embed "../README.md"
const sample_roster: Str = embed "../sample/roster.csv"
const sample_needs: Str = embed "../sample/needs.csv"

// A picture has ⋮ wherever rows are left out.
fn expect_as_pictured(shown: Str, picture: Str) {
  rows = "\n{shown.lines().map(row => row.trim_end()).join("\n")}\n"
  for stretch in picture.split_text("⋮") { expect rows.contains(stretch) }
}

test "the example in README.md shows what the program does with the sample" with scenarios {
  [_, opened, _, shortage, _, filled, _, proposed, _, taken, _, sheet, _] =
    readme.split_text("```").list() else panic("README.md has six pictures")
  in_office(() => {
    app = open_lanes(sample_roster, sample_needs)
    expect_as_pictured(screen(app), opened)
    for (key, sign, picture) in [
      ("n", "[1]", shortage),
      ("1", "Moved", filled),
      ("a", "take it", proposed),
      ("\r", "Moved", taken),
    ] {
      press(app, key, sign)
      expect_as_pictured(screen(app), picture)
    }

    press(app, "p", "Everyone's day is in day-sheet.txt, ready for the printer.")
    expect_quiet_exit(app)
    printed = read_file("day-sheet.txt") else panic("there's no sheet")
    expect_as_pictured(printed, sheet)
    expect run_command("--print roster.csv needs.csv") == CommandResult { stdout: printed }
  })
}
