// What the screen shows, and what each key does.
import extra/term_ui as ui
import ./language { Language }
import ./needs { Needs }

pub fn show(needs: Needs) {
  ui.label("Break lanes  {needs.hours.text()}")
  for line in Language.all {
    ui.label(line.title.pad_end(9) + needs.by_quarter.map(need => "{need.at(line)}").join(" "))
  }

  ui.spacer()
  if ui.is_pressed(:char('q'), help: "quit") { ui.quit() }
  ui.key_help()
}
