// What the screen shows, and what each key does.
import extra/term_ui as ui

pub fn show(reported: Int) {
  ui.panel("Storm Claims Nowcast", height: :fill, () => {
    ui.label("Reported {reported.with_commas()}")
  })

  if ui.is_pressed(:char('q'), help: "quit") { ui.quit() }
  ui.key_help()
}
