// What the screen shows, and what each key does.
import extra/term_ui as ui
import ./airport { Airport }

pub fn show(airports: [Frozen<Airport>], edit cursor: Size) {
  ui.panel("Airports", () => {
    cursor = ui.list("airports", airports.size, cursor, row => ui.label(airports[row].title()))
  })

  if ui.is_pressed(:char('q'), help: "quit") { ui.quit() }
  ui.key_help()
}
