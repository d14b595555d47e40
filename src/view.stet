// What the screen shows, and what each key does.
import extra/term_ui as ui
import ./app { App }
import ./drawing

// This runs again after every key, so the state may change only inside a handler.
pub fn show(edit state: App) {
  ui.label("The Village That Isn't · Sheet {state.sheet_number}")
  ui.canvas((edit frame) => drawing.draw(edit frame, state.chart))
  if ui.is_pressed(:char('q'), help: "quit") { ui.quit() }
  ui.key_help()
}
