// What the screen shows, and what each key does.
import extra/term_ui as ui
import extra/tui { Key }
import ./app { App }
import ./drawing
import ./grid { Direction }
import ./handbook
import ./notes
import ./viewport { Viewport }

const long_stride = 5
const notes_width = 30

// This runs again after every key, so the state may change only inside a handler.
pub fn show(edit state: App) {
  ui.label("The Village That Isn't · Sheet {state.sheet_number}")
  match state.mode {
    :exploring => explore(edit state)
    :reading => read_handbook(edit state)
  }

  if ui.is_pressed(:char('q'), help: "quit") { ui.quit() }
  ui.key_help()
}

fn explore(edit state: App) {
  map_and_notes(state)
  if ui.is_pressed(:tab, help: "next") or ui.is_pressed(:char('n')) {
    state.visit(is_forward: true)
  }

  if ui.is_pressed(:tab, mods: :shift) or ui.is_pressed(:char('p')) {
    state.visit(is_forward: false)
  }

  viewport_keys(edit state.viewport)
  if ui.is_pressed(:char('b'), help: "handbook") or ui.is_pressed(:char('?')) {
    state.mode = :reading
  }
}

fn map_and_notes(state: App) {
  ui.with_size((columns, _) => ui.row(height: :fill, () => {
    ui.canvas((edit frame) => drawing.draw(edit frame, state.sheet(), state.viewport))

    // The far zoom is for seeing the whole sheet, so the notes make way if they have to.
    if state.viewport.zoom is :far and columns < grid.columns + notes_width { return }
    (sheet, cursor) = (state.sheet(), state.viewport.cursor)
    ui.panel(
      notes.title(sheet, cursor),
      width: :fixed(notes_width),
      padding: (1, 0),
      () => notes.show(sheet, cursor),
    )
  }))
}

fn read_handbook(edit state: App) {
  handbook.show(edit state.handbook_page)
  if ui.is_pressed(:enter, help: "to the map")
      or ui.is_pressed(:escape)
      or ui.is_pressed(:char('b'))
      or ui.is_pressed(:char('?')) {
    state.mode = :exploring
  }
}

// The arrow, the letter and the capital that move the cursor each way.
table pan_keys(direction: Direction) -> (Key, Char, Char) {
  :north => (:up, 'k', 'K')
  :east  => (:right, 'l', 'L')
  :south => (:down, 'j', 'J')
  :west  => (:left, 'h', 'H')
}

fn viewport_keys(edit view: Viewport) {
  for direction in Direction.all {
    (arrow, letter, capital) = pan_keys(direction)
    if ui.is_pressed(arrow) or ui.is_pressed(:char(letter)) { view.pan(direction, 1) }
    if ui.is_pressed(arrow, mods: :shift) or ui.is_pressed(:char(capital)) {
      view.pan(direction, long_stride)
    }
  }

  if ui.is_pressed(:char('+'), help: "zoom in") or ui.is_pressed(:char('=')) { view.zoom_in() }
  if ui.is_pressed(:char('-'), help: "zoom out") { view.zoom_out() }
}
