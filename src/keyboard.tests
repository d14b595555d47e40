// Types into the interface, for tests. A Session runs the view with no terminal.
import extra/term_ui as ui
import extra/tui { Frame }
import ./app { App }
import ./grid { Point }
import ./surveyor
import ./view

// What a terminal sends for each of these keys.
pub const escape = "\x1b"
pub const up = "\x1b[A"
pub const down = "\x1b[B"
pub const left = "\x1b[D"
pub const shift_right = "\x1b[1;2C"
pub const shift_tab = "\x1b[Z"
pub const page_up = "\x1b[5~"
pub const page_down = "\x1b[6~"

pub fn type_keys(edit state: App, keys: Str, size: (Int, Int) = (80, 24)) -> Frame {
  var session = ui.Session.new(size)
  session.send_keys(keys)
  render(edit session, edit state)
}

pub fn render(edit session: ui.Session, edit state: App) -> Frame {
  session.render((edit provider) => with ui.View = edit provider { view.show(edit state) })
}

// Whether these keys end the program.
pub fn quits(take state: App, keys: Str) -> Bool {
  var session = ui.Session.new((80, 24))
  session.send_keys(keys)
  _ = render(edit session, edit state)
  session.has_quit()
}

// Where the feature with this name is kept.
pub fn locate(state: App, name: Str) -> Point {
  state.sheet().find(name) else panic("there's no {name}")
}

// Puts the cursor on the feature with this name, and returns the screen after some keys.
pub fn type_at(edit state: App, name: Str, keys: Str) -> Frame {
  state.viewport.cursor = locate(state, name)
  type_keys(edit state, keys)
}

// Presses Tab until the notes have this name, and returns that screen.
pub fn tab_to(edit state: App, name: Str) -> Frame {
  for _ in 0..100 {
    screen = type_keys(edit state, "\t")
    if surveyor.name_in_notes(screen) == name { return screen }
  }

  panic("Tab never reached {name}")
}
