// A Session runs the view with no terminal.
import extra/tui { Frame }
import ./grid { Point }

const up = "\x1b[A"
const shift_right = "\x1b[1;2C"

const first_sheet = App(1)

fn type_keys(edit state: App, keys: Str, size: (Int, Int) = (80, 24)) -> Frame {
  var session = ui.Session.new(size)
  session.send_keys(keys)
  session.render((edit provider) => with ui.View = edit provider { show(edit state) })
}

fn screen_after(keys: Str) -> Text {
  var state = first_sheet
  type_keys(edit state, keys).text()
}

fn viewport_after(keys: Str) -> Viewport {
  var state = first_sheet
  _ = type_keys(edit state, keys)
  state.viewport
}

test "the screen shows the sheet's number, its land and the keys" {
  expect screen_after("").contains(each("Sheet 1", "≈", "♣", "quit"))
}

test "arrows and letters move the cursor, and Shift moves it further" {
  expect viewport_after("{up}{shift_right}").cursor == Point { x: 37, y: 19 }
  expect viewport_after("hhJ").cursor == Point { x: 30, y: 25 }
}

test "panning brings the far side of the sheet into view" {
  expect not screen_after("").contains("~") and screen_after("LLLLLL").contains("~")
}

test "zooming stops at each end" {
  expect viewport_after("+++").zoom is :close and viewport_after("+++-").zoom is :middle
  expect viewport_after("---").zoom is :far and viewport_after("---=").zoom is :middle
}

test "a screen of any size can be drawn" (columns: u8, rows: u8, view: Viewport) {
  var state = App { ..first_sheet, viewport: view }
  _ = type_keys(edit state, "", (Int(columns), Int(rows)))
}
