// Tests of Tab's tour of the features, and of the ticks and crosses that it skips.
import extra/term_ui as ui
import ./app { App }
import ./grid { Point }
import ./keyboard { render, shift_tab, type_keys }
import ./sketches { sketched }

test "Tab visits every feature once, and Shift-Tab goes back" {
  var state = App(1), visited = List<Point>()
  for _ in state.sheet().features().map(((at, _)) => at) {
    _ = type_keys(edit state, "\t")
    visited.push(state.viewport.cursor)
  }

  expect Set.of(visited) == Set.of(state.sheet().features().map(((at, _)) => at))
  for at in reverse visited {
    expect state.viewport.cursor == at
    _ = type_keys(edit state, shift_tab)
  }
}

test "Space ticks a feature and moves on, and the tour then skips it" {
  var state = sketched()
  _ = type_keys(edit state, "\t ")
  expect state.viewport.cursor == Point { x: 50, y: 10 }
  expect type_keys(edit state, "p").text().contains("▲✓")
  expect state.viewport.cursor == Point { x: 10, y: 10 }
}

test "a tick can be taken away, and there's a way out if everything is ticked" {
  var state = sketched()
  expect type_keys(edit state, "\t      ").text().contains("ticked everything")
  _ = type_keys(edit state, " ")
  expect state.ticked.size == 5
  _ = type_keys(edit state, "cn")
  expect state.ticked.size == 5
  _ = type_keys(edit state, "cy")
  expect state.ticked.is_empty()
}

test "taking a tick away takes back the notice that everything is ticked" {
  var state = sketched()
  expect type_keys(edit state, "\t      ").text().contains("ticked everything")
  expect not type_keys(edit state, " ").text().contains("ticked everything")
}

test "a notice about the ticks or the cursor goes as soon as it stops being true" {
  set_time_limit(120s)
  (keys, notice) = each(("\t      ", "ticked everything"), ("\thf", "nothing to flag here"))
  var state = sketched(), session = ui.Session.new((80, 24))
  session.send_keys(keys)
  expect render(edit session, edit state).text().contains(notice)

  // She presses any key, and goes through with whatever it begins.
  session.send_event(each(session.active_events()))
  session.send_keys(each("", "y", "\r"))
  text = render(edit session, edit state).text()
  if text.contains("nothing to flag here") { expect state.selected() is none }
  if text.contains("ticked everything") {
    expect state.sheet().features().all(((at, _)) => state.ticked.has(at))
  }
}

test "an exposed fake is crossed out at each zoom, and leaves the tour" {
  var state = sketched()
  expect type_keys(edit state, "\t\tf\rh{each("", "+", "-")}").text().contains("✗")
  _ = type_keys(edit state, "p")
  expect state.viewport.cursor == Point { x: 5, y: 5 }
}
