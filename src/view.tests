// Tests of the screen as a whole, and of moving around the map.
import extra/tui { Frame }
import ./keyboard { render, shift_right, type_keys, up }
import ./sketches { sketched }
import ./viewport { Viewport, Zoom }

fn viewport_after(keys: Str) -> Viewport {
  var state = sketched()
  _ = type_keys(edit state, keys)
  state.viewport
}

test "the screen shows the sheet's number, its land and the keys" {
  var state = App(1)
  expect type_keys(edit state, "").text().contains(each("Sheet 1", "≈", "♣", "quit"))
}

test "arrows and letters move the cursor, and Shift moves it further" {
  expect viewport_after("{up}{shift_right}").cursor == Point { x: 37, y: 19 }
  expect viewport_after("hhJ").cursor == Point { x: 30, y: 25 }
}

test "panning brings the far side of the sheet into view" {
  var state = App(8)  // Its sea is in the east.
  expect not type_keys(edit state, "").text().contains("~ ~")
  expect type_keys(edit state, "LLLLLL").text().contains("~ ~")
}

test "zooming stops at each end" {
  expect viewport_after("+++").zoom is :close and viewport_after("+++-").zoom is :middle
  expect viewport_after("---").zoom is :far and viewport_after("---=").zoom is :middle
}

test "no keys can crash the game or show a fake early" (choices: List<u8>, exposed: u8) {
  set_time_limit(120s)
  var state = sketched(), session = ui.Session.new((80, 24))
  if exposed % 5 > 0 { session.send_keys("\t" + "\tf\r".repeat(exposed % 5)) }
  _ = render(edit session, edit state)
  for choice in choices {
    events = session.active_events()
    session.send_event(events[choice % events.size])
    text = render(edit session, edit state).text()
    if session.has_quit() { return }
    if state.game.standing() is :playing {
      expect not text.contains("missed") and not text.contains("⊗!")
      expect text.count("✗") <= state.game.exposed.size
      if text.contains("A fake!") {
        expect state.game.exposed.any(fake => fake.at == state.selected())
      }
    }
  }
}

test "a screen of any size can be drawn" (columns: u8, rows: u8, view: Viewport, mode: u8) {
  var state = App { ..sketched(), viewport: view }
  keys = ["", "b", "b\t", "b\t\t", "\tf", "g", "gy", "gy\r", "d", "\t d\r"][mode % 10]
  _ = type_keys(edit state, keys, (Int(columns), Int(rows)))
}

test "the map on the screen is drawn from the chart alone, whichever feature is selected" {
  set_time_limit(120s)
  var state = App(u64(each(1..=3)))
  state.viewport.zoom = each(Zoom.all)
  for (at, _) in copy state.sheet().features() {
    state.viewport.cursor = at
    var plain = Frame.new((70, 21)), expected = type_keys(edit state, "", (100, 24))
    shown = expected.runs()
    drawing.draw(edit plain, state.sheet(), state.viewport, selected: at)
    expected.put_frame(0, 1, plain)
    expect shown == expected.runs()
  }
}
