// A Session runs the view with no terminal.

// Returns the text on the screen after these keys are typed.
fn screen_after(keys: Str) -> Text {
  var state = App(1), session = ui.Session.new((130, 44))
  session.send_keys(keys)
  frame = session.render((edit provider) => with ui.View = edit provider { show(edit state) })
  frame.text()
}

test "the screen shows the sheet's number, its land and the keys" {
  expect screen_after("").contains(each("Sheet 1", "~", "≈", "♣", "ψ", "quit"))
}
