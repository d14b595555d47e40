// Tests of the notes beside the map.
import extra/tui { Frame }
import ./app { App }
import ./keyboard { escape, type_keys }
import ./surveyor

// The words of the notes, which are in the last 30 columns.
fn notes_text(frame: Frame) -> Text {
  surveyor.prose(
    frame.text()
      .lines()
      .map(line => line.char_list().last_items(30).map(c => "{c}").join(""))
      .join(" ")
  )
}

test "the notes name each feature and have room for all of its customs" {
  var state = App(u64(each(1..=3)))
  for (at, feature) in copy state.sheet().features() {
    state.viewport.cursor = at
    text = type_keys(edit state, "").text()
    expect text.contains("╭ {feature.name} ─") and not text.contains("…")
    for custom in customs.broken(state.sheet(), at) {
      expect text.contains(handbook.heading(custom))
    }
  }
}

test "the notes and the list of charges word each custom as the handbook does" {
  var state = App(1)
  for (at, feature) in copy state.sheet().features() {
    state.viewport.cursor = at
    beside = notes_text(type_keys(edit state, ""))
    for custom in state.charges(at) {
      (heading, wording) = (handbook.heading(custom), handbook.wording(custom))
      expect beside.contains("{heading} {wording}")
      picked = type_keys(edit state, "f{heading.cut(' ').0}")
      expect notes_text(picked).contains(wording) and ui.highlighted_text(picked).contains(heading)
      _ = type_keys(edit state, escape)
    }
  }
}
