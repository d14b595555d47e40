// Tests of the notes beside the map.
import extra/tui { Frame }
import ./app { App }
import ./keyboard { escape, tab_to, type_keys }
import ./surveyor

// The words inside the notes' border, at 80 by 24.
fn notes_text(frame: Frame) -> Text {
  surveyor.prose(
    frame.text()
      .lines()[2..21]
      .map(line => line.char_list().last_items(30).map(c => "{c}").join(""))
      .join(" ")
  )
}

test "the notes name each feature and have room for all of its customs" {
  var state = App(u64(each(1..=3)))
  for (at, feature) in copy state.sheet().features() {
    state.viewport.cursor = at
    text = type_keys(edit state, "").text()
    expect text.contains("╭ {feature.name} ─") and not text.contains("…")
    for custom in customs.broken(state.sheet(), at) {
      expect text.contains(handbook.heading(custom))
    }
  }
}

test "the notes and the list of charges word each custom as the handbook does" {
  var state = App(1)
  for (at, feature) in copy state.sheet().features() {
    state.viewport.cursor = at
    beside = notes_text(type_keys(edit state, ""))
    for custom in customs.binding(state.sheet(), at) {
      (heading, wording) = (handbook.heading(custom), handbook.wording(custom))
      expect beside.contains("{heading} {wording}")
      picked = type_keys(edit state, "f{heading.cut(' ').0}")
      expect notes_text(picked).contains(wording) and ui.highlighted_text(picked).contains(heading)
      _ = type_keys(edit state, escape)
    }
  }
}

test "once I give up, each fake's notes end with how it breaks its custom" {
  (number, name, explanation) = each(
    (77, "Upper Amberfell", "It stands at height 2, and Amberfell at 3."),
    (77, "The Skel Arms", "No fork or crossroads touches it."),
    (77, "Wen Bridge", "It spans 4 squares of river."),
    (77, "Yewmere", "Its -mere promises a lake within 3 squares, and there's none."),
    (2, "Pipit Brook", "It climbs from height 6 to 7, 1 square from its spring."),
    (2, "Brim Brook", "It stops on dry land, short of any water."),
    (2, "Fallow Beacon", "It stands at height 5, with land at 6 within 3 squares."),
  )
  var state = App(u64(number))
  _ = type_keys(edit state, "gy\r")
  expect notes_text(tab_to(edit state, name)).ends_with(explanation)
}

test "an inn at a fork whose road leads only to a fake keeps custom 7, and its notes tell of marsh" {
  var state = App(223)
  expect surveyor.name_in_notes(type_keys(edit state, "\t".repeat(4))) == "The Wen Arms"
  expect type_keys(edit state, "f7\r").text().contains("Wrong. The Wen Arms keeps that custom.")
  exposed = type_keys(edit state, "f9\r")
  expect exposed.text().contains("Upheld!") and notes_text(exposed).ends_with("It touches a marsh.")
}

test "the notes begin with the ground under the cursor, and its height unless it's water" {
  var state = App(77)
  on_land = type_keys(edit state, "")
  expect surveyor.name_in_notes(on_land) == "Legend"
  expect notes_text(on_land).starts_with("field, height 9")
  on_water = type_keys(edit state, "\t")
  expect surveyor.name_in_notes(on_water) == "Tarl Bridge"
  expect notes_text(on_water).starts_with("river") and not notes_text(on_water).contains("height")
}

test "from afar, the notes make way for the whole sheet, except while I accuse" {
  (columns, has_room) = each((94, true), (93, false))
  var state = App(77)
  expect type_keys(edit state, "\t-", (columns, 24)).text().contains("Tarl Bridge") == has_room
  expect type_keys(edit state, "f", (columns, 24)).text().contains("Which does it break?")
}
