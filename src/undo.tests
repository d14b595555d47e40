// Tests of taking back a step.
import ./app { App }
import ./grades { Grade }
import ./grid { Point }
import ./keyboard { escape, left, locate, quits, shift_tab, type_keys }
import ./sketches { sketched_at }

const nothing = "There's nothing to take back."

// Sheet 77's tour begins Tarl Bridge, Barley Beacon, Garth Brook, Nether Amberfell and Amberfell.
fn sheet_77() -> App { App(77) }

// Returns the line under the map, after some keys.
fn press(edit state: App, keys: Str) -> Text { type_keys(edit state, keys).text().lines()[22] }

fn expect_survey(state: App, on: Str, ticked: [Str]) {
  expect state.viewport.cursor == locate(state, on)
  expect state.ticked == Set.of(ticked.map(name => locate(state, name)))
}

test "with no step, u only says so" {
  var state = App { ..sheet_77(), mode: :reading }
  _ = press(edit state, "\r")
  before = copy state
  expect press(edit state, "u") == nothing
  expect App { ..state, notice: none } == before
}

test "u takes back a tick and names its feature, which is on the tour again" {
  var state = sheet_77()
  _ = press(edit state, "u\t ")
  expect_survey(state, on: "Barley Beacon", ticked: ["Tarl Bridge"])
  expect press(edit state, "u") == "Took back ticking Tarl Bridge."
  expect_survey(state, on: "Tarl Bridge", ticked: [])
  expect not type_keys(edit state, "\t").text().contains("✓")
  _ = press(edit state, shift_tab)
  expect_survey(state, on: "Tarl Bridge", ticked: [])
}

test "each u goes a step further back, past Tab and the handbook, and keeps the zoom" {
  var state = sheet_77()
  _ = press(edit state, "\t   \t+bb")
  names = ["Tarl Bridge", "Barley Beacon", "Garth Brook"]
  for i, name in reverse names {
    expect press(edit state, "u") == "Took back ticking {name}."
    expect_survey(state, on: name, ticked: names[..i])
  }

  expect press(edit state, "u") == nothing and state.viewport.zoom is :close
  expect_survey(state, on: "Tarl Bridge", ticked: [])
}

test "one u brings back all the cleared ticks, and clearing none isn't a step" {
  var state = sheet_77()
  expect press(edit state, "\t   cycy\tu") == "Took back clearing the ticks."
  expect_survey(state, on: "Nether Amberfell", ticked: [
    "Tarl Bridge", "Barley Beacon", "Garth Brook",
  ])
  _ = press(edit state, "u")
  expect_survey(state, on: "Garth Brook", ticked: ["Tarl Bridge", "Barley Beacon"])
}

test "a question that's answered with no isn't a step" {
  var state = sheet_77()
  _ = press(edit state, "\t   {each("c", "g", "q", "d\r")}{each("n", escape)}")
  expect press(edit state, "u") == "Took back ticking Garth Brook."
  expect_survey(state, on: "Garth Brook", ticked: ["Tarl Bridge", "Barley Beacon"])
}

// The keys that move the cursor to a square, one square at a time.
fn keys_to(state: App, to: Point) -> Text {
  (dx, dy) = (to.x - state.viewport.cursor.x, to.y - state.viewport.cursor.y)
  (if dx < 0 { "h" } else { "l" }).repeat(dx.abs())
    + (if dy < 0 { "k" } else { "j" }).repeat(dy.abs())
}

test "u brings back a tick that was taken away" {
  var state = sheet_77()
  _ = press(edit state, "\t ")
  _ = press(edit state, keys_to(state, locate(state, "Tarl Bridge")) + " \t")
  expect press(edit state, "u") == "Took back unticking Tarl Bridge."
  expect_survey(state, on: "Tarl Bridge", ticked: ["Tarl Bridge"])
  _ = press(edit state, "u")
  expect_survey(state, on: "Tarl Bridge", ticked: [])
  expect press(edit state, "u") == nothing
}

test "u goes back to the very square of a stream, and Space on an empty field isn't a step" {
  var state = sheet_77()
  spring = locate(state, "Garth Brook")
  _ = press(edit state, "\t\t\t{left.repeat(3)} ")
  field = state.sheet()
      .points_where(square => square.ground is :field)
      .first_where(at => state.sheet().is_bare(at))
    else panic("there's no empty field")
  _ = press(edit state, keys_to(state, field) + " ")
  expect state.ticked == Set.of([spring])
  expect press(edit state, "u") == "Took back ticking Garth Brook."
  expect state.ticked.is_empty() and state.viewport.cursor == Point { x: spring.x - 3, y: spring.y }
}

test "a whole tour can be taken back, and then there's no work to lose" {
  var state = sheet_77()
  expect press(edit state, "\t" + " ".repeat(42)).contains("you've ticked a fake")
  expect press(edit state, "u") == "Took back ticking Cloverbeck."
  expect state.viewport.cursor == locate(state, "Cloverbeck") and state.ticked.size == 41
  _ = press(edit state, "u".repeat(41))
  expect_survey(state, on: "Tarl Bridge", ticked: [])
  expect quits(state, "q")
}

test "a new sheet starts with no steps, and an apprentice's u leaves her stars alone" {
  var state = sheet_77()
  expect press(edit state, "\t d1\ryu") == nothing
  expect state.game.grade is :apprentice and state.ticked.is_empty()
  before = type_keys(edit state, "\t").text()
  (at, stars) = (state.viewport.cursor, state.game.starred())
  expect press(edit state, " u") == "Took back ticking {state.sheet().feature(at).name}."
  expect state.viewport.cursor == at and state.ticked.is_empty() and state.game.starred() == stars
  expect type_keys(edit state, "").text().lines()[..22] == before.lines()[..22]
}

test "accusations and the result stand, and u goes past them to the step before" {
  var state = sketched_at("True Beacon", each(Grade.all))
  _ = press(edit state, " ")
  won = "f6\r\t".repeat(4) + "f6\r\r"
  lost = "f9\r\t".repeat(state.game.grade.mistake_limit - 1) + "f9\r\r"
  _ = press(edit state, each("f6\r", "f9\r", "gy\r", won, lost))
  before = copy state.game
  expect press(edit state, "u") == "Took back ticking True Beacon."
  expect_survey(state, on: "True Beacon", ticked: [])
  expect press(edit state, "u") == nothing and state.game == before
}

test "u buys no more wrong accusations" {
  var state = sketched_at("True Beacon", each(Grade.all))
  _ = press(edit state, "\tf9\ru".repeat(state.game.grade.mistake_limit))
  expect state.game.standing() is :lost
}

test "u does nothing away from the map" {
  var state = sketched_at("True Beacon", :journeyman)
  _ = press(edit state, " " + each("b", "f", "d", "c", "g", "q", "d\r", "gy"))
  before = copy state
  _ = press(edit state, "u")
  expect state == before
}

test "no way to a new sheet keeps a step from the last" {
  var state = sketched_at("True Beacon", each(Grade.all))
  _ = press(edit state, " " + each("gyr", "gy\rr", "gyd\r", "d\ry", "cyd\r"))
  expect state.sheet_number != 0
  before = copy state
  expect press(edit state, "u") == nothing and App { ..state, notice: none } == before
}

// Space and u are here several times, so that steps pile up and are taken back.
const moves = [
  " ",
  " ",
  " ",
  " ",
  "u",
  "u",
  "u",
  "\t",
  "\t",
  "p",
  "h",
  "l",
  "+",
  "-",
  "bb",
  "cy",
  "cn",
  "f{escape}",
  "f6\r",
  "f9\r",
  "\r",
  "gn",
  "gy\r",
  "d\ry",
]

type Choices = List<u8> where it.size <= 60

test "whatever I press, u goes back through just the moves that changed my ticks" (
  grade: Grade,
  choices: Choices,
) {
  set_time_limit(120s)
  var state = sketched_at("True Beacon", grade), earlier = List<(Set<Point>, Point)>()
  for choice in choices {
    (keys, before) = (moves[choice % moves.size], copy state)
    said = press(edit state, keys)
    if state.sheet() != before.sheet() {
      earlier.clear()
    } else if keys == "u" and before.mode is :exploring {
      expect said.starts_with(if earlier.is_empty() { nothing } else { "Took back " })
      expect (state.ticked, state.viewport.cursor)
        == (earlier.pop() else (before.ticked, before.viewport.cursor))
      expect state.game == before.game and state.viewport.zoom == before.viewport.zoom
    } else if state.ticked != before.ticked {
      earlier.push((before.ticked, before.viewport.cursor))
    }
  }
}

test "there's no limit on how many steps can be taken back" {
  var state = sketched_at("True Beacon", :journeyman)
  beacon = state.viewport.cursor
  for _ in 0..10_000 {
    state.tick()
    state.clear_ticks()
  }

  for _ in 0..19_999 { state.take_back() }
  expect state.ticked == Set.of([beacon])
  expect press(edit state, "u") == "Took back ticking True Beacon."
  expect_survey(state, on: "True Beacon", ticked: [])
  expect press(edit state, "u") == nothing
}
