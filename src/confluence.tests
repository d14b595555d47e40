// Tests of whose the water is below a confluence, before and after a false stream is revealed.
import extra/tui { Frame }
import ./app { App }
import ./chart { Chart, Kind, Square }
import ./customs
import ./grid { Point }
import ./keyboard { type_keys }
import ./palette
import ./puzzle { Fake, Puzzle }
import ./sketches { path, playing, put }
import ./surveyor

// The false stream runs east from here, over a rise, and its last square on land is at x = 29.
const spring = Point { x: 10, y: 20 }

// Each tributary is real. It has a name and a spring, from which it runs south into the fake.
fn valley(false_name: Str, tributaries: [(Str, Int, Int)]) -> App {
  var (sheet, fakes) = sketches.five_dry_mills()
  sheet.at(fakes[4].at).feature = none
  fakes[4] = Fake {
    at: put(edit sheet, spring.x, spring.y, :stream, false_name),
    custom: :downhill,
  }

  sheet.lay_stream(path(spring.x, spring.y, "e".repeat(20)))
  sheet.at(Point { x: 12, y: spring.y }).height = 3
  sheet.at(Point { x: 30, y: spring.y }) = Square { ground: :river, height: 0 }
  for (name, x, y) in tributaries {
    sheet.lay_stream(path(x, y, "s".repeat(spring.y - y)))
    _ = put(edit sheet, x, y, :stream, name)
  }

  playing(sheet, fakes)
}

// They share the six squares from x = 24.
fn tansy_and_barley() -> App { valley("Tansy Brook", [("Barley Brook", 24, 16)]) }

// Puts the cursor on a square of the false stream, and returns the screen after some keys.
fn type_on_stream(edit state: App, x: Int, keys: Str) -> Text {
  state.viewport.cursor = Point { x, y: spring.y }
  type_keys(edit state, keys).text()
}

fn has_ordinary_notes(screen: Str, name: Str) -> Bool {
  screen.contains("╭ {name} ─")
    and screen.contains("1 Streams run downhill")
    and screen.contains("2 Streams reach water")
    and not screen.contains("A fake!")
}

test "a false stream holds shared water until it's exposed, even after a wrong accusation" {
  var state = tansy_and_barley()
  expect has_ordinary_notes(type_on_stream(edit state, each(24..30), ""), "Tansy Brook")
  before = state.viewport.cursor
  screen = type_keys(edit state, "f2\r").text()
  expect screen.contains("Wrong. Tansy Brook keeps that custom.")
  expect has_ordinary_notes(screen, "Tansy Brook") and state.viewport.cursor == before
}

test "once it's exposed, shared water is the real stream's, to read about, tick or flag" {
  var state = tansy_and_barley()
  x = each(24..30)
  expect type_on_stream(edit state, x, "f1\r").contains("Upheld!")
  expect has_ordinary_notes(type_on_stream(edit state, x, ""), "Barley Brook")
  _ = type_on_stream(edit state, x, " ")
  expect state.ticked.map(at => state.sheet().feature(at).name) == ["Barley Brook"]
  expect type_on_stream(edit state, x, "f1\r").contains("Wrong. Barley Brook keeps that custom.")
}

test "exposing it from shared water moves the cursor to its spring, and its own squares say why" {
  var state = tansy_and_barley()
  (from, to) = each((24, spring.x), (29, spring.x), (23, 23))
  var screens: List<Text> = [type_on_stream(edit state, from, "f2\rf1\r")]
  expect state.viewport.cursor == Point { x: to, y: spring.y }
  for x in spring.x..24 { screens.push(type_on_stream(edit state, x, "")) }
  for screen in screens {
    expect screen.contains("╭ Tansy Brook ─") and screen.contains("A fake!")
    expect screen.contains("It climbs from height 1")
  }
}

test "u takes back the tick on the stream that held the water then, though it's since been exposed" {
  var state = tansy_and_barley()
  _ = type_on_stream(edit state, 26, " ")
  screen = type_on_stream(edit state, 28, "f1\ru")
  expect screen.contains("Took back ticking Tansy Brook.") and state.ticked.is_empty()
  expect state.viewport.cursor == Point { x: 26, y: spring.y }
  expect has_ordinary_notes(screen, "Barley Brook")
}

test "when the game ends, shared water goes to the longest real stream, and Tab finds the fake" {
  var state = valley("Hart Brook", [("Stan Brook", 20, 16), ("Yew Brook", 26, 14)])
  _ = type_keys(edit state, "gy\r")
  for x in 20..30 {
    expect has_ordinary_notes(type_on_stream(edit state, x, ""), "Stan Brook")
  }

  _ = type_on_stream(edit state, spring.x - 1, "")
  screen = type_keys(edit state, "\t").text()
  expect state.viewport.cursor == spring
  expect screen.contains("╭ Hart Brook ─") and screen.contains("A fake!")
}

test "of two real streams that are as long, it goes to the one whose spring is further north" {
  // Stan Brook rises two squares further south, and joins two squares further up.
  var state = valley("Hart Brook", [("Stan Brook", 24, 16), ("Yew Brook", 26, 14)])
  _ = type_on_stream(edit state, spring.x, "f1\r")
  expect has_ordinary_notes(type_on_stream(edit state, 25, ""), "Stan Brook")
  expect has_ordinary_notes(type_on_stream(edit state, 26, ""), "Yew Brook")
}

// A stream's squares on land, from its spring down.
fn land_course(sheet: Chart, from: Point) -> List<Point> {
  sheet.course(from).filter(point => sheet.at(point).height > 0)
}

// Expects just these squares to keep their color, of those that a screen of 80 by 24 shows up
// close.
fn expect_lit(screen: Frame, state: App, lit: [Point]) {
  backgrounds = screen.runs().map(runs => {
    runs.flat_map(run => List.filled(run.text.char_count(), run.style.background))
  })

  layout = state.viewport.layout(50, 21)
  for point in state.viewport.cursor.around(4) {
    if point == state.viewport.cursor { continue }
    (column, row) = layout.corner(point)
    has_color = backgrounds[1 + row][column] == palette.wash(state.sheet().at(point)).color()
    expect has_color == lit.has(point)
  }
}

// The first game from this number on whose false stream shares water.
fn game_with_shared_water(from: u64) -> (App, Point) {
  for number in from..from + 20 {
    state = App(number)
    springs = state.sheet().points_where(square => square.feature?.kind == Kind.stream)
    fake = springs.first_where(at => customs.breaks(state.sheet(), at, :downhill)) else continue
    mouth = land_course(state.sheet(), fake).last()
    if springs.count(at => land_course(state.sheet(), at).last() == mouth) > 1 {
      return (state, fake)
    }
  }

  panic("none of those sheets has one")
}

test "on dealt sheets, water is the longest stream's, and a revealed fake's only if it's alone" {
  set_time_limit(120s)
  var (state, fake) = game_with_shared_water(u64(20 * each(0..8)))
  (keys, is_revealed) = each(("f2\r", false), ("f1\r", true), ("gy\r", true))
  state.viewport.cursor = fake
  _ = type_keys(edit state, "+{keys}")

  sheet = copy state.sheet()
  streams = sheet
    .points_where(square => square.feature?.kind == Kind.stream)
    .map(at => land_course(sheet, at))
  for point in land_course(sheet, fake) {
    var owner = fake, longest = 0
    for stream in streams {
      if is_revealed and stream[0] == fake { continue }
      if stream.has(point) and stream.size > longest { (owner, longest) = (stream[0], stream.size) }
    }

    state.viewport.cursor = point
    screen = type_keys(edit state, "")
    expect state.selected() == owner and surveyor.name_in_notes(screen) == sheet.feature(owner).name
    expect screen.text().contains("A fake!") == (is_revealed and owner == fake)
    expect_lit(screen, state, sheet.course(owner))
  }
}
