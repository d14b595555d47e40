// Whole games, played by the test player of surveyor.tests.
import extra/tui { Frame }
import ./app { App }
import ./customs { Custom }
import ./forger
import ./grades { Grade }
import ./keyboard { type_keys }
import ./surveyor { Handbook, Place, Sight }

// Presses Tab until it comes back to the first feature.
fn tour(edit state: App) -> List<Place> {
  var places = List<Place>()
  loop {
    place = surveyor.place_under_cursor(type_keys(edit state, "\t", surveyor.middle_size))
    if places.has(place) { return places }
    places.push(place)
  }
}

test "a player who only reads the screen finds every fake, and makes no mistakes" {
  set_time_limit(120s)
  var state = App(u64(each(1..=25)))
  book = Handbook(type_keys(edit state, "b\t"))
  _ = type_keys(edit state, "b")
  places = tour(edit state)
  sight = Sight(type_keys(edit state, "+", surveyor.close_size))
  expect places.size == state.sheet().features().size

  // The tour has come back to its start, and she now goes round again.
  for place in places {
    broken = sight.judge(book, place, places)
    expect broken.size <= 1
    if state.game.standing() is :won {
      expect broken.is_empty()
    } else {
      _ = type_keys(edit state, if broken is [number] { "f{number}\r\t" } else { "\t" })
    }
  }

  expect state.game.standing() is :won and state.game.mistakes.is_empty()
}

// The sheets that she plays at 80 by 24.
const sheets: List<u64> = [1, 2, 3, 4, 5, 6, 8]

// At 80 by 24, she sees about a twentieth of the sheet at once. She pans to every part of it, and
// knows where she is only by counting her steps. Only `press` touches the game.
type Walker { state: App, x: Int = 0, y: Int = 0 }

fn Walker.press(edit self, keys: Str) -> Frame { type_keys(edit @state, keys, (80, 24)) }

// The cursor stops at the edges, so this finds the north-west corner from anywhere.
fn Walker.go_to_corner(edit self) {
  _ = @press("H".repeat(13) + "K".repeat(8))
  (@x, @y) = (0, 0)
}

fn steps(squares: Int, back: Str, on: Str) -> Text {
  key = if squares < 0 { back } else { on }
  key.upper_ascii().repeat(squares.abs() / 5) + key.repeat(squares.abs() % 5)
}

fn Walker.go_to(edit self, x: Int, y: Int) -> Frame {
  keys = steps(x - @x, "h", "l") + steps(y - @y, "k", "j")
  (@x, @y) = (x, y)
  @press(keys)
}

fn Walker.tick_everything(edit self) {
  _ = @press("\t")
  for _ in 0..100 {
    if @press(" ").text().contains("ticked everything") { return }
  }

  panic("the ticks never ran out")
}

// Makes a new copy of the whole sheet, a screenful at a time.
fn Walker.copy_sheet(edit self) -> Sight {
  var sight = Sight.blank()
  while sight.first_unseen() is some((x, y)) {
    screen = @go_to(min(x + 5, 63), min(y + 4, 39))
    sight.copy_from(screen, @x, @y)
    expect sight.first_unseen() != (x, y)
  }

  sight
}

test "at 80 by 24 she pans to all the evidence, and wins with a tick or a cross on every feature" {
  set_time_limit(120s)
  grade = each(Grade.all)
  var walker = Walker { state: App(each(sheets), grade) }
  book = Handbook(walker.press("b\t"))
  _ = walker.press("b+")
  walker.tick_everything()
  walker.go_to_corner()

  var sight = walker.copy_sheet(), places = List<Place>()
  for (x, y) in sight.feature_squares() {
    places.push(Place { x, y, name: surveyor.name_in_notes(walker.go_to(x, y)) })
  }

  // An apprentice has ticked only what her stars sent her to.
  ticks = if grade is :apprentice { walker.state.ticked.size } else { places.size }
  expect places.size == walker.state.sheet().features().size and sight.count('✓') == ticks
  verdicts = places.map(place => sight.judge(book, place, places))
  var exposed = 0
  for i, place in places {
    if verdicts[i].is_empty() { continue }

    // The crosses so far have to leave all the evidence as it was.
    if exposed > 0 { sight = walker.copy_sheet() }
    expect sight.count('✗') == exposed
    expect places.map(other => sight.judge(book, other, places)) == verdicts

    expect verdicts[i].size == 1
    _ = walker.go_to(place.x, place.y)
    _ = walker.press("f{verdicts[i][0]}\r")
    exposed += 1
  }

  report = walker.press("").text()
  expect exposed == 5
    and report.contains("You've exposed every fake")
    and report.contains("Wrong 0/{grade.mistake_limit}")
}

test "her sheets have a fake for each of the nine customs" {
  grade = each(Grade.all)
  broken = sheets.flat_map(number => forger.deal(number, grade).fakes.map(fake => fake.custom))
  expect Custom.all.all(custom => broken.has(custom))
}
