// Tests of the list of grades.
import extra/term_ui as ui
import ./app { App }
import ./grades { Grade }
import ./keyboard { down, escape, render, type_keys, up }
import ./sketches { sketched_at }

// On a fake mill, these are a tick, a true accusation and a wrong one.
const work = [" ", "f6\r", "f9\r"]

fn expect_new_sheet(take state: App, grade: Grade) {
  title = type_keys(edit state, "").text().lines()[0]
  expect state.sheet_number != 0 and title.contains("Sheet {state.sheet_number} · {grade}")
  expect title.ends_with("Exposed 0/5  Wrong 0/{[5, 3, 2][Int(grade)]}")
  expect state.ticked.is_empty() and state.mode is :exploring
  expect state.sheet() == App(state.sheet_number, grade).sheet()
}

test "d lists the grades with what each means, and starts on mine" {
  grade = each(Grade.all)
  var state = sketched_at("Mill 1", grade)
  text = type_keys(edit state, each("d", "gyd", "gy\rd")).text()
  expect text.contains("1 apprentice  Plain fakes, and stars to guide you. 5 mistakes lose.")
  expect text.contains("2 journeyman  Some fakes may be near misses. 3 mistakes lose.")
  expect text.contains("3 master      Every fake only just breaks its custom. 2 mistakes lose.")
  expect text.contains("> {Int(grade) + 1} {grade}") and text.count(">") == 1
}

test "the numbers and the arrows pick a grade, and the arrows go round" {
  (keys, grade) = each(
    ("", Grade.journeyman),
    ("1", Grade.apprentice),
    ("32", Grade.journeyman),
    ("34", Grade.master),
    ("{up}", Grade.apprentice),
    ("{down}", Grade.master),
    ("jj", Grade.apprentice),
    ("1k", Grade.master),
  )
  var state = sketched_at("Mill 1", :journeyman)
  expect ui.highlighted_text(type_keys(edit state, "d{keys}")).contains(grade.name)
  _ = type_keys(edit state, "\r")
  expect_new_sheet(state, grade)
}

test "on an untouched sheet, or once the game is over, it deals without asking" {
  var state = sketched_at("Mill 1", :journeyman)
  _ = type_keys(edit state, each("\t+", " gy", " gy\r", "f6\rp".repeat(5)) + "d1\r")
  expect_new_sheet(state, :apprentice)
}

test "with work to lose it asks first, even at my own grade, and only y deals" {
  var state = sketched_at("Mill 1", each(Grade.all))
  before = type_keys(edit state, each(work)).runs()
  expect type_keys(edit state, "d3\r").text().contains("Deal, and lose this survey?")
  expect type_keys(edit state, each("n", escape)).runs() == before
  _ = type_keys(edit state, "d3\ry")
  expect_new_sheet(state, :master)
}

test "Escape goes back to the map or the report, as it was" {
  var state = sketched_at("Mill 1", each(Grade.all))
  before = type_keys(edit state, each("", " -", "f9\r", "gy", "gy\r")).runs()
  expect type_keys(edit state, "d{each("", "1", "j")}").runs() != before
  expect type_keys(edit state, escape).runs() == before
}

test "no key but a yes to the question takes a survey away" {
  var state = sketched_at("Mill 1", :journeyman), session = ui.Session.new((80, 24))
  session.send_keys(each(work) + each("", "d", "d3", "d3\r", "d3\rnd3", "c", "dq"))
  is_asked = render(edit session, edit state).text().contains("Deal, and lose this survey?")
  event = each(session.active_events())
  session.send_event(event)
  _ = render(edit session, edit state)
  expect (state.sheet_number != 0) == (is_asked and event is :key(:char('y'), _))
}

test "at 80 by 24 the title bar and the keys are whole, d is among them, and no page scrolls" {
  grade = each(Grade.all)
  (keys, help) = each(
    ("", "tab next  + zoom in  - zoom out  space tick  f flag  d grade  b handbook  q quit"),
    ("gy", "enter see them on the map  r new sheet  d grade  q quit"),
    ("gy\r", "tab next  + zoom in  - zoom out  r new sheet  d grade  b handbook  q quit"),
    ("d", "down choose  enter new sheet  escape go back  q quit"),
    ("b", "tab next page  enter to the map  q quit"),
    ("b\t", "tab next page  enter to the map  q quit"),
    ("b\t\t", "tab next page  enter to the map  q quit"),
  )
  var state = App { ..sketched_at("Mill 1", grade), sheet_number: 999_999 }
  text = type_keys(edit state, keys).text()
  expect text.lines()[0].words().list().join(" ")
    == "The Village That Isn't · Sheet 999999 · {grade} Exposed 0/5 Wrong 0/{grade.mistake_limit}"
  expect text.lines()[23] == help and not text.contains("…")
  expect text.contains("choose a grade, and deal a new sheet") == (keys == "b")
}
