// Tests that the handbook agrees with the judge, and that all of it can be read. The test player
// reads it from the screen, and has to reach the game's verdict on each side of every limit.
import extra/term_ui as ui
import extra/tui { Frame }
import ./app { App }
import ./chart { Chart }
import ./drawing
import ./grid { Point }
import ./keyboard { down, escape, page_down, page_up, render, type_keys, up }
import ./puzzle { Puzzle }
import ./sketches { land, path, put, sketched }
import ./surveyor { Handbook, Place, Sight, prose }
import ./viewport { Viewport }

fn screen_after(keys: Str) -> Frame {
  var state = sketched()
  type_keys(edit state, keys)
}

// Expects her to agree with the game about every feature in the sheet's north-west corner.
fn expect_same_verdicts(book: Handbook, sheet: Chart) {
  var map = Frame.new((56, 28)), screen = Frame.new((56, 29))
  drawing.draw(edit map, sheet, Viewport { cursor: Point { x: 0, y: 0 }, zoom: :close })
  screen.put_frame(0, 1, map)
  (sight, features) = (Sight(screen), sheet.features())
  places = features.map(((at, feature)) => Place { x: at.x, y: at.y, name: feature.name })
  for i, (at, _) in features {
    expect sight.judge(book, places[i], places)
      == customs.broken(sheet, at).map(custom => Int(custom) + 1)
  }
}

// All that a custom could ask about.
type Thing = ground(Ground) | height(Int) | stream | bridge | road(Text)

fn draw_thing(edit sheet: Chart, at: Point, thing: Thing) {
  match thing {
    :ground(ground) => sheet.at(at) = Square { ground, height: if ground.is_water { 0 } else { 1 } }
    :height(height) => sheet.at(at).height = height
    :stream => sheet.lay_stream(path(at.x, at.y, "s"))
    :bridge => {
      sheet.at(at) = Square { ground: :river, height: 0 }
      sheet.at(at).roads = [true, false, true, false]
    }
    :road(sides) => for side, letter in "nesw".bytes {
      sheet.at(at).roads[side] = sides.has(letter)
    }
  }
}

test "the handbook and the judge agree on every building, with each thing at each distance" {
  set_time_limit(120s)
  book = Handbook(screen_after("b\t"))
  (kind, name) = each(
    [(Kind.mill, "Ash Mill"), (:inn, "The Ash Arms"), (:beacon, "Ash Beacon")].map(
      ((kind, name)) => (kind, "{name}")
    ) + Ending.all.map(ending => (Kind.village, "Ash{ending.name}"))
  )
  things = Ground.all.map(ground => Thing.ground(ground))
    + [5, 6, 7, 8].map(height => Thing.height(height))
    + ["ew", "es", "nes", "nesw"].map(sides => Thing.road(sides))
    + [Thing.stream, :bridge]
  for thing in things {
    for distance in 1..=5 {
      for at in [Point { x: 6 - distance, y: 6 }, Point { x: 6 + distance, y: 6 + distance }] {
        var sheet = Chart()
        building = put(edit sheet, 6, 6, kind, name)
        sheet.at(building).height = 5
        draw_thing(edit sheet, at, thing)
        expect_same_verdicts(book, sheet)
      }
    }
  }
}

test "they agree on bridges of every span, each way" {
  span = each(1..=6)
  var sheet = land(["11{"r".repeat(span)}1", "r", "r", "r", "r", "r", "r"][..span + 1])
  sheet.lay_road(path(1, 0, "e".repeat(span + 1)))
  sheet.lay_road(path(0, 0, "s".repeat(span + 1)))
  _ = (put(edit sheet, 2, 0, :bridge), put(edit sheet, 0, 1, :bridge))
  expect_same_verdicts(Handbook(screen_after("b\t")), sheet)
}

test "they agree on streams that fall, run level or climb, wherever they end" {
  var sheet = land(["5{each(4..=6)}{each(4..=6)}{each("r", "l", "s", "m", "w", "1")}"])
  sheet.lay_stream(path(0, 0, each("ee", "eee")))
  _ = put(edit sheet, 0, 0, :stream)
  expect_same_verdicts(Handbook(screen_after("b\t")), sheet)
}

test "they agree on Upper and Nether, above, below and level" {
  var sheet = land(["", "", "", "111{each(3..=5)}1w14"])
  _ = put(edit sheet, 3, 3, :village, "{each("Upper", "Nether")} Ashwood")
  _ = put(edit sheet, 7, 3, :village, each("Ashwood", "Elmwood"))
  expect_same_verdicts(Handbook(screen_after("b\t")), sheet)
}

test "the legend explains the marks as the test player takes them" {
  legend = prose(screen_after("b\t\t").text())
  for mark in surveyor.known_marks { expect legend.contains(mark) }
}

test "the commission gives the real numbers of fakes and of wrong accusations" {
  (grade, word, limit) = each(
    (Grade.apprentice, "fifth", 5),
    (Grade.journeyman, "third", 3),
    (Grade.master, "second", 2),
  )
  var state = sketched(grade)
  commission_text = prose(type_keys(edit state, "b").text())
  expect commission_text.contains("planted five false features") and puzzle.fake_count == 5
  expect commission_text.contains("Your {word} wrong accusation ends")
    and grade.mistake_limit == limit
}

test "the handbook opens, turns its pages and closes" {
  expect screen_after(each("b", "?", "b\t\t\t")).text().contains("five false features")
  expect screen_after("b\t\t").text().contains("⊗  mill")
  expect not screen_after(each("bb", "b\r", "b{escape}")).text().contains("Handbook")
}

test "every custom and ending fits on one page of a standard terminal" {
  page = screen_after("b\t").text()
  expect Custom.all.all(custom => page.contains(heading(custom)))
  expect Ending.all.all(ending => page.contains(meaning(ending)))
}

test "at 80 by 24, the first page lists every key at each grade, and doesn't scroll" {
  var state = App(77, each(Grade.all))
  screen = type_keys(edit state, "b").text()
  expect screen.lines()[13..22].map(line => prose(line)) == [
    "arrows, hjkl move, or with Shift, move five squares",
    "+ - zoom in and out",
    "Tab, Shift-Tab go to the next feature, or the one before (also n and p)",
    "Space, c tick a feature so that Tab skips it, or clear every tick",
    "u take back your last step, but never an accusation",
    "f flag the feature under the cursor as a fake",
    "g give up, and see the fakes",
    "d choose a grade, and deal a new sheet",
    "b, ? open or close this handbook",
  ]
  expect not screen.contains("scroll")
}

// The handbook on a terminal that stays open, and so remembers how far a page has scrolled.
type Reader { state: App, session: ui.Session }

fn Reader.new(page: Size, size: (Int, Int)) -> Reader {
  var reader = Reader { state: sketched(), session: ui.Session.new(size) }
  _ = reader.press("b" + "\t".repeat(page))
  reader
}

// The lines of the page that are in view, without their borders or scroll bar, and the line of
// keys.
type Shown { lines: List<Text>, keys: Text }

fn Reader.press(edit self, typed: Str) -> Shown {
  @session.send_keys(typed)
  screen = render(edit @session, edit @state).text()
  lines = screen.lines()

  // On a narrow terminal, the keys can take more than one line.
  border = lines.find_where(line => line.starts_with("╰")) else panic("the handbook isn't open")
  Shown {
    lines: lines[4..border].map(line => prose(line.replace("┃", ""))),
    keys: lines[border + 1..].join(" "),
  }
}

test "at 80 by 20, the arrows scroll the customs, and the line of keys says so" {
  var reader = Reader(1, (80, 20))
  top = reader.press("")
  expect reader.press(down).lines[0] == top.lines[1]
  expect top.keys.contains("scroll") and not top.lines.join(" ").contains("9 Builders")

  bottom = reader.press(down.repeat(10)).lines.join(" ")
  expect bottom.contains("9 Builders shun marsh") and bottom.ends_with("touch each one.")
  expect reader.press(up.repeat(10)).lines[0].starts_with("1 Streams run downhill")
}

test "every word of every page can be reached a line at a time, and a page that fits stays still" {
  set_time_limit(120s)
  (page, columns) = each((0, 50), (0, 80), (1, 80), (1, 120), (2, 50), (2, 80))
  whole = prose(Reader(page, (columns, 100)).press("").lines.join(" "))
  rows = each(8..=28)
  (on, back) = each((down, up), ("j", "k"))
  var reader = Reader(page, (columns, rows))
  top = reader.press("")
  fits = prose(top.lines.join(" ")) == whole
  if columns >= 80 and rows >= 24 { expect fits }
  if fits {
    expect top.keys == "tab next page  enter to the map  q quit"
    expect reader.press(on) == top and reader.press(back) == top
    return
  }

  var views: List<Shown> = [top], seen = copy top.lines
  while prose(seen.join(" ")) != whole {
    (before, after) = (views[views.size - 1], reader.press(on))
    expect after != before and after.lines[..after.lines.size - 1] == before.lines[1..]
    seen.extend(after.lines.last_items(1))
    views.push(after)
  }

  // It stops at each end.
  expect reader.press(on) == views.last()
  for view in reverse views {
    expect reader.press("") == view and view.keys.contains("scroll")
    _ = reader.press(back)
  }

  expect reader.press("") == top
  expect reader.press(page_down.repeat(views.size)) == views.last()
  expect reader.press(page_up.repeat(views.size)) == top
}

test "the line of keys follows a change of page or of size" {
  var reader = Reader(1, (80, 24))
  roomy = reader.press("")
  reader.session.resize((80, 22))
  expect reader.press("").keys.contains("scroll")
  expect not reader.press("{down}\t").keys.contains("scroll")
  expect reader.press("\t\t{down}").keys.contains("scroll")
  reader.session.resize((80, 24))
  expect reader.press("") == roomy
}
