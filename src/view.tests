import extra/tui { Frame }
import ./customs { Custom }
import ./game { Accusation, Game, Standing }
import ./grades { Grade }
import ./grid { Point }
import ./keyboard { down, escape, quits, render, shift_right, shift_tab, type_at, type_keys, up }
import ./names { Ending }
import ./puzzle { Fake, Puzzle }
import ./sketches { sketched }
import ./surveyor { Handbook, Place, Sight }
import ./viewport { Zoom }

fn screen_after(keys: Str) -> Text {
  var state = App(1)
  type_keys(edit state, keys).text()
}

fn viewport_after(keys: Str) -> Viewport {
  var state = sketched()
  _ = type_keys(edit state, keys)
  state.viewport
}

test "the screen shows the sheet's number, its land and the keys" {
  expect screen_after("").contains(each("Sheet 1", "≈", "♣", "quit"))
}

test "arrows and letters move the cursor, and Shift moves it further" {
  expect viewport_after("{up}{shift_right}").cursor == Point { x: 37, y: 19 }
  expect viewport_after("hhJ").cursor == Point { x: 30, y: 25 }
}

test "panning brings the far side of the sheet into view" {
  var state = App(8)  // Its sea is in the east.
  expect not type_keys(edit state, "").text().contains("~ ~")
  expect type_keys(edit state, "LLLLLL").text().contains("~ ~")
}

test "zooming stops at each end" {
  expect viewport_after("+++").zoom is :close and viewport_after("+++-").zoom is :middle
  expect viewport_after("---").zoom is :far and viewport_after("---=").zoom is :middle
}

test "the handbook opens, turns its pages and closes" {
  expect screen_after(each("b", "?", "b\t\t\t")).contains("five false features")
  expect screen_after("b\t\t").contains("⊗  mill")
  expect not screen_after(each("bb", "b\r", "b{escape}")).contains("Handbook")
}

test "every custom and ending fits on one page of a standard terminal" {
  page = screen_after("b\t")
  expect Custom.all.all(custom => page.contains(handbook.heading(custom)))
  expect Ending.all.all(ending => page.contains(handbook.meaning(ending)))
}

test "Tab visits every feature once, and Shift-Tab goes back" {
  var state = App(1), visited = List<Point>()
  for _ in state.sheet().features().map(((at, _)) => at) {
    _ = type_keys(edit state, "\t")
    visited.push(state.viewport.cursor)
  }

  expect Set.of(visited) == Set.of(state.sheet().features().map(((at, _)) => at))
  for at in reverse visited {
    expect state.viewport.cursor == at
    _ = type_keys(edit state, shift_tab)
  }
}

test "the notes name each feature and have room for all of its customs" {
  var state = App(u64(each(1..=3)))
  for (at, feature) in copy state.sheet().features() {
    state.viewport.cursor = at
    text = type_keys(edit state, "").text()
    expect text.contains("╭ {feature.name} ─") and not text.contains("…")
    for custom in customs.broken(state.sheet(), at) {
      expect text.contains(handbook.heading(custom))
    }
  }
}

// The words of the notes, on a terminal of 80 columns.
fn notes_text(frame: Frame) -> Text {
  surveyor.prose(
    frame.text()
      .lines()
      .map(line => line.char_list().last_items(notes_width).map(c => "{c}").join(""))
      .join(" ")
  )
}

test "the notes and the list of charges word each custom as the handbook does" {
  var state = App(1)
  for (at, feature) in copy state.sheet().features() {
    state.viewport.cursor = at
    beside = notes_text(type_keys(edit state, ""))
    for custom in state.charges(at) {
      (heading, wording) = (handbook.heading(custom), handbook.wording(custom))
      expect beside.contains("{heading} {wording}")
      picked = type_keys(edit state, "f{heading.cut(' ').0}")
      expect notes_text(picked).contains(wording) and ui.highlighted_text(picked).contains(heading)
      _ = type_keys(edit state, escape)
    }
  }
}

test "flagging a fake and picking its custom exposes it, with the evidence" {
  var state = sketched()
  expect type_keys(edit state, "\t\tf").text().contains("Which does it break?")
  text = type_keys(edit state, each("\r", "96\r", "jj\r", "jk\r")).text()
  expect text.contains("Upheld! There's no such place as Mill 5.") and text.contains("Exposed 1/5")
  expect text.contains("No stream or river touches")
  expect type_keys(edit state, "f").text().contains("already exposed")
}

test "the wrong custom counts against the player, and doesn't give the fake away" {
  var state = sketched()
  text = type_keys(edit state, "\t\tf9\r").text()
  expect text.contains("Wrong. Mill 5 keeps that custom.") and text.contains("Wrong 1/3")
  expect not text.contains("fake")
  expect not type_keys(edit state, "h").text().contains("keeps that custom")
}

test "nothing is lost by flagging open country, picking a custom that doesn't apply or backing out" {
  var state = sketched()
  expect type_keys(edit state, "f\r").text().contains("nothing to flag")
  expect type_keys(edit state, "\tf1").text().contains("nothing to do with True Beacon")
  _ = type_keys(edit state, escape)
  _ = type_keys(edit state, "\r")
  expect state.game.mistakes.is_empty() and state.mode is :exploring
}

test "accusing a beacon of a stream's custom costs nothing" {
  var state = sketched()
  text = type_keys(edit state, "\tf1\r").text()
  expect state.game.mistakes.is_empty() and text.contains("nothing to do with True Beacon")
}

test "the arrows skip Upper and Nether on a plain village, real or false, and it costs nothing" {
  var state = App(77)
  expect surveyor.name_in_notes(type_keys(edit state, "\t".repeat(5))) == "Amberfell"
  for name in ["Amberfell", "Yewmere"] {
    picked = type_at(edit state, name, "f{down}")
    expect ui.highlighted_text(picked).contains("9 Builders shun marsh")
    text = type_keys(edit state, "5\r").text()
    expect text.contains("That custom has nothing to do with {name}.")
    expect text.contains("Exposed 0/5  Wrong 0/3") and not text.contains("A fake!")
  }
}

test "on an offshoot, Upper and Nether is upheld or is a mistake" {
  (name, outcome) = each(
    ("Nether Amberfell", "Exposed 0/5  Wrong 1/3"),
    ("Upper Amberfell", "Exposed 1/5  Wrong 0/3"),
  )
  var state = App(77)
  expect type_at(edit state, name, "f5\r").text().contains(outcome)
}

test "the arrows stop on just the customs that the notes list, and only those can change the score" {
  set_time_limit(120s)
  var state = App(77, each(Grade.all))
  for (at, _) in copy state.sheet().features() {
    state.viewport.cursor = at
    beside = type_keys(edit state, "").text()
    listed = Custom.all.filter(custom => beside.contains(handbook.heading(custom)))
    for custom in Custom.all {
      var accuser = copy state
      _ = type_keys(edit accuser, "f{Int(custom) + 1}\r", (40, 8))
      expect (score(accuser) != score(state)) == listed.has(custom)
    }

    var browser = copy state
    for i, custom in listed + [listed[0]] {
      _ = type_keys(edit browser, if i == 0 { "f" } else { down }, (40, 8))
      expect browser.mode == :accusing(Accusation { at, custom })
    }
  }
}

test "Enter accuses by the last number that was pressed, whatever was picked before it" {
  // These lead to the real beacon and to a fake mill.
  var state = sketched()
  _ = type_keys(edit state, each("\tf", "\t\tf") + each("", "j", "k", "1", "9", "3j", "7k"))
  custom = each(Custom.all)
  var expected = copy state
  _ = expected.game.accuse(state.viewport.cursor, custom)

  picked = type_keys(edit state, "{Int(custom) + 1}")
  expect ui.highlighted_text(picked).contains(handbook.heading(custom))
  _ = type_keys(edit state, "\r")
  expect score(state) == score(expected)
}

test "the arrows go round the customs that apply, even from one that doesn't" {
  // A mill's customs are 6 and 9.
  (keys, number) =
    each(("j", 9), ("jj", 6), ("k", 9), ("kk", 6), ("7j", 9), ("7k", 6), ("1j", 6), ("1k", 9))
  var state = sketched()
  picked = type_keys(edit state, "\t\tf{keys}")
  expect ui.highlighted_text(picked).contains(handbook.heading(Custom.all[number - 1]))
  expect not picked.text().contains("nothing to do with")
}

test "Space ticks a feature and moves on, and the tour then skips it" {
  var state = sketched()
  _ = type_keys(edit state, "\t ")
  expect state.viewport.cursor == Point { x: 50, y: 10 }
  expect type_keys(edit state, "p").text().contains("▲✓")
  expect state.viewport.cursor == Point { x: 10, y: 10 }
}

test "a tick can be taken away, and there's a way out if everything is ticked" {
  var state = sketched()
  expect type_keys(edit state, "\t      ").text().contains("ticked everything")
  _ = type_keys(edit state, " ")
  expect state.ticked.size == 5
  _ = type_keys(edit state, "cn")
  expect state.ticked.size == 5
  _ = type_keys(edit state, "cy")
  expect state.ticked.is_empty()
}

test "taking a tick away takes back the notice that everything is ticked" {
  var state = sketched()
  expect type_keys(edit state, "\t      ").text().contains("ticked everything")
  expect not type_keys(edit state, " ").text().contains("ticked everything")
}

test "a notice about the ticks or the cursor goes as soon as it stops being true" {
  set_time_limit(120s)
  (keys, notice) = each(("\t      ", "ticked everything"), ("\thf", "nothing to flag here"))
  var state = sketched(), session = ui.Session.new((80, 24))
  session.send_keys(keys)
  expect render(edit session, edit state).text().contains(notice)

  // She presses any key, and goes through with whatever it begins.
  session.send_event(each(session.active_events()))
  session.send_keys(each("", "y", "\r"))
  text = render(edit session, edit state).text()
  if text.contains("nothing to flag here") { expect state.selected() is none }
  if text.contains("ticked everything") {
    expect state.sheet().features().all(((at, _)) => state.ticked.has(at))
  }
}

test "an exposed fake is crossed out at each zoom, and leaves the tour" {
  var state = sketched()
  expect type_keys(edit state, "\t\tf\rh{each("", "+", "-")}").text().contains("✗")
  _ = type_keys(edit state, "p")
  expect state.viewport.cursor == Point { x: 5, y: 5 }
}

test "exposing all five wins, and r then deals a new sheet" {
  var state = sketched()
  text = type_keys(edit state, "\t" + "\tf\r".repeat(5)).text()
  expect text.contains("You've exposed every fake") and not text.contains("missed")
  expect type_keys(edit state, each("r", "\rr")).text().contains("Exposed 0/5")
  expect state.sheet_number != 0 and state.game.standing() is :playing
}

test "three mistakes or giving up ends the game, and shows what was missed" {
  var state = sketched()
  text = type_keys(edit state, each("\tf\r" + "\tf9\r".repeat(2), "gy")).text()
  expect text.contains("the forger has won") and text.count("missed") == 5
  for _ in 0..6 {
    text_at_fake = type_keys(edit state, "\r\tf\r").text()
    expect text_at_fake.contains("⊗!") and text_at_fake.contains("No stream or river touches")
  }

  expect state.game.exposed.is_empty()
}

test "an apprentice plays on after four wrong accusations and can win, but a fifth loses" {
  var state = sketched(:apprentice)
  expect type_keys(edit state, "\t" + "\tf9\r".repeat(4)).text().contains("Wrong 4/5")
  expect state.game.standing() is :playing
  (keys, outcome) =
    each(("\tf6\r" + "pf6\r".repeat(4), "exposed every fake"), ("\tf9\r", "forger has won"))
  text = type_keys(edit state, keys).text()
  expect text.contains(outcome) and text.contains("Your apprentice's report")
}

test "a master may repeat her one wrong accusation, but another loses, and r keeps her grade" {
  var state = sketched(:master)
  expect type_keys(edit state, "").text().contains("Wrong 0/2")
  expect type_keys(edit state, "\tf8\rf8\r").text().contains("Wrong 1/2")
  expect state.game.standing() is :playing
  text = type_keys(edit state, "f9\r").text()
  expect text.contains("the forger has won") and text.contains("Your master's report")

  title = type_keys(edit state, each("r", "\rr")).text().lines()[0]
  expect title.contains("Sheet {state.sheet_number} · master") and title.contains("Wrong 0/2")
  expect state.sheet() == App(state.sheet_number, :master).sheet()
}

test "a stray key doesn't abandon a survey" {
  var state = sketched()
  _ = type_keys(edit state, each("r", "gn", "gg{escape}"))
  expect state.sheet_number == 0 and state.game.standing() is :playing and state.mode is :exploring
}

test "q asks first if there's work to lose" {
  (keys, has_quit) =
    each(("q", true), ("\t q", false), ("\t qn", false), ("\t qy", true), ("\t gyq", true))
  expect quits(sketched(), keys) == has_quit
}

test "no keys can crash the game or show a fake early" (choices: List<u8>, exposed: u8) {
  set_time_limit(120s)
  var state = sketched(), session = ui.Session.new((80, 24))
  if exposed % 5 > 0 { session.send_keys("\t" + "\tf\r".repeat(exposed % 5)) }
  _ = render(edit session, edit state)
  for choice in choices {
    events = session.active_events()
    session.send_event(events[choice % events.size])
    text = render(edit session, edit state).text()
    if session.has_quit() { return }
    if state.game.standing() is :playing {
      expect not text.contains("missed") and not text.contains("⊗!")
      expect text.count("✗") <= state.game.exposed.size
      if text.contains("A fake!") {
        expect state.game.exposed.any(fake => fake.at == state.selected())
      }
    }
  }
}

// What decides the result.
fn score(state: App) -> (Standing, List<Fake>, List<Accusation>) {
  (state.game.standing(), state.game.exposed, state.game.mistakes)
}

test "during play, only accusing and giving up change the score" {
  var state = sketched(), session = ui.Session.new((80, 24))
  session.send_keys("\t\tf\r\tf9\r" + each("", " ", "b", "f", "f9", "c", "g", "q", "d"))
  _ = render(edit session, edit state)
  (before, mode) = (score(state), state.mode)
  expect before.1.size == 1 and before.2.size == 1
  event = each(session.active_events())
  session.send_event(event)
  _ = render(edit session, edit state)
  is_accusing = mode is :accusing(_) and event is :key(:enter, _)
  is_giving_up = mode is :confirming(:give_up) and event is :key(:char('y'), _)
  if not is_accusing and not is_giving_up { expect score(state) == before }
}

test "once the game is over, no key changes the result, short of dealing a new sheet" {
  var state = sketched(), session = ui.Session.new((80, 24))
  session.send_keys(each("\t" + "\tf\r".repeat(5), "\t" + "\tf9\r".repeat(3), "\t\tf\rgy"))
  _ = render(edit session, edit state)
  before = score(state)
  expect before.0 is not :playing

  // She may be at the report, on the map or in the handbook, and tries to carry on from there.
  session.send_keys(each("", "\r", "\rb"))
  _ = render(edit session, edit state)
  event = each(session.active_events())
  if event is :key(:char('r'), _) { return }
  session.send_event(event)

  // Enter would deal from there.
  if event is :key(:char('d'), _) { session.send_keys("f6gy{escape}") }
  session.send_keys("f6\rgy")
  _ = render(edit session, edit state)
  expect score(state) == before
}

test "a screen of any size can be drawn" (columns: u8, rows: u8, view: Viewport, mode: u8) {
  var state = App { ..sketched(), viewport: view }
  keys = ["", "b", "b\t", "b\t\t", "\tf", "g", "gy", "gy\r", "d", "\t d\r"][mode % 10]
  _ = type_keys(edit state, keys, (Int(columns), Int(rows)))
}

// Presses Tab until it comes back to the first feature.
fn tour(edit state: App) -> List<Place> {
  var places = List<Place>()
  loop {
    place = surveyor.place_under_cursor(type_keys(edit state, "\t", surveyor.middle_size))
    if places.has(place) { return places }
    places.push(place)
  }
}

test "a player who only reads the screen finds every fake, and makes no mistakes" {
  set_time_limit(120s)
  var state = App(u64(each(1..=25)))
  book = Handbook(type_keys(edit state, "b\t"))
  _ = type_keys(edit state, "b")
  places = tour(edit state)
  sight = Sight(type_keys(edit state, "+", surveyor.close_size))
  expect places.size == state.sheet().features().size

  // The tour has come back to its start, and she now goes round again.
  for place in places {
    broken = sight.judge(book, place, places)
    expect broken.size <= 1
    if state.game.standing() is :won {
      expect broken.is_empty()
    } else {
      _ = type_keys(edit state, if broken is [number] { "f{number}\r\t" } else { "\t" })
    }
  }

  expect state.game.standing() is :won and state.game.mistakes.is_empty()
}

test "the map on the screen is drawn from the chart alone, whichever feature is selected" {
  set_time_limit(120s)
  var state = App(u64(each(1..=3)))
  state.viewport.zoom = each(Zoom.all)
  for (at, _) in copy state.sheet().features() {
    state.viewport.cursor = at
    var plain = Frame.new((70, 21)), expected = type_keys(edit state, "", (100, 24))
    shown = expected.runs()
    drawing.draw(edit plain, state.sheet(), state.viewport, selected: at)
    expected.put_frame(0, 1, plain)
    expect shown == expected.runs()
  }
}
