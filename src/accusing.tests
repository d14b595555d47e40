// Tests of flagging a feature and picking a custom, and of which keys can change the score.
import extra/term_ui as ui
import ./app { App }
import ./customs { Custom }
import ./game { Accusation, Standing }
import ./grades { Grade }
import ./handbook
import ./keyboard { down, escape, render, type_at, type_keys }
import ./puzzle { Fake }
import ./sketches { sketched }
import ./surveyor

// What decides the result.
fn score(state: App) -> (Standing, List<Fake>, List<Accusation>) {
  (state.game.standing(), state.game.exposed, state.game.mistakes)
}

test "flagging a fake and picking its custom exposes it, and the notes explain why" {
  var state = sketched()
  expect type_keys(edit state, "\t\tf").text().contains("Which does it break?")
  text = type_keys(edit state, each("\r", "96\r", "jj\r", "jk\r")).text()
  expect text.contains("Upheld! There's no such place as Mill 5.") and text.contains("Exposed 1/5")
  expect text.contains("No stream or river touches")
  expect type_keys(edit state, "f").text().contains("already exposed")
}

test "the wrong custom counts against the player, and doesn't give the fake away" {
  var state = sketched()
  text = type_keys(edit state, "\t\tf9\r").text()
  expect text.contains("Wrong. Mill 5 keeps that custom.") and text.contains("Wrong 1/3")
  expect not text.contains("fake")
  expect not type_keys(edit state, "h").text().contains("keeps that custom")
}

test "a wrong accusation that's repeated says so, and counts only once" {
  var state = App(77)
  text = type_keys(edit state, "\tf3\rf3\r").text()
  expect text.contains("You've tried that already. Tarl Bridge keeps that custom.")
  expect text.contains("Wrong 1/3")
}

test "nothing is lost by flagging open country, picking a custom that doesn't apply or backing out" {
  var state = sketched()
  expect type_keys(edit state, "f\r").text().contains("nothing to flag")
  expect type_keys(edit state, "\tf1").text().contains("nothing to do with True Beacon")
  _ = type_keys(edit state, escape)
  _ = type_keys(edit state, "\r")
  expect state.game.mistakes.is_empty() and state.mode is :exploring
}

test "accusing a beacon of a stream's custom costs nothing" {
  var state = sketched()
  text = type_keys(edit state, "\tf1\r").text()
  expect state.game.mistakes.is_empty() and text.contains("nothing to do with True Beacon")
}

test "the arrows skip Upper and Nether on a plain village, real or false, and it costs nothing" {
  var state = App(77)
  expect surveyor.name_in_notes(type_keys(edit state, "\t".repeat(5))) == "Amberfell"
  for name in ["Amberfell", "Yewmere"] {
    picked = type_at(edit state, name, "f{down}")
    expect ui.highlighted_text(picked).contains("9 Builders shun marsh")
    text = type_keys(edit state, "5\r").text()
    expect text.contains("That custom has nothing to do with {name}.")
    expect text.contains("Exposed 0/5  Wrong 0/3") and not text.contains("A fake!")
  }
}

test "on an offshoot, Upper and Nether is upheld or is a mistake" {
  (name, outcome) = each(
    ("Nether Amberfell", "Exposed 0/5  Wrong 1/3"),
    ("Upper Amberfell", "Exposed 1/5  Wrong 0/3"),
  )
  var state = App(77)
  expect type_at(edit state, name, "f5\r").text().contains(outcome)
}

test "the arrows stop on just the customs that the notes list, and only those can change the score" {
  set_time_limit(120s)
  var state = App(77, each(Grade.all))
  for (at, _) in copy state.sheet().features() {
    state.viewport.cursor = at
    beside = type_keys(edit state, "").text()
    listed = Custom.all.filter(custom => beside.contains(handbook.heading(custom)))
    for custom in Custom.all {
      var accuser = copy state
      _ = type_keys(edit accuser, "f{Int(custom) + 1}\r", (40, 8))
      expect (score(accuser) != score(state)) == listed.has(custom)
    }

    var browser = copy state
    for i, custom in listed + [listed[0]] {
      _ = type_keys(edit browser, if i == 0 { "f" } else { down }, (40, 8))
      expect browser.mode == :accusing(Accusation { at, custom })
    }
  }
}

test "Enter accuses by the last number that was pressed, whatever was picked before it" {
  // These lead to the real beacon and to a fake mill.
  var state = sketched()
  _ = type_keys(edit state, each("\tf", "\t\tf") + each("", "j", "k", "1", "9", "3j", "7k"))
  custom = each(Custom.all)
  var expected = copy state
  _ = expected.game.accuse(state.viewport.cursor, custom)

  picked = type_keys(edit state, "{Int(custom) + 1}")
  expect ui.highlighted_text(picked).contains(handbook.heading(custom))
  _ = type_keys(edit state, "\r")
  expect score(state) == score(expected)
}

test "the arrows go round the customs that apply, even from one that doesn't" {
  // A mill's customs are 6 and 9.
  (keys, number) =
    each(("j", 9), ("jj", 6), ("k", 9), ("kk", 6), ("7j", 9), ("7k", 6), ("1j", 6), ("1k", 9))
  var state = sketched()
  picked = type_keys(edit state, "\t\tf{keys}")
  expect ui.highlighted_text(picked).contains(handbook.heading(Custom.all[number - 1]))
  expect not picked.text().contains("nothing to do with")
}

test "during play, only accusing and giving up change the score" {
  var state = sketched(), session = ui.Session.new((80, 24))
  session.send_keys("\t\tf\r\tf9\r" + each("", " ", "b", "f", "f9", "c", "g", "q", "d"))
  _ = render(edit session, edit state)
  (before, mode) = (score(state), state.mode)
  expect before.1.size == 1 and before.2.size == 1
  event = each(session.active_events())
  session.send_event(event)
  _ = render(edit session, edit state)
  is_accusing = mode is :accusing(_) and event is :key(:enter, _)
  is_giving_up = mode is :confirming(:give_up) and event is :key(:char('y'), _)
  if not is_accusing and not is_giving_up { expect score(state) == before }
}

test "once the game is over, no key changes the result, short of dealing a new sheet" {
  var state = sketched(), session = ui.Session.new((80, 24))
  session.send_keys(each("\t" + "\tf\r".repeat(5), "\t" + "\tf9\r".repeat(3), "\t\tf\rgy"))
  _ = render(edit session, edit state)
  before = score(state)
  expect before.0 is not :playing

  // She may be at the report, on the map or in the handbook, and tries to carry on from there.
  session.send_keys(each("", "\r", "\rb"))
  _ = render(edit session, edit state)
  event = each(session.active_events())
  if event is :key(:char('r'), _) { return }
  session.send_event(event)

  // Enter would deal from there.
  if event is :key(:char('d'), _) { session.send_keys("f6gy{escape}") }
  session.send_keys("f6\rgy")
  _ = render(edit session, edit state)
  expect score(state) == before
}
