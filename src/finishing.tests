// Tests of winning, losing, giving up and quitting.
import ./app { App }
import ./keyboard { escape, quits, type_keys }
import ./sketches { sketched }

test "exposing all five wins, and r then deals a new sheet" {
  var state = sketched()
  text = type_keys(edit state, "\t" + "\tf\r".repeat(5)).text()
  expect text.contains("You've exposed every fake") and not text.contains("missed")
  expect type_keys(edit state, each("r", "\rr")).text().contains("Exposed 0/5")
  expect state.sheet_number != 0 and state.game.standing() is :playing
}

test "three mistakes or giving up ends the game, and shows what was missed" {
  var state = sketched()
  text = type_keys(edit state, each("\tf\r" + "\tf9\r".repeat(2), "gy")).text()
  expect text.contains("the forger has won") and text.count("missed") == 5
  for _ in 0..6 {
    text_at_fake = type_keys(edit state, "\r\tf\r").text()
    expect text_at_fake.contains("⊗!") and text_at_fake.contains("No stream or river touches")
  }

  expect state.game.exposed.is_empty()
}

test "an apprentice plays on after four wrong accusations and can win, but a fifth loses" {
  var state = sketched(:apprentice)
  expect type_keys(edit state, "\t" + "\tf9\r".repeat(4)).text().contains("Wrong 4/5")
  expect state.game.standing() is :playing
  (keys, outcome) =
    each(("\tf6\r" + "pf6\r".repeat(4), "exposed every fake"), ("\tf9\r", "forger has won"))
  text = type_keys(edit state, keys).text()
  expect text.contains(outcome) and text.contains("Your apprentice's report")
}

test "a master may repeat her one wrong accusation, but another loses, and r keeps her grade" {
  var state = sketched(:master)
  expect type_keys(edit state, "").text().contains("Wrong 0/2")
  expect type_keys(edit state, "\tf8\rf8\r").text().contains("Wrong 1/2")
  expect state.game.standing() is :playing
  text = type_keys(edit state, "f9\r").text()
  expect text.contains("the forger has won") and text.contains("Your master's report")

  title = type_keys(edit state, each("r", "\rr")).text().lines()[0]
  expect title.contains("Sheet {state.sheet_number} · master") and title.contains("Wrong 0/2")
  expect state.sheet() == App(state.sheet_number, :master).sheet()
}

test "a stray key doesn't abandon a survey" {
  var state = sketched()
  _ = type_keys(edit state, each("r", "gn", "gg{escape}"))
  expect state.sheet_number == 0 and state.game.standing() is :playing and state.mode is :exploring
}

test "q asks first if there's work to lose" {
  (keys, has_quit) =
    each(("q", true), ("\t q", false), ("\t qn", false), ("\t qy", true), ("\t gyq", true))
  expect quits(sketched(), keys) == has_quit
}

test "q doesn't ask about ticks that have been cleared" { expect quits(App(77), "\t cyq") }
