// Tests of an apprentice's stars, as the screen shows them and as Tab follows them.
import extra/tui { Frame }
import ./app { App }
import ./chart { Chart, Square }
import ./customs { Custom }
import ./grades { Grade }
import ./grid { Point }
import ./handbook
import ./keyboard { escape, shift_tab, type_at, type_keys }
import ./puzzle { Fake, Puzzle }
import ./sketches { path, playing, put, sketched }
import ./surveyor

// A false and a true stream, bridge, offshoot, mill and beacon, whose fakes break customs 1, 3, 5,
// 6 and 8. The inn and the older village are real.
fn pairs(grade: Grade) -> App {
  var sheet = Chart()
  for (x, y) in [(9, 5), (9, 8), (20, 5), (21, 5), (22, 5), (23, 5), (20, 8), (40, 9)] {
    sheet.at(Point { x, y }) = Square { ground: :river, height: 0 }
  }

  for (x, y) in [(7, 5), (30, 6), (53, 5)] { sheet.at(Point { x, y }).height = 4 }
  sheet.at(Point { x: 31, y: 6 }).ground = :wood
  for y in [5, 8] {
    sheet.lay_stream(path(5, y, "eeee"))
    sheet.lay_road(path(19, y, "eeeee"))
  }

  sheet.lay_road(path(23, 8, "s"))
  _ = put(edit sheet, 5, 8, :stream, "True Brook")
  _ = put(edit sheet, 20, 8, :bridge, "True Bridge")
  _ = put(edit sheet, 24, 9, :inn, "The True Arms")
  _ = put(edit sheet, 30, 6, :village, "Ashwood")
  _ = put(edit sheet, 30, 8, :village, "Nether Ashwood")
  _ = put(edit sheet, 40, 8, :mill, "True Mill")
  _ = put(edit sheet, 50, 9, :beacon, "True Beacon")
  fakes: List<Fake> = [
    Fake { at: put(edit sheet, 5, 5, :stream, "False Brook"), custom: :downhill },
    Fake { at: put(edit sheet, 20, 5, :bridge, "False Bridge"), custom: :narrows },
    Fake { at: put(edit sheet, 30, 4, :village, "Upper Ashwood"), custom: :upper_nether },
    Fake { at: put(edit sheet, 40, 5, :mill, "False Mill"), custom: :millrace },
    Fake { at: put(edit sheet, 50, 5, :beacon, "False Beacon"), custom: :summit },
  ]
  playing(sheet, fakes, grade)
}

// The numbers of the customs that have a star on the screen.
fn stars_on(frame: Frame) -> List<Int> {
  text = frame.text()
  Custom.all
    .filter(custom => text.contains("{handbook.heading(custom)}*"))
    .map(custom => Int(custom) + 1)
}

// Looks in the handbook, and in every feature's notes and list of charges.
fn expect_stars(take state: App, numbers: List<Int>) {
  state.handbook_page = 1
  expect stars_on(type_keys(edit state, "b")) == numbers
  _ = type_keys(edit state, "b")
  for (at, feature) in copy state.sheet().features() {
    beside = type_at(edit state, feature.name, "")
    listed = numbers.filter(n => beside.text().contains(handbook.heading(Custom.all[n - 1])))
    expect stars_on(beside) == listed and beside.text().count("*") == listed.size
    if state.game.standing() is :playing and not state.game.is_exposed(at) {
      expect stars_on(type_keys(edit state, "f")) == numbers
      _ = type_keys(edit state, escape)
    }
  }
}

test "a custom has a star until its fake is revealed, and a wrong accusation changes none" {
  var state = pairs(:apprentice)
  expect_stars(state, [1, 3, 5, 6, 8])
  expect stars_on(type_at(edit state, each("True Mill", "False Mill"), "")) == [6]
  expect type_at(edit state, "False Mill", "f6\r").text().contains("Exposed 1/5")
  expect_stars(state, [1, 3, 5, 8])
  expect type_at(edit state, "The True Arms", "f7\r").text().contains("Wrong 1/5")
  expect_stars(state, [1, 3, 5, 8])
  expect not type_keys(edit state, "gy").text().contains("*")
  _ = type_keys(edit state, "\r")
  expect_stars(state, [])
}

test "a custom that several fakes break keeps its star, even in an exposed one's notes" {
  var state = sketched(:apprentice)
  expect stars_on(type_at(edit state, "Mill 1", "f6\r")) == [6]
  expect_stars(state, [6])
}

test "a dealt sheet's stars are on the five customs that are broken on it" {
  state = App(u64(each(1..=3)), :apprentice)
  broken = state.sheet().features().flat_map(((at, _)) => customs.broken(state.sheet(), at))
  expect_stars(state, broken.map(custom => Int(custom) + 1).sorted())
}

test "a journeyman and a master have no stars" {
  expect_stars(pairs(each(:journeyman, :master)), [])
}

test "the handbook tells an apprentice what a star means" {
  grade = each(Grade.all)
  var state = pairs(grade)
  page = type_keys(edit state, "b\t").text()
  expect page.contains("A * marks a custom that a hidden fake breaks.") == (grade is :apprentice)
}

// The names of all that a key goes round, which is less than twenty features.
fn visited(take state: App, key: Str = "\t") -> Set<Text> {
  Set.of(List.filled_by(20, _ => surveyor.name_in_notes(type_keys(edit state, key))))
}

const fake_names: List<Text> = [
  "False Brook", "False Bridge", "Upper Ashwood", "False Mill", "False Beacon",
]

const twin_names: List<Text> = [
  "True Brook", "True Bridge", "Nether Ashwood", "True Mill", "True Beacon",
]

test "an apprentice's Tab visits all that a starred custom binds, real or false, and then the fakes" {
  key = each("\t", shift_tab, "n", "p")
  suspects = fake_names + twin_names
  var state = pairs(:apprentice)
  expect visited(state, key) == Set.of(suspects)
  _ = type_at(edit state, "False Mill", "f6\r")
  expect visited(state, key) == Set.of(suspects.filter(name => not name.ends_with("Mill")))
  _ = type_keys(edit state, "gy\r")
  expect visited(state, key) == Set.of(fake_names)
}

test "a journeyman's or a master's Tab visits everything" {
  expect visited(pairs(each(:journeyman, :master)))
    == Set.of(fake_names + twin_names + ["Ashwood", "The True Arms"])
}

test "an apprentice can tick a feature that Tab skips" {
  var state = pairs(:apprentice)
  name = each("Ashwood", "The True Arms")
  _ = type_at(edit state, name, " ")
  expect state.ticked.map(at => state.sheet().feature(at).name) == [name]
}

test "she's told when she has ticked all that's starred, and how to start again" {
  var state = pairs(:apprentice)
  expect not type_keys(edit state, "\t" + " ".repeat(9)).text().contains("You've ticked")
  expect type_keys(edit state, " ")
    .text()
    .contains("You've ticked everything starred, so you've ticked a fake. c clears the ticks.")
}
