// Tests that the water, wood or marsh that decides a custom shows at the opening zoom.
import extra/tui { Frame }
import ./app { App }
import ./grades { Grade }
import ./keyboard { type_keys }
import ./surveyor

fn tab_to(edit state: App, name: Str) -> Frame {
  for _ in 0..100 {
    screen = type_keys(edit state, "\t")
    if surveyor.name_in_notes(screen) == name { return screen }
  }

  panic("Tab never reached {name}")
}

test "without zooming, a real village or mill shows what it needs" {
  (number, grade, name, mark, reach, custom) = each(
    (1, Grade.journeyman, "Hazelfen", "ψ", 3, 4),
    (24, Grade.journeyman, "Ryewood", "♣", 3, 4),
    (2, Grade.journeyman, "Quern Mill", "≈", 1, 6),
    (700003, Grade.apprentice, "Chad Mill", "≈", 1, 6),
  )
  var state = App(u64(number), grade)
  expect surveyor.around_cursor(tab_to(edit state, name), reach).contains(mark)
  expect type_keys(edit state, "f{custom}\r").text().contains("Wrong. {name} keeps that custom.")
  state.give_up()
  expect not state.game.revealed().any(fake => fake.at == state.selected())
}

test "without zooming, a false village shows the marsh that touches it" {
  (number, grade, name) =
    each((36, Grade.journeyman, "Marlwood"), (700001, Grade.master, "Gledbridge"))
  var state = App(u64(number), grade)
  expect surveyor.around_cursor(tab_to(edit state, name), 1).contains("ψ")
  expect type_keys(edit state, "f9\r").text().contains("Upheld!")
}
