// Plays the example in README.md, key by key. If this has to change, so does that.
import ./app { App }
import ./keyboard { left, quits, type_keys, up }

const top_of_screen = [
  "The Village That Isn't · Sheet 77 · journeyman            Exposed 0/5  Wrong 0/3",
  "  ≈ ≈ ≈ ≈ ♣ ♣ ♣ ♣ ● ♣ ♣ ║ ♣ ♣ ♣ ♣ ♣ ♣ ║           ╭ Wen Bridge ────────────────╮",
  "      ≈ ≈ ≈ ♣ ♣ ╭─╯ ♣ ♣ ║ ♣ ● ♣ ♣ ♣ ♣ ║ ●         │ river                      │",
  "          ≈ ≈ ╭─╯ ♣ ♣ ♣ ║ ♣ │ ♣ ♣ ♣   ╠═╪═════╗   │                            │",
  "            ≈ │ ♣ ♣ ♣ ♣ ║   │         ║ ╰─╮   ╚═══│ 3 Bridges seek narrows     │",
  "♣           ≈ ≈   ψ ψ ψ ║   │         ║   │ ♣ ♣ ♣ │ A bridge spans no more     │",
  "          ψ ψ ≈ ≈       ╠═⌂═╪═════════╣   │ ♣ ♣ ♣ │ than 2 squares of river.   │",
  "    Yewmere ψ ψ ≈ ≈ ≈ ≈ ║ ╭─╯         ║   │ ♣ ♣ ≈ │                            │",
  "♣       ⌂   ψ ψ ≈ ≈ ≈ ≈ ▓ ≈   ⊗       ⌂   ╰───≈ ≈ │                            │",
  "        ╚═╗       ≈ ≈ ≈ ▓ ≈ ≈ ≈   Rudwood   ≈ ≈ ≈ │                            │",
  "          ║       ≈ ≈ ≈ ▓ ≈ ≈ ≈ ≈ ≈ ≈ ≈ ≈ ≈ ≈ ≈ ≈ │                            │",
  "          ║             ▓ ≈     ψ ψ ψ ≈ ≈       ψ │                            │",
  "-         ║             ║       ψ ♣ ♣ ♣   ♣ ♣ ♣ ψ │                            │",
]

test "the example exposes Wen Bridge, and shows the screen that's printed there" {
  var state = App(77)
  state.open_handbook()
  screen = type_keys(edit state, "\r{left.repeat(3)}{up.repeat(6)}").text()
  expect screen.starts_with(top_of_screen.join("\n"))
  expect type_keys(edit state, "f").text().contains("Which does it break?")
  expect type_keys(edit state, "3\r").text().lines()[22]
    == "Upheld! There's no such place as Wen Bridge."
  expect not quits(state, "q") and quits(state, "qy")
}
