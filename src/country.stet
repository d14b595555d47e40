// Grows a country in which everything is real.
import random { Rng }
import ./chart { Chart }
import ./siting { Plan }
import ./terrain

pub fn grow(edit rng: Rng) -> Chart {
  var sheet = terrain.grow(edit rng)
  add_some(edit sheet, edit rng, :stream, 8, 11)
  sheet
}

// The number varies, and is less if the land runs out of room.
fn add_some(edit sheet: Chart, edit rng: Rng, plan: Plan, fewest: Int, most: Int) {
  for _ in 0..rng.between(fewest, most) {
    if siting.add(edit sheet, edit rng, plan) is none { return }
  }
}
