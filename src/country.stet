// Grows a country in which everything is real.
import random { Rng }
import ./chart { Chart }
import ./names { Ending }
import ./siting { Plan }
import ./terrain

pub fn grow(edit rng: Rng) -> Chart {
  var sheet = terrain.grow(edit rng)
  add_some(edit sheet, edit rng, :stream(:downhill), 8, 11)
  found_villages(edit sheet, edit rng)
  add_some(edit sheet, edit rng, :bridge, 4, 5)
  add_some(edit sheet, edit rng, :village(:bridge), 1, 1)
  add_some(edit sheet, edit rng, :offshoot, 2, 3)
  add_some(edit sheet, edit rng, :mill, 4, 6)
  add_some(edit sheet, edit rng, :inn, 3, 5)
  add_some(edit sheet, edit rng, :beacon, 3, 4)
  sheet
}

// Each ending gets a village if there's a place for it, and a few get two. There are no bridges
// to name one for yet.
fn found_villages(edit sheet: Chart, edit rng: Rng) {
  endings = Ending.all.filter(ending => ending is not :bridge)
  extra = rng.between(1, 2)
  for ending in endings + rng.sample(endings, extra) {
    _ = siting.add(edit sheet, edit rng, :village(ending))
  }
}

// The number varies, and is less if the land runs out of room.
fn add_some(edit sheet: Chart, edit rng: Rng, plan: Plan, fewest: Int, most: Int) {
  for _ in 0..rng.between(fewest, most) {
    if siting.add(edit sheet, edit rng, plan) is none { return }
  }
}
