// Grows a country in which everything is real.
import random { Rng }
import ./chart { Chart }
import ./names { Ending }
import ./siting { Plan }
import ./terrain

// Everything that a sheet is to show, in the order that it's built. This is drawn before any fake
// is picked, and each fake takes the place of one of these, so the totals say nothing about them.
pub fn roster(edit rng: Rng) -> List<Plan> {
  // Each ending gets a village, and a few get two.
  extra = rng.between(2, 3)
  villages = (Ending.all + rng.sample(Ending.all, extra)).map(ending => Plan.village(ending))

  several(edit rng, :stream, 9, 12)
    + villages.filter(plan => plan is not :village(:bridge))
    + several(edit rng, :bridge, 4, 5)
    + villages.filter(plan => plan is :village(:bridge))
    + several(edit rng, :offshoot, 3, 4)
    + several(edit rng, :mill, 4, 7)
    + several(edit rng, :inn, 4, 5)
    + several(edit rng, :beacon, 3, 5)
}

fn several(edit rng: Rng, plan: Plan, fewest: Int, most: Int) -> List<Plan> {
  List.filled(rng.between(fewest, most), plan)
}

// Returns none if the land runs out of room. To leave something out would be a tell, since a kind
// with no fake needs more real sites, and so would fall short more often.
pub fn grow(edit rng: Rng, plans: [Plan]) -> Chart? {
  var sheet = terrain.grow(edit rng)
  for plan in plans { _ = try siting.add(edit sheet, edit rng, plan) }
  sheet
}
