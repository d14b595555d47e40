// Slips fakes into a country.
//
// A fake is sited, named and given its roads by the same code as a real feature. Only the test that
// it has to pass is different.
import random { Rng }
import ./chart { Chart }
import ./country
import ./customs { Custom }
import ./names { Ending }
import ./puzzle { Fake, Puzzle, fake_count }
import ./siting { Plan }

// The same number always gives the same puzzle.
pub fn deal(sheet_number: u64) -> Puzzle {
  var rng = random.new(sheet_number)
  loop {
    real = country.grow(edit rng)
    if forge(real, edit rng) is some(forged) { return forged }
  }
}

// Returns none in the rare case that there's no room, or that one fake has made another true, as a
// false stream can do for a dry mill.
fn forge(take sheet: Chart, edit rng: Rng) -> Puzzle? {
  // There's always a village that isn't.
  first = one_of(edit rng, [Custom.naming, :upper_nether])
  var others = Custom.all.filter(custom => custom != first)
  rng.shuffle(edit others)

  var fakes: List<Fake> = [try plant(edit sheet, edit rng, first)]
  for custom in others {
    if fakes.size == fake_count { break }
    if plant(edit sheet, edit rng, custom) is some(fake) { fakes.push(fake) }
  }

  Puzzle.of(sheet, fakes)
}

fn plant(edit sheet: Chart, edit rng: Rng, custom: Custom) -> Fake? {
  village = Plan.village(one_of(edit rng, Ending.all))
  plan: Plan = match custom {
    :downhill => :stream(:over_a_rise)
    :outfall => :stream(:cut_short)
    :narrows => :bridge
    :naming => village
    :upper_nether => :offshoot
    :millrace => :mill
    :fork => :inn
    :summit => :beacon
    :firm_ground => one_of(edit rng, [village, :mill, :inn])
  }

  Fake { at: try siting.add(edit sheet, edit rng, plan, breaking: [custom]), custom }
}

fn one_of<T: Copy>(edit rng: Rng, choices: [T]) -> T {
  require not choices.is_empty()

  choices[rng.below(choices.size)]
}
