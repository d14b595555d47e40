// Slips fakes into a country.
//
// A fake is sited, named and given its roads by the same code as a real feature. Only the test that
// it has to pass is different.
import random { Rng }
import ./chart { Chart, Kind }
import ./country
import ./customs { Custom }
import ./names { Ending }
import ./puzzle { Fake, Puzzle, fake_count }
import ./rulebook
import ./siting { Plan }
import ./streams

// The same number always gives the same puzzle.
pub fn deal(sheet_number: u64) -> Puzzle {
  claim is_well_forged(result)

  var rng = random.new(sheet_number)
  loop {
    real = country.grow(edit rng)
    if forge(real, edit rng) is some(forged) { return forged }
  }
}

// What NOTES.md asks of a dealt sheet, beyond what's true of any Puzzle.
pub spec fn is_well_forged(dealt: Puzzle) -> Bool {
  dealt.fakes.all_distinct(fake => fake.custom)
    and (any fake in dealt.fakes { dealt.chart.at(fake.at).feature?.kind == Kind.village })
    and every fake in dealt.fakes { rulebook.is_plain_to_see(dealt.chart, fake.at, fake.custom) }
}

// Returns none in the rare case that there's no room, or that one fake has spoiled another, as a
// false stream does if it passes a dry mill or the end of a stream that stops short.
fn forge(take sheet: Chart, edit rng: Rng) -> Puzzle? {
  claim if result is some(forged) { is_well_forged(forged) }

  // There's always a village that isn't.
  first = one_of(edit rng, [Custom.naming, :upper_nether])
  var others = Custom.all.filter(custom => custom != first)
  prove every custom: Custom { others.count_of(custom) <= 1 }
  rng.shuffle(edit others)
  prove others.all_distinct(custom => custom)

  var fakes: List<Fake> = [try plant(edit sheet, edit rng, first)]
  for done, custom in others {
    invariant fakes.size >= 1 and fakes[0].custom == first
    invariant every fake in fakes { fake.custom == first or others[..done].has(fake.custom) }
    invariant fakes.all_distinct(fake => fake.custom)

    if fakes.size == fake_count { break }
    if plant(edit sheet, edit rng, custom) is some(fake) { fakes.push(fake) }
  }

  if not fakes.all(fake => is_plain(sheet, fake)) { return none }
  forged = try Puzzle.of(sheet, fakes)

  // The first fake breaks a custom that binds only villages, so it's a village.
  prove forged.fakes.has(Fake { at: forged.fakes[0].at, custom: first })
  prove customs.breaks(forged.chart, forged.fakes[0].at, first)
  prove rulebook.is_bound(forged.chart, forged.fakes[0].at, first)
  forged
}

fn is_plain(sheet: Chart, fake: Fake) -> Bool {
  claim result == rulebook.is_plain_to_see(sheet, fake.at, fake.custom)

  match fake.custom {
    :downhill => streams.climbs_plainly(sheet, fake.at)
    :outfall => streams.stops_plainly(sheet, fake.at)
    else => true
  }
}

fn plant(edit sheet: Chart, edit rng: Rng, custom: Custom) -> Fake? {
  claim if result is some(fake) { fake.custom == custom }

  village = Plan.village(one_of(edit rng, Ending.all))
  plan: Plan = match custom {
    :downhill => :stream(:over_a_rise)
    :outfall => :stream(:cut_short)
    :narrows => :bridge
    :naming => village
    :upper_nether => :offshoot
    :millrace => :mill
    :fork => :inn
    :summit => :beacon
    :firm_ground => one_of(edit rng, [village, :mill, :inn])
  }

  Fake { at: try siting.add(edit sheet, edit rng, plan, breaking: [custom]), custom }
}

fn one_of<T: Copy>(edit rng: Rng, choices: [T]) -> T {
  require not choices.is_empty()

  choices[rng.below(choices.size)]
}
