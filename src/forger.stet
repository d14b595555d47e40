// Slips fakes into a country.
//
// A fake is sited, named and given its roads by the same code as a real feature. Only the test that
// it has to pass is different, and the course that a false stream takes.
import random { Rng }
import ./chart { Chart, Kind }
import ./country
import ./customs { Custom }
import ./fairness
import ./grades { Grade }
import ./puzzle { Fake, Puzzle, fake_count }
import ./siting { Plan }

// The same number and grade always give the same puzzle.
//
// A country is thrown away for another if it has no room for a real feature or for a fake, or if
// the finished sheet has one of the faults that fairness.stet lists.
pub fn deal(sheet_number: u64, grade: Grade = :journeyman) -> Puzzle {
  claim is_well_forged(result, grade)

  var rng = random.stream(sheet_number, stream_of(grade))

  // The scheme is kept when a country is thrown away. If it were drawn each time, the mixes of
  // totals and fakes that are easiest to find room for would turn up more often, and that would be
  // a tell.
  roster = country.roster(edit rng)
  var scheme = Scheme(edit rng, roster), tries = 0
  loop {
    if tries == patience(grade) { (scheme, tries) = (Scheme(edit rng, roster), 0) }
    tries += 1
    real = country.grow(edit rng, scheme.real) else continue
    if forge(real, edit rng, scheme, grade) is some(forged) { return forged }
  }
}

// Each grade has random numbers of its own, so that playing a sheet at one doesn't spoil another.
// To change one of these would change all of that grade's sheets.
table stream_of(grade: Grade) -> Int {
  :journeyman => 0
  :apprentice => 1
  :master     => 2
}

// How many countries are tried before other fakes are picked from the same roster. A few schemes
// seldom have room for an apprentice or a master, and would keep the player waiting. This is high
// enough that few sheets reach it. A journeyman's fakes always have room soon enough.
table patience(grade: Grade) -> Int? {
  :apprentice or :master => 12
  :journeyman            => none
}

// What NOTES.md asks of a dealt sheet, beyond what's true of any Puzzle.
pub spec fn is_well_forged(dealt: Puzzle, grade: Grade) -> Bool {
  dealt.fakes.all_distinct(fake => fake.custom)
    and (any fake in dealt.fakes { dealt.chart.at(fake.at).feature?.kind == Kind.village })
    and fairness.is_fair(dealt, grade)
}

// A fake that has yet to be sited.
type Forgery { plan: Plan, custom: Custom }

// A sheet's roster, split into what will be real and what will be false.
type Scheme { real: List<Plan>, forgeries: List<Forgery> }
  claim @forgeries.all_distinct(forgery => forgery.custom)
  // The first fake breaks a custom that binds only villages, so it's a village.
  claim @forgeries.size >= 1 and @forgeries[0].custom is :naming | :upper_nether

fn Scheme.new(edit rng: Rng, take roster: List<Plan>) -> Scheme {
  var real = roster, forgeries = List<Forgery>()
  broken = customs_to_break(edit rng)
  for done, custom in broken {
    invariant forgeries.size == done and every i in 0..done { forgeries[i].custom == broken[i] }

    plan = plan_to_forge(real, edit rng, custom)
    real.remove(real.find(plan) else panic("a roster has several of each kind"))
    forgeries.push(Forgery { plan, custom })
  }

  Scheme { real, forgeries }
}

// This doesn't see the roster, so a kind is as likely to have a fake whatever its total.
fn customs_to_break(edit rng: Rng) -> List<Custom> {
  claim result.all_distinct(custom => custom)
  claim result.size >= 1 and result[0] is :naming | :upper_nether

  // There's always a village that isn't.
  first = one_of(edit rng, [Custom.naming, :upper_nether])
  var others = Custom.all.filter(custom => custom != first)
  prove every custom: Custom { others.count_of(custom) <= 1 }
  rng.shuffle(edit others)
  prove others.all_distinct(custom => custom)
  others.insert(0, first)
  others.truncate(fake_count)
  others
}

// Picks the entry of the roster that's to break this custom. It picks among the villages, and not
// the endings, so that a village is as likely to be false however many share its ending.
fn plan_to_forge(roster: [Plan], edit rng: Rng, custom: Custom) -> Plan {
  village = one_of(edit rng, roster.filter(plan => plan is :village(_)))
  match custom {
    :downhill | :outfall => :stream
    :narrows => :bridge
    :naming => village
    :upper_nether => :offshoot
    :millrace => :mill
    :fork => :inn
    :summit => :beacon
    :firm_ground => one_of(edit rng, [village, :mill, :inn])
  }
}

// Returns none if there's no room for a fake, or if the finished sheet has a fault.
fn forge(take sheet: Chart, edit rng: Rng, scheme: Scheme, grade: Grade) -> Puzzle? {
  claim if result is some(forged) { is_well_forged(forged, grade) }

  var fakes = List<Fake>()
  for done, forgery in scheme.forgeries {
    invariant fakes.size == done
    invariant every i in 0..done { fakes[i].custom == scheme.forgeries[i].custom }

    fakes.push(try plant(edit sheet, edit rng, forgery, grade))
  }

  fairness.approve(sheet, fakes, grade) catch _ { none }
}

fn plant(edit sheet: Chart, edit rng: Rng, forgery: Forgery, grade: Grade) -> Fake? {
  claim if result is some(fake) { fake.custom == forgery.custom }

  (plan, custom) = (forgery.plan, forgery.custom)
  Fake { at: try siting.add(edit sheet, edit rng, plan, breaking: [custom], grade: grade), custom }
}

fn one_of<T: Copy>(edit rng: Rng, choices: [T]) -> T {
  require not choices.is_empty()

  choices[rng.below(choices.size)]
}
