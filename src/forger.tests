import ./chart { Feature, Square }
import ./fairness { ends_in_the_clear }
import ./grid { Direction, Point }
import ./names { Ending }

test "a sheet has five fakes, which break different customs, and one is a village" (
  number: u64,
  grade: Grade,
) {
  set_time_limit(120s)
  dealt = deal(number, grade)
  expect dealt.fakes.any(fake => dealt.chart.has_kind(fake.at, :village))
  expect Set.of(dealt.fakes.map(fake => fake.custom)).size == 5

  features = dealt.chart.features()
  expect Set.of(features.map(((_, feature)) => feature.name)).size == features.size
  for (at, _) in features {
    expect at.is_inside(customs.nearby)
    expect customs.broken(dealt.chart, at).size == if dealt.fake_at(at) is none { 0 } else { 1 }
  }
}

fn is_named_like_its_kind(feature: Feature) -> Bool {
  words = feature.name.words().list()
  feature.name == words.join(" ")
    and feature.name.bytes.all(byte => byte.is_letter() or byte == ' ')
    and match feature.kind {
      :stream => words is [_, "Brook"]
      :bridge => words is [_, "Bridge"]
      :village => words is [_] | ["Upper" | "Nether", _]
      :mill => words is [_, "Mill"]
      :inn => words is ["The", _, "Arms"]
      :beacon => words is [_, "Beacon"]
    }
}

test "every feature, fake or real, is named like its kind and can be selected" {
  set_time_limit(120s)
  sheet = deal(u64(each(1..=12)), each(Grade.all)).chart
  for (at, feature) in sheet.features() {
    expect is_named_like_its_kind(feature) and sheet.features_through(at) == [at]
  }

  for point in grid.all_points() {
    if sheet.has_stream(point) or sheet.has_bridge(point) {
      owner = sheet.feature_through(point, []) else panic("nothing is selected there")
      expect sheet.has_kind(owner, if sheet.has_bridge(point) { :bridge } else { :stream })
    }
  }
}

// Whether there's a way with dry feet and no bridges.
fn can_walk(sheet: Chart, start: Point, goal: Point) -> Bool {
  var reached = Set.of([start]), waiting: List<Point> = [start]
  while waiting.pop() is some(here) {
    for next in Direction.all.filter_map(side => here.step(side)) {
      if sheet.at(next).ground.is_water or reached.has(next) { continue }
      reached.add(next)
      waiting.push(next)
    }
  }

  reached.has(goal)
}

test "every bridge, fake or real, runs from one bank to another that the water cuts off from it" {
  set_time_limit(120s)
  sheet = deal(u64(each(1..=30)), each(Grade.all)).chart
  for (at, feature) in sheet.features() {
    if feature.kind is not :bridge { continue }
    deck = sheet.deck(at)
    banks = deck
      .flat_map(point => {
        Direction.all
          .filter(side => sheet.has_road_toward(point, side))
          .filter_map(side => point.step(side))
      })
      .filter(point => not deck.has(point))

    expect banks.size == 2 and banks.all(bank => not sheet.at(bank).ground.is_water)
    expect not can_walk(sheet, banks[0], banks[1])
  }
}

// The entry of a roster that a feature was built for.
fn plan_of(feature: Feature) -> Plan {
  match feature.kind {
    :stream => :stream
    :bridge => :bridge
    :village if names.offshoot_of(feature.name) is not none => :offshoot
    :village => :village(names.ending_of(feature.name) else panic("it has no ending"))
    :mill => :mill
    :inn => :inn
    :beacon => :beacon
  }
}

test "a sheet has just what was on its roster before any fake was picked" (
  number: u64,
  grade: Grade,
) {
  set_time_limit(120s)
  var rng = random.stream(number, stream_of(grade))
  roster = country.roster(edit rng)
  shown = deal(number, grade).chart.features().map(((_, feature)) => plan_of(feature))
  expect shown.map(plan => "{plan}").sorted() == roster.map(plan => "{plan}").sorted()
}

fn new_scheme(edit rng: Rng) -> Scheme {
  roster = country.roster(edit rng)
  Scheme(edit rng, roster)
}

fn real_country(edit rng: Rng, scheme: Scheme) -> Chart {
  loop {
    if country.grow(edit rng, scheme.real) is some(sheet) { return sheet }
  }
}

test "the fakes move nothing real, and nothing real depends on them" {
  var rng = random.new(each(1..=12))
  scheme = new_scheme(edit rng)
  real = real_country(edit rng, scheme)
  forged = forge(real, edit rng, scheme, each(Grade.all)) else return
  for at in grid.all_points() {
    (before, after) = (real.at(at), forged.chart.at(at))
    expect before.ground == after.ground and before.height == after.height
    expect before.feature == if forged.fake_at(at) is none { after.feature } else { none }
    expect customs.broken(real, at) == []
  }
}

test "few countries are thrown away for their fakes, and every custom gets its share of those" {
  set_time_limit(120s)
  var planted = List<Custom>()
  for number in 0..60 {
    var rng = random.new(number)
    scheme = new_scheme(edit rng)
    real = real_country(edit rng, scheme)
    if forge(real, edit rng, scheme, :journeyman) is some(forged) {
      planted.append(forged.fakes.map(fake => fake.custom))
    }
  }

  expect planted.size >= 50 * fake_count
  for custom in Custom.all { expect planted.count(broken => broken == custom) >= 12 }
}

test "a sheet's number and grade decide all of it" {
  grade = each(Grade.all)
  (first, again) = (deal(7, grade), deal(7, grade))
  expect first.chart == again.chart and first.fakes == again.fakes
  expect first.chart != deal(8, grade).chart
}

test "one number's sheets at different grades don't even share their land" {
  waters = Grade.all.map(grade => deal(77, grade).chart.points_where(square => square.height == 0))
  expect Set.of(waters).size == 3
}

// How far the course climbs in all.
fn climb(sheet: Chart, course: [Point]) -> Int {
  List
    .filled_by(
      course.size - 1,
      step => sheet.at(course[step + 1]).height - sheet.at(course[step]).height,
    )
    .filter(change => change > 0)
    .sum()
}

// This looks at each as it's planted, since `forge` would hide a bad one by throwing the sheet
// away.
test "a false stream is planted to climb two heights, or to end clear of water and marsh" {
  set_time_limit(120s)
  var rng = random.new(each(1..=8))
  scheme = new_scheme(edit rng)
  real = real_country(edit rng, scheme)
  plan = Plan.stream
  for _ in 0..8 {
    var climbing = copy real, short = copy real
    over = plant(edit climbing, edit rng, Forgery { plan, custom: :downhill }, :journeyman)
      else panic("there was no room")
    expect climb(climbing, climbing.course(over.at)) >= 2
    dry = plant(edit short, edit rng, Forgery { plan, custom: :outfall }, :journeyman)
      else panic("there was no room")
    expect ends_in_the_clear(short, short.course(dry.at))
  }
}

test "two -bridge villages can both be real, and a village whose ending is its own can be false" {
  set_time_limit(120s)
  var has_real_pair = false, has_lone_fake = false
  for number in 1..=60 {
    dealt = deal(u64(number))
    for ending in Ending.all {
      alike = dealt.chart.features().filter(((_, feature)) => {
        feature.name.ends_with(ending.name) and not feature.name.contains(" ")
      })

      fakes = alike.count(((at, _)) => dealt.fake_at(at) is not none)
      if ending is :bridge and alike.size == 2 and fakes == 0 { has_real_pair = true }
      if alike.size == 1 and fakes == 1 { has_lone_fake = true }
    }

    if has_real_pair and has_lone_fake { break }
  }

  expect has_real_pair and has_lone_fake
}

test "sheet 77 has the fakes that it has always had" {
  dealt = deal(77)
  expect dealt.fakes.map(fake => "{dealt.chart.feature(fake.at).name} {Int(fake.custom) + 1}")
    == ["Yewmere 4", "Upper Amberfell 5", "Lynd Mill 6", "The Skel Arms 7", "Wen Bridge 3"]
}

test "so has the sheet with the largest number" {
  dealt = deal(18446744073709551615)
  expect dealt.fakes.map(fake => dealt.chart.feature(fake.at).name)
    == ["Nettlehaven", "The Curlew Arms", "Skel Brook", "Marl Mill", "Crow Beacon"]
}

test "on sheet 77, Yewmere and Upper Amberfell are near misses, and Wen Bridge isn't" {
  (name, custom, is_near) = each(
    ("Yewmere", Custom.naming, true),
    ("Upper Amberfell", Custom.upper_nether, true),
    ("Wen Bridge", Custom.narrows, false),
  )
  sheet = deal(77).chart
  expect customs.is_near_miss(sheet, sheet.find(name) else panic("it's there"), custom) == is_near
}

test "a sheet that has no room for its first fakes gets others, from the same roster" {
  set_time_limit(120s)
  (number, grade) = each((444, Grade.apprentice), (756, Grade.master))
  var rng = random.stream(number, stream_of(grade))
  roster = country.roster(edit rng)
  first = Scheme(edit rng, roster)
  dealt = deal(u64(number), grade)
  expect dealt.fakes.map(fake => fake.custom) != first.forgeries.map(forgery => forgery.custom)
  shown = dealt.chart.features().map(((_, feature)) => plan_of(feature))
  expect shown.map(plan => "{plan}").sorted() == roster.map(plan => "{plan}").sorted()
}
