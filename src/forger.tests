import ./chart { Feature, Square }
import ./grid { Direction, Point }
import ./names { Ending }
import ./sketches { land, path }

test "a sheet has five fakes, which break different customs, and one is a village" (
  number: u64,
  grade: Grade,
) {
  set_time_limit(120s)
  dealt = deal(number, grade)
  expect dealt.fakes.any(fake => dealt.chart.has_kind(fake.at, :village))
  expect Set.of(dealt.fakes.map(fake => fake.custom)).size == 5

  features = dealt.chart.features()
  expect Set.of(features.map(((_, feature)) => feature.name)).size == features.size
  for (at, _) in features {
    expect at.is_inside(customs.nearby)
    expect customs.broken(dealt.chart, at).size == if dealt.fake_at(at) is none { 0 } else { 1 }
  }
}

fn is_named_like_its_kind(feature: Feature) -> Bool {
  words = feature.name.words().list()
  feature.name == words.join(" ")
    and feature.name.bytes.all(byte => byte.is_letter() or byte == ' ')
    and match feature.kind {
      :stream => words is [_, "Brook"]
      :bridge => words is [_, "Bridge"]
      :village => words is [_] | ["Upper" | "Nether", _]
      :mill => words is [_, "Mill"]
      :inn => words is ["The", _, "Arms"]
      :beacon => words is [_, "Beacon"]
    }
}

test "every feature, fake or real, is named like its kind and can be selected" {
  set_time_limit(120s)
  sheet = deal(u64(each(1..=12)), each(Grade.all)).chart
  for (at, feature) in sheet.features() {
    expect is_named_like_its_kind(feature) and sheet.features_through(at) == [at]
  }

  for point in grid.all_points() {
    if sheet.has_stream(point) or sheet.has_bridge(point) {
      owner = sheet.feature_through(point, []) else panic("nothing is selected there")
      expect sheet.has_kind(owner, if sheet.has_bridge(point) { :bridge } else { :stream })
    }
  }
}

// Whether there's a way with dry feet and no bridges.
fn can_walk(sheet: Chart, start: Point, goal: Point) -> Bool {
  var reached = Set.of([start]), waiting: List<Point> = [start]
  while waiting.pop() is some(here) {
    for next in Direction.all.filter_map(side => here.step(side)) {
      if sheet.at(next).ground.is_water or reached.has(next) { continue }
      reached.add(next)
      waiting.push(next)
    }
  }

  reached.has(goal)
}

test "every bridge, fake or real, runs from one bank to another that the water cuts off from it" {
  set_time_limit(120s)
  sheet = deal(u64(each(1..=30)), each(Grade.all)).chart
  for (at, feature) in sheet.features() {
    if feature.kind is not :bridge { continue }
    deck = sheet.deck(at)
    banks = deck
      .flat_map(point => {
        Direction.all
          .filter(side => sheet.has_road_toward(point, side))
          .filter_map(side => point.step(side))
      })
      .filter(point => not deck.has(point))

    expect banks.size == 2 and banks.all(bank => not sheet.at(bank).ground.is_water)
    expect not can_walk(sheet, banks[0], banks[1])
  }
}

// The entry of a roster that a feature was built for.
fn plan_of(feature: Feature) -> Plan {
  match feature.kind {
    :stream => :stream
    :bridge => :bridge
    :village if names.offshoot_of(feature.name) is not none => :offshoot
    :village => :village(names.ending_of(feature.name) else panic("it has no ending"))
    :mill => :mill
    :inn => :inn
    :beacon => :beacon
  }
}

test "a sheet has just what was on its roster before any fake was picked" (
  number: u64,
  grade: Grade,
) {
  set_time_limit(120s)
  var rng = random.stream(number, stream_of(grade))
  roster = country.roster(edit rng)
  shown = deal(number, grade).chart.features().map(((_, feature)) => plan_of(feature))
  expect shown.map(plan => "{plan}").sorted() == roster.map(plan => "{plan}").sorted()
}

fn new_scheme(edit rng: Rng) -> Scheme {
  roster = country.roster(edit rng)
  Scheme(edit rng, roster)
}

fn real_country(edit rng: Rng, scheme: Scheme) -> Chart {
  loop {
    if country.grow(edit rng, scheme.real) is some(sheet) { return sheet }
  }
}

test "the fakes move nothing real, and nothing real depends on them" {
  var rng = random.new(each(1..=12))
  scheme = new_scheme(edit rng)
  real = real_country(edit rng, scheme)
  forged = forge(real, edit rng, scheme, each(Grade.all)) else return
  for at in grid.all_points() {
    (before, after) = (real.at(at), forged.chart.at(at))
    expect before.ground == after.ground and before.height == after.height
    expect before.feature == if forged.fake_at(at) is none { after.feature } else { none }
    expect customs.broken(real, at) == []
  }
}

test "few countries are thrown away for their fakes, and every custom gets its share of those" {
  set_time_limit(120s)
  var planted = List<Custom>()
  for number in 0..60 {
    var rng = random.new(number)
    scheme = new_scheme(edit rng)
    real = real_country(edit rng, scheme)
    if forge(real, edit rng, scheme, :journeyman) is some(forged) {
      planted.append(forged.fakes.map(fake => fake.custom))
    }
  }

  expect planted.size >= 50 * fake_count
  for custom in Custom.all { expect planted.count(broken => broken == custom) >= 12 }
}

test "a sheet's number and grade decide all of it" {
  grade = each(Grade.all)
  (first, again) = (deal(7, grade), deal(7, grade))
  expect first.chart == again.chart and first.fakes == again.fakes
  expect first.chart != deal(8, grade).chart
}

test "one number's sheets at different grades don't even share their land" {
  waters = Grade.all.map(grade => deal(77, grade).chart.points_where(square => square.height == 0))
  expect Set.of(waters).size == 3
}

// How far the course climbs in all.
fn climb(sheet: Chart, course: [Point]) -> Int {
  List
    .filled_by(
      course.size - 1,
      step => sheet.at(course[step + 1]).height - sheet.at(course[step]).height,
    )
    .filter(change => change > 0)
    .sum()
}

fn ends_in_the_clear(sheet: Chart, course: [Point]) -> Bool {
  course[course.size - 1].around(1).all(near => {
    sheet.at(near).ground is not :marsh and (course.has(near) or not sheet.is_wet(near))
  })
}

// This looks at each as it's planted, since `forge` would hide a bad one by throwing the sheet
// away.
test "a false stream is planted to climb two heights, or to end clear of water and marsh" {
  set_time_limit(120s)
  var rng = random.new(each(1..=8))
  scheme = new_scheme(edit rng)
  real = real_country(edit rng, scheme)
  plan = Plan.stream
  for _ in 0..8 {
    var climbing = copy real, short = copy real
    over = plant(edit climbing, edit rng, Forgery { plan, custom: :downhill }, :journeyman)
      else panic("there was no room")
    expect climb(climbing, climbing.course(over.at)) >= 2
    dry = plant(edit short, edit rng, Forgery { plan, custom: :outfall }, :journeyman)
      else panic("there was no room")
    expect ends_in_the_clear(short, short.course(dry.at))
  }
}

test "a false stream isn't laid past the dry end of another" {
  // A country that's grown for each of these sheets has one, and so has to be thrown away.
  dealt = deal(each(15143, 20684))
  expect dealt.fakes.all(
    fake => fake.custom is not :outfall
      or ends_in_the_clear(dealt.chart, dealt.chart.course(fake.at))
  )
}

test "a stream that climbs just one height isn't plain enough to be a fake" {
  (row, is_enough) = each(("5654r", false), ("5754r", true), ("5656r", true))
  var sheet = land([row])
  sheet.lay_stream(path(0, 0, "eeee"))
  expect is_plain(sheet, Fake { at: Point { x: 0, y: 0 }, custom: :downhill }) == is_enough
}

test "nor is one that stops beside a marsh, open water or another stream" {
  var sheet = land(["1111", "1111"])
  sheet.lay_stream(path(0, 0, "ee"))
  dry = Fake { at: Point { x: 0, y: 0 }, custom: :outfall }
  expect is_plain(sheet, dry)
  sheet.at(Point { x: 3, y: 1 }) =
    each(Square { ground: :marsh }, Square { ground: :lake, height: 0 }, Square { flow: :south })
  expect not is_plain(sheet, dry)
}

test "two -bridge villages can both be real, and a village whose ending is its own can be false" {
  set_time_limit(120s)
  var has_real_pair = false, has_lone_fake = false
  for number in 1..=60 {
    dealt = deal(u64(number))
    for ending in Ending.all {
      alike = dealt.chart.features().filter(((_, feature)) => {
        feature.name.ends_with(ending.name) and not feature.name.contains(" ")
      })

      fakes = alike.count(((at, _)) => dealt.fake_at(at) is not none)
      if ending is :bridge and alike.size == 2 and fakes == 0 { has_real_pair = true }
      if alike.size == 1 and fakes == 1 { has_lone_fake = true }
    }

    if has_real_pair and has_lone_fake { break }
  }

  expect has_real_pair and has_lone_fake
}

test "sheet 77 has the fakes that it has always had" {
  dealt = deal(77)
  expect dealt.fakes.map(fake => "{dealt.chart.feature(fake.at).name} {Int(fake.custom) + 1}")
    == ["Yewmere 4", "Upper Amberfell 5", "Lynd Mill 6", "The Skel Arms 7", "Wen Bridge 3"]
}

test "so has the sheet with the largest number" {
  dealt = deal(18446744073709551615)
  expect dealt.fakes.map(fake => dealt.chart.feature(fake.at).name)
    == ["Nettlehaven", "The Curlew Arms", "Skel Brook", "Marl Mill", "Crow Beacon"]
}

test "on sheet 77, Yewmere and Upper Amberfell are near misses, and Wen Bridge isn't" {
  (name, custom, is_near) = each(
    ("Yewmere", Custom.naming, true),
    ("Upper Amberfell", Custom.upper_nether, true),
    ("Wen Bridge", Custom.narrows, false),
  )
  sheet = deal(77).chart
  expect customs.is_near_miss(sheet, sheet.find(name) else panic("it's there"), custom) == is_near
}

test "a sheet that has no room for its first fakes gets others, from the same roster" {
  set_time_limit(120s)
  (number, grade) = each((444, Grade.apprentice), (756, Grade.master))
  var rng = random.stream(number, stream_of(grade))
  roster = country.roster(edit rng)
  first = Scheme(edit rng, roster)
  dealt = deal(u64(number), grade)
  expect dealt.fakes.map(fake => fake.custom) != first.forgeries.map(forgery => forgery.custom)
  shown = dealt.chart.features().map(((_, feature)) => plan_of(feature))
  expect shown.map(plan => "{plan}").sorted() == roster.map(plan => "{plan}").sorted()
}

// Whether a real stream or bridge is drawn within reach.
fn has_real(dealt: Puzzle, kind: Kind, at: Point, reach: u8) -> Bool {
  dealt.chart.features().any(((other, feature)) => {
    feature.kind == kind
      and dealt.fake_at(other) is none
      and at.around(reach).any(near => dealt.chart.extent(other).has(near))
  })
}

test "a mill, a -beck or a -bridge that keeps its custom has something real to keep it by" {
  set_time_limit(120s)
  dealt = deal(each(243, 350, 447, 700099))
  sheet = dealt.chart
  for (at, feature) in sheet.features() {
    if dealt.fake_at(at)?.custom is some(:millrace | :naming) { continue }
    if feature.kind is :mill {
      expect has_real(dealt, :stream, at, 1)
        or at.around(1).any(near => sheet.at(near).ground is :river)
    }

    if feature.name.ends_with("beck") { expect has_real(dealt, :stream, at, 3) }
    if feature.name.ends_with("bridge") { expect has_real(dealt, :bridge, at, 3) }
  }
}

test "no village is within 2 squares of an inn, and the five fakes still suit the grade" {
  set_time_limit(120s)
  (number, grade) = each((11, Grade.journeyman), (9, Grade.master), (700007, Grade.apprentice))
  dealt = deal(u64(number), grade)
  for (at, feature) in dealt.chart.features() {
    if feature.kind is not :village { continue }
    expect not at.around(2).any(near => dealt.chart.has_kind(near, :inn))
  }

  expect dealt.fakes.count(fake => siting.suits_grade(dealt.chart, fake.at, fake.custom, grade))
    == 5
}

// Whether a boat that can go diagonally could get from here to the edge of the sheet.
fn can_sail_away(sheet: Chart, start: Point) -> Bool {
  var reached = Set.of([start]), waiting = Deque<Point>()
  waiting.push_back(start)
  while waiting.pop_front() is some(here) {
    if here.x is 0 | 63 or here.y is 0 | 39 { return true }
    for next in here.around(1) {
      if not sheet.at(next).ground.is_water or reached.has(next) { continue }
      reached.add(next)
      waiting.push_back(next)
    }
  }

  false
}

test "all of the sea is joined to the edge by open water" {
  set_time_limit(120s)
  (number, grade) = each((495, Grade.journeyman), (39, Grade.apprentice), (701331, Grade.master))
  sheet = deal(u64(number), grade).chart
  expect sheet.points_where(square => square.ground is :sea).all(at => can_sail_away(sheet, at))
}
