// Every reason to throw a finished sheet away. `Fault` lists them, and `approve` looks for each.
//
// Siting aims to avoid most of them, but a later fake can spoil an earlier feature. A false stream
// may pass a dry mill or the end of a stream that stops short, or turn a wide miss into a near one.
// To steer clear of that any earlier would use other random numbers, and so change sheets that
// never had a fault.
import ./chart { Chart, Kind }
import ./customs { Custom, touching }
import ./grades { Grade }
import ./grid { Point }
import ./names
import ./puzzle { Fake, Puzzle }
import ./rulebook

// A false stream climbs by at least this much in all, so that a careful eye can catch it.
pub const min_rise = 2

// No village is within this many squares of an inn.
pub const inn_clearance = 2

pub type Fault =
  | faint_stream    // A false stream is false by too little to be noticed.
  | wrong_grade     // An apprentice's fake is a near miss, or a master's isn't.
  | wrong_answers   // A fake doesn't break just its own custom, or a real feature breaks one.
  | village_by_inn  // A village stands where only a false one could.
  | landlocked_sea  // A pool of sea would be taken for a lake.
  | relies_on_fake  // A feature keeps a custom only because of a fake.

// Makes a puzzle of a sheet whose fakes have all been planted, or fails with its first Fault.
pub fn approve(take sheet: Chart, take fakes: List<Fake>, grade: Grade) -> Puzzle {
  claim if succeeds {
    identical(result.chart, sheet) and result.fakes == fakes and is_fair(result, grade)
  }

  if not fakes.all(fake => is_plain(sheet, fake)) { fail Fault.faint_stream }
  if not fakes.all(fake => suits_grade(sheet, fake.at, fake.custom, grade)) {
    fail Fault.wrong_grade
  }

  dealt = Puzzle.of(sheet, fakes) else fail Fault.wrong_answers
  if not inns_stand_apart(dealt.chart) { fail Fault.village_by_inn }
  if not is_sea_open(dealt.chart) { fail Fault.landlocked_sea }
  if not owes_nothing_to_fakes(dealt) { fail Fault.relies_on_fake }
  dealt
}

// The same in the rulebook's words. That the answers are right is a claim of every Puzzle.
pub spec fn is_fair(dealt: Puzzle, grade: Grade) -> Bool {
  (every fake in dealt.fakes { rulebook.is_plain_to_see(dealt.chart, fake.at, fake.custom) })
    and every fake in dealt.fakes {
      rulebook.suits_grade(dealt.chart, fake.at, fake.custom, grade)
    }
    and rulebook.inns_stand_apart(dealt.chart)
    and rulebook.is_sea_open(dealt.chart)
    and rulebook.owes_nothing_to(dealt.chart, dealt.fakes)
}

// Whether a careful eye could catch this fake. Only a stream can be too faint.
fn is_plain(sheet: Chart, fake: Fake) -> Bool {
  claim result == rulebook.is_plain_to_see(sheet, fake.at, fake.custom)

  match fake.custom {
    :downhill => sheet.total_rise(sheet.course(fake.at)) >= min_rise
    :outfall => stops_plainly(sheet, fake.at)
    else => true
  }
}

// Whether a stream ends clear of any marsh, and any water but its own.
fn stops_plainly(sheet: Chart, spring: Point) -> Bool {
  course = sheet.course(spring)
  course[course.size - 1].around(touching).all(near => {
    sheet.at(near).ground is :field | :wood and (course.has(near) or not sheet.has_stream(near))
  })
}

// Whether a feature that breaks this custom could be a fake at this grade.
pub fn suits_grade(sheet: Chart, at: Point, custom: Custom, grade: Grade) -> Bool {
  claim result == rulebook.suits_grade(sheet, at, custom, grade)

  match grade {
    :apprentice => not customs.is_near_miss(sheet, at, custom)
    :journeyman => true
    :master => customs.is_near_miss(sheet, at, custom)
  }
}

// Whether every custom that's kept is kept without the help of a fake.
fn owes_nothing_to_fakes(dealt: Puzzle) -> Bool {
  claim result == rulebook.owes_nothing_to(dealt.chart, dealt.fakes)

  fakes = dealt.fakes.map(fake => fake.at)
  dealt.chart.features().all(((at, _)) => Custom.all.all(custom => {
    dealt.fakes.has(Fake { at, custom }) or has_real_support(dealt.chart, fakes, at, custom)
  }))
}

// This is asked only of a custom that the feature keeps.
fn has_real_support(sheet: Chart, fakes: [Point], at: Point, custom: Custom) -> Bool {
  claim result == rulebook.needs_no_fake(sheet, fakes, at, custom)

  if not customs.applies(sheet, at, custom) { return true }
  if custom is :upper_nether {
    (_, older) = names.offshoot_of(sheet.feature(at).name) else return true
    return sheet.features().any(((other, feature)) => {
      feature.kind is :village and feature.name == older and not fakes.has(other)
    })
  }

  // The land, the open water and the roads are never false.
  (sought, reach) = (customs.landmarks(sheet, at, custom), customs.reach_of(custom))
  if not sought.any(landmark => landmark is :stream | :bridge) { return true }
  sought.any(landmark => match landmark {
    :stream => is_near_real(sheet, fakes, :stream, at, reach)
    :bridge => is_near_real(sheet, fakes, :bridge, at, reach)
    :ground(_) | :junction | :height_from(_) => landmark.is_within(reach, sheet, at)
  })
}

fn is_near_real(sheet: Chart, fakes: [Point], kind: Kind, at: Point, reach: u8) -> Bool {
  claim if kind is :stream {
    result == rulebook.is_near_real_stream(sheet, fakes, at, reach)
  }

  claim if kind is :bridge {
    result == rulebook.is_near_real_bridge(sheet, fakes, at, reach)
  }

  sheet.features().any(((other, feature)) => {
    feature.kind == kind
      and not fakes.has(other)
      and sheet.extent(other).any(near => at.distance(near) <= reach)
  })
}

// An inn is sited away from the villages, and only a false village is sited after the inns. So one
// that stood near an inn would give itself away.
fn inns_stand_apart(sheet: Chart) -> Bool {
  claim result == rulebook.inns_stand_apart(sheet)

  not grid.all_points().any(at => {
    sheet.has_kind(at, :inn)
      and at.around(inn_clearance).any(near => sheet.has_kind(near, :village))
  })
}

// Whether open water joins all of the sea to the sheet's edge.
fn is_sea_open(sheet: Chart) -> Bool {
  claim if result { rulebook.is_sea_open(sheet) }

  // Each ring is the water that's one step further from the edge than the last.
  var ring = grid.all_points().filter(at => not at.is_inside(1) and sheet.at(at).ground.is_water)
  var reached = Set<Point>()
  for steps in 0..grid.area {
    invariant every at in ring { rulebook.is_joined_to_edge(sheet, at, steps) }
    invariant every at in reached {
      any count: Int { rulebook.is_joined_to_edge(sheet, at, count) }
    }

    if ring.is_empty() { break }
    reached.extend(ring)
    ring = water_around(sheet, ring).filter(at => not reached.has(at))
  }

  grid.all_points().all(at => sheet.at(at).ground is not :sea or reached.has(at))
}

fn water_around(sheet: Chart, squares: [Point]) -> List<Point> {
  claim every near in result {
    sheet.at(near).ground.is_water and any at in squares { at.distance(near) <= 1 }
  }

  Set.of(squares.flat_map(at => at.around(1))).keys().filter(near => sheet.at(near).ground.is_water)
}
