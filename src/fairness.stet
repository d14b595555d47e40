// The ways that a sheet can mislead the player, even though its answers are right.
import ./chart { Chart, Kind }
import ./customs { Custom }
import ./grid { Point }
import ./names
import ./puzzle { Fake, Puzzle }
import ./rulebook
import ./siting { inn_clearance }

// Whether every custom that's kept is kept without the help of a fake.
pub fn owes_nothing_to_fakes(dealt: Puzzle) -> Bool {
  claim result == rulebook.owes_nothing_to(dealt.chart, dealt.fakes)

  fakes = dealt.fakes.map(fake => fake.at)
  dealt.chart.features().all(((at, _)) => Custom.all.all(custom => {
    dealt.fakes.has(Fake { at, custom }) or has_real_support(dealt.chart, fakes, at, custom)
  }))
}

// This is asked only of a custom that the feature keeps.
fn has_real_support(sheet: Chart, fakes: [Point], at: Point, custom: Custom) -> Bool {
  claim result == rulebook.needs_no_fake(sheet, fakes, at, custom)

  if not customs.applies(sheet, at, custom) { return true }
  if custom is :upper_nether {
    (_, older) = names.offshoot_of(sheet.feature(at).name) else return true
    return sheet.features().any(((other, feature)) => {
      feature.kind is :village and feature.name == older and not fakes.has(other)
    })
  }

  // The land, the open water and the roads are never false.
  (sought, reach) = (customs.landmarks(sheet, at, custom), customs.reach_of(custom))
  if not sought.any(landmark => landmark is :stream | :bridge) { return true }
  sought.any(landmark => match landmark {
    :stream => is_near_real(sheet, fakes, :stream, at, reach)
    :bridge => is_near_real(sheet, fakes, :bridge, at, reach)
    :ground(_) | :junction | :height_from(_) => landmark.is_within(reach, sheet, at)
  })
}

fn is_near_real(sheet: Chart, fakes: [Point], kind: Kind, at: Point, reach: u8) -> Bool {
  claim if kind is :stream {
    result == rulebook.is_near_real_stream(sheet, fakes, at, reach)
  }

  claim if kind is :bridge {
    result == rulebook.is_near_real_bridge(sheet, fakes, at, reach)
  }

  sheet.features().any(((other, feature)) => {
    feature.kind == kind
      and not fakes.has(other)
      and sheet.extent(other).any(near => at.distance(near) <= reach)
  })
}

// An inn is sited away from the villages, and only a false village is sited after the inns. So one
// that stood this near would give itself away.
pub fn has_village_by_an_inn(sheet: Chart) -> Bool {
  claim result == not rulebook.inns_stand_apart(sheet)

  grid.all_points().any(at => {
    sheet.has_kind(at, :inn)
      and at.around(inn_clearance).any(near => sheet.has_kind(near, :village))
  })
}

// A pool with land all round it would be taken for a lake.
pub fn has_landlocked_sea(sheet: Chart) -> Bool {
  claim result or rulebook.is_sea_open(sheet)

  // Each ring is the water that's one step further from the edge than the last.
  var ring = grid.all_points().filter(at => not at.is_inside(1) and sheet.at(at).ground.is_water)
  var reached = Set<Point>()
  for steps in 0..grid.area {
    invariant every at in ring { rulebook.is_joined_to_edge(sheet, at, steps) }
    invariant every at in reached {
      any count: Int { rulebook.is_joined_to_edge(sheet, at, count) }
    }

    if ring.is_empty() { break }
    reached.extend(ring)
    ring = water_around(sheet, ring).filter(at => not reached.has(at))
  }

  grid.all_points().any(at => sheet.at(at).ground is :sea and not reached.has(at))
}

fn water_around(sheet: Chart, squares: [Point]) -> List<Point> {
  claim every near in result {
    sheet.at(near).ground.is_water and any at in squares { at.distance(near) <= 1 }
  }

  Set.of(squares.flat_map(at => at.around(1))).keys().filter(near => sheet.at(near).ground.is_water)
}
