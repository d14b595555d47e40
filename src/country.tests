import ./chart { Kind }
import ./customs
import ./grid

test "a country has several of each kind of feature, and they keep every custom" {
  var rng = random.new(each(1..=12))
  sheet = grow(edit rng)
  for kind in Kind.all {
    expect sheet.features().count(((_, feature)) => feature.kind == kind) >= 3
  }

  for (at, _) in sheet.features() { expect customs.broken(sheet, at) == [] }
}

test "the rivers nearly always have room for three bridges" {
  set_time_limit(120s)
  var too_few = 0
  for seed in 100..160 {
    var rng = random.new(seed)
    if grow(edit rng).features().count(((_, feature)) => feature.kind is :bridge) < 3 {
      too_few += 1
    }
  }

  expect too_few <= 2
}

test "every village has a road, and no road stops in the open or runs into the sea or a lake" {
  var rng = random.new(each(1..=12))
  sheet = grow(edit rng)
  for point in grid.all_points() {
    exits = sheet.road_count(point)
    expect if sheet.has_kind(point, :village) { exits >= 1 } else { exits != 1 }
    if sheet.at(point).ground is :sea | :lake { expect exits == 0 }
  }
}
