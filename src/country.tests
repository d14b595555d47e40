import ./chart { Kind }
import ./customs
import ./grid

fn whole_country(seed: Int) -> Chart {
  var rng = random.new(seed)
  plans = roster(edit rng)
  loop {
    if grow(edit rng, plans) is some(sheet) { return sheet }
  }
}

test "a country has several of each kind of feature, and they keep every custom" {
  sheet = whole_country(each(1..=12))
  for kind in Kind.all {
    expect sheet.features().count(((_, feature)) => feature.kind == kind) >= 3
  }

  for (at, _) in sheet.features() { expect customs.broken(sheet, at) == [] }
}

test "most land has room for a whole roster, with its four or five bridges" {
  set_time_limit(120s)
  var roomy = 0
  for seed in 100..160 {
    var rng = random.new(seed)
    plans = roster(edit rng)
    sheet = grow(edit rng, plans) else continue
    expect sheet.features().size == plans.size
    expect sheet.features().count(((_, feature)) => feature.kind is :bridge) >= 4
    roomy += 1
  }

  expect roomy >= 36
}

test "every village has a road, and no road stops in the open or runs into the sea or a lake" {
  sheet = whole_country(each(1..=12))
  for point in grid.all_points() {
    exits = sheet.road_count(point)
    expect if sheet.has_kind(point, :village) { exits >= 1 } else { exits != 1 }
    if sheet.at(point).ground is :sea | :lake { expect exits == 0 }
  }
}
