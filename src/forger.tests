import ./grid

test "a sheet has five fakes, which break different customs, and one is a village" (number: u64) {
  set_time_limit(120s)
  dealt = deal(number)
  expect dealt.fakes.any(fake => dealt.chart.has_kind(fake.at, :village))
  expect Set.of(dealt.fakes.map(fake => fake.custom)).size == 5

  features = dealt.chart.features()
  expect Set.of(features.map(((_, feature)) => feature.name)).size == features.size
  for (at, _) in features {
    expect at.is_inside(customs.nearby)
    expect customs.broken(dealt.chart, at).size == if dealt.fake_at(at) is none { 0 } else { 1 }
  }
}

test "the fakes are extra: they move nothing real, and nothing real depends on them" {
  var rng = random.new(each(1..=12))
  real = country.grow(edit rng)
  forged = forge(real, edit rng) else return
  for at in grid.all_points() {
    (before, after) = (real.at(at), forged.chart.at(at))
    expect before.ground == after.ground and before.height == after.height
    expect before.feature == if forged.fake_at(at) is none { after.feature } else { none }
    expect customs.broken(real, at) == []
  }
}

test "few countries are thrown away, and every custom gets its share of the fakes" {
  set_time_limit(120s)
  var planted = List<Custom>()
  for number in 0..60 {
    var rng = random.new(number)
    real = country.grow(edit rng)
    if forge(real, edit rng) is some(forged) {
      planted.append(forged.fakes.map(fake => fake.custom))
    }
  }

  expect planted.size >= 50 * fake_count
  for custom in Custom.all { expect planted.count(broken => broken == custom) >= 12 }
}

test "a sheet's number decides all of it" {
  expect deal(7).chart == deal(7).chart and deal(7).fakes == deal(7).fakes
  expect deal(7).chart != deal(8).chart
}
