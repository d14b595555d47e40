import ./chart { Kind }
import ./customs

test "a country has several of each kind of feature, and they keep every custom" {
  var rng = random.new(each(1..=12))
  sheet = grow(edit rng)
  for kind in Kind.all {
    expect sheet.features().count(((_, feature)) => feature.kind == kind) >= 3
  }

  for (at, _) in sheet.features() { expect customs.broken(sheet, at) == [] }
}
