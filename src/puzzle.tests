import ./sketches { five_dry_mills, put }

test "a puzzle can be made of a chart and its five fakes" {
  (sheet, fakes) = five_dry_mills()
  made = Puzzle.of(sheet, fakes) else panic("it was refused")
  expect made.fake_at(fakes[2].at) == fakes[2] and made.fake_at(Point { x: 1, y: 1 }) is none
}

test "a real feature that breaks a custom is refused" {
  var (sheet, fakes) = five_dry_mills()
  _ = put(edit sheet, 63, 39, :inn)
  expect Puzzle.of(sheet, fakes) is none
}

test "a fake that breaks no custom, or two, is refused" {
  var (sheet, fakes) = five_dry_mills()
  sheet.at(Point { x: 10, y: 11 }).ground = each(:river, :marsh)
  expect Puzzle.of(sheet, fakes) is none
}

test "a fake can't be listed twice, once for each custom that it breaks" {
  var (sheet, fakes) = five_dry_mills()
  sheet.at(Point { x: 10, y: 11 }).ground = :marsh
  sheet.at(fakes[4].at).feature = none
  fakes[4] = Fake { at: fakes[0].at, custom: :firm_ground }
  expect Puzzle.of(sheet, fakes) is none
}
