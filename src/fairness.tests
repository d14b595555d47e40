import ./sketches { land, path, put }

test "a mill or a -beck may rely on water that a real stream shares with a false one" {
  var sheet = land(["1111111111l"])
  sheet.lay_stream(path(0, 0, "eeeeeeeeee"))
  sheet.lay_stream(path(8, 1, "n"))
  fake = put(edit sheet, 0, 0, :stream)
  _ = put(edit sheet, 8, 1, :stream)
  (kind, custom, reach) = each((Kind.mill, Custom.millrace, 1), (Kind.village, Custom.naming, 3))
  within = put(edit sheet, 9 + reach, 1, kind, "Ashbeck")
  beyond = put(edit sheet, 7 - reach, 1, kind, "Elmbeck")
  expect has_real_support(sheet, [fake], within, custom)
  expect not has_real_support(sheet, [fake], beyond, custom)
  expect has_real_support(sheet, [], beyond, custom)
}

test "a -bridge needs a real bridge, and an offshoot a real village" {
  var sheet = land(["1rr1"])
  sheet.lay_road(path(0, 0, "eee"))
  (bridge, older) = (put(edit sheet, 1, 0, :bridge), put(edit sheet, 9, 0, :village, "Ashbridge"))
  offshoot = put(edit sheet, 5, 0, :village, "Upper Ashbridge")
  fake = each(bridge, older)
  expect has_real_support(sheet, [fake], offshoot, :naming) == (fake != bridge)
  expect has_real_support(sheet, [fake], offshoot, :upper_nether) == (fake != older)
}

test "any open water joins the sea to the edge, even diagonally, and a lake may be landlocked" {
  expect not has_landlocked_sea(land(["s", "1{each("s", "l", "r")}", "11s1l"]))
  expect not has_landlocked_sea(land(["1r", "1s"]))
  expect has_landlocked_sea(land(["s", "1{each("1", "m", "w")}", "11ss"]))
}

test "a bridge doesn't cut the sea off, and a stream doesn't join it" {
  var bridged = land(["1r", "1r", "1s"]), drained = land(["1s", "", "1s"])
  bridged.lay_road(path(0, 1, "ee"))
  drained.lay_stream(path(1, 2, "nn"))
  expect not has_landlocked_sea(bridged) and has_landlocked_sea(drained)
}

test "a lone square of sea is landlocked unless it's on one of the four edges" {
  at = Point { x: each(0, 1, 62, 63), y: each(0, 1, 38, 39) }
  var sheet = Chart()
  sheet.at(at).ground = :sea
  expect has_landlocked_sea(sheet) == (at.x is 1 | 62 and at.y is 1 | 38)
}
