import ./sketches { land, path, put }

test "a mill or a -beck may rely on water that a real stream shares with a false one" {
  var sheet = land(["1111111111l"])
  sheet.lay_stream(path(0, 0, "eeeeeeeeee"))
  sheet.lay_stream(path(8, 1, "n"))
  fake = put(edit sheet, 0, 0, :stream)
  _ = put(edit sheet, 8, 1, :stream)
  (kind, custom, reach) = each((Kind.mill, Custom.millrace, 1), (Kind.village, Custom.naming, 3))
  within = put(edit sheet, 9 + reach, 1, kind, "Ashbeck")
  beyond = put(edit sheet, 7 - reach, 1, kind, "Elmbeck")
  expect has_real_support(sheet, [fake], within, custom)
  expect not has_real_support(sheet, [fake], beyond, custom)
  expect has_real_support(sheet, [], beyond, custom)
}

test "a -bridge needs a real bridge, and an offshoot a real village" {
  var sheet = land(["1rr1"])
  sheet.lay_road(path(0, 0, "eee"))
  (bridge, older) = (put(edit sheet, 1, 0, :bridge), put(edit sheet, 9, 0, :village, "Ashbridge"))
  offshoot = put(edit sheet, 5, 0, :village, "Upper Ashbridge")
  fake = each(bridge, older)
  expect has_real_support(sheet, [fake], offshoot, :naming) == (fake != bridge)
  expect has_real_support(sheet, [fake], offshoot, :upper_nether) == (fake != older)
}
