import ./sketches { land, path, put }

fn broken_by_stream(row: Str, steps: Str) -> List<Custom> {
  var sheet = land([row])
  sheet.lay_stream(path(0, 0, steps))
  spring = put(edit sheet, 0, 0, :stream)
  broken(sheet, spring)
}

test "a stream may run level, but never uphill" {
  expect broken_by_stream("5442r", "eeee") == []
  expect broken_by_stream(each("4542r", "5452r", "5423r"), "eeee") == [:downhill]
}

test "a stream has to run into the water, and not just up to it" {
  expect broken_by_stream(each("32r", "32l", "32s"), "ee") == []
  expect broken_by_stream(each("32r", "32m", "321"), "e") == [:outfall]
  expect broken_by_stream("32m", "ee") == [:outfall]
}

test "a stream may reach the water by joining another" {
  var sheet = land(["432r", "551"])
  sheet.lay_stream(path(0, 0, "eee"))
  sheet.lay_stream(path(0, 1, "en"))
  sheet.lay_stream(path(2, 1, "n"))
  (from_above, from_below) = (put(edit sheet, 0, 1, :stream), put(edit sheet, 2, 1, :stream))
  expect broken(sheet, from_above) == [] and broken(sheet, from_below) == [:downhill]
}

test "an empty square breaks nothing" (at: Point) { expect broken(Chart(), at) == [] }
