import ./sketches { land, path, put }

test "any square of a stream or a bridge leads to it, and a confluence to the longer stream" {
  var sheet = land(["4321rr1"])
  sheet.lay_stream(path(0, 0, "eeee"))
  sheet.lay_stream(path(2, 1, "n"))
  sheet.lay_road(path(4, 0, "ee"))
  (long, short) = (put(edit sheet, 0, 0, :stream), put(edit sheet, 2, 1, :stream))
  bridge = put(edit sheet, 4, 0, :bridge)
  expect sheet.feature_through(Point { x: each(0..4), y: 0 }, []) == long
  expect sheet.feature_through(short, []) == short
  expect sheet.feature_through(Point { x: each(4, 5), y: 0 }, []) == bridge
  expect sheet.feature_through(Point { x: 6, y: 0 }, []) is none
}
