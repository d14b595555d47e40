import ./forger
import ./grades { Grade }
import ./sketches { land, path, put }
import ./viewport { Zoom }

// The north-west corner of the sheet.
fn corner(sheet: Chart, zoom: Zoom, size: (Int, Int)) -> List<Text> {
  var frame = Frame.new(size)
  draw(edit frame, sheet, Viewport { cursor: Point { x: 0, y: 0 }, zoom })
  frame.text().lines().map(line => "{line.trim_end()}")
}

test "a stream is a line from its spring, with arrows and heights up close" {
  var sheet = land(["54w", "m2r"])
  sheet.lay_stream(path(0, 0, "ese"))
  _ = put(edit sheet, 0, 0, :stream)
  expect corner(sheet, :middle, (6, 2)) == [
    "●─╮ ♣",
    "ψ ╰─≈",
  ]
  expect corner(sheet, :close, (12, 4)) == [
    " ●─→─╮   ♣",
    "  5  ↓4   1♣",
    " ψ   ╰─→─≈",
    "  1ψ  2    ≈",
  ]
}

test "a village's name is printed beside it, clear of streams" {
  var sheet = land(["1", "11r"])
  sheet.lay_stream(path(1, 1, "e"))
  _ = put(edit sheet, 0, 1, :village, "Ashbeck")
  expect corner(sheet, :middle, (10, 2)) == ["Ashbeck", "⌂ ╶─≈"]
}

test "a name doesn't hide the water that a stream runs into" {
  var sheet = land(["1", "1llll"])
  sheet.lay_stream(path(2, 0, "s"))
  sheet.lay_road(path(0, 1, "seeee"))
  _ = put(edit sheet, 0, 1, :village, "Ashmere")
  expect corner(sheet, :middle, (12, 3))[1] == "⌂ - - - -"
}

test "no name is printed over a feature, a road, or a stream from its spring to its mouth" {
  set_time_limit(120s)
  sheet = forger.deal(u64(each(1..=12)), each(Grade.all)).chart
  kept_clear = sheet.points_where(square => square.roads.has(true))
    + sheet.features().flat_map(((at, feature)) => {
      if feature.kind is :stream { sheet.course(at) } else { [at] }
    })

  for zoom in [Zoom.middle, :close] {
    scale = zoom.scale
    lines = corner(sheet, zoom, (grid.columns * scale, grid.rows * scale / 2))
    expect lines.any(line => line.bytes.any(byte => byte.is_letter()))
    for point in kept_clear {
      shown = lines[point.y * scale / 2].pad_end(grid.columns * scale).char_list()
      expect not shown[point.x * scale..][..scale].any(char => char is 'a'..='z' | 'A'..='Z')
    }
  }
}

test "a road fords a stream, bridges a river and forks" {
  var sheet = land(["111rr1", "111rr1", "1r1rr1"])
  sheet.lay_stream(path(1, 0, "ss"))
  sheet.lay_road(path(0, 1, "eeeee"))
  sheet.lay_road(path(2, 1, "n"))
  expect corner(sheet, :middle, (12, 2)) == ["  ╷ ║ ≈ ≈", "══╪═╩═▓▓▓▓═"]
}

test "a line makes way for just one square of a clue, and only if no other shows" {
  (rows, expected) = each(
    (["", "1ww1", ""], "══♣════"),
    (["", "www1", ""], "♣══════"),
    (["", "1ww1", "w"], "═══════"),
  )
  var sheet = land(rows)
  sheet.lay_road(path(0, 1, "eee"))
  _ = put(edit sheet, 0, 0, :village, "Ashwood")
  expect corner(sheet, :middle, (12, 3))[1] == expected
}

test "a fork on a clue is still a fork, and a ticked spring is still a spring" {
  var sheet = land(["", "1m1w"]), frame = Frame.new((8, 2))
  sheet.lay_road(path(0, 1, "e"))
  sheet.lay_road(path(1, 0, "ss"))
  sheet.lay_stream(path(3, 1, "s"))
  _ = put(edit sheet, 0, 0, :village, "Ashwood")
  ticks = Map.of_pairs([(put(edit sheet, 3, 1, :stream), Mark.ticked)])
  draw(edit frame, sheet, Viewport { cursor: Point { x: 0, y: 0 } }, marks: ticks)
  expect frame.text().lines()[1] == "══╣ψ ✓●♣"
}

test "a name is left out if its only room is beside another village" {
  var sheet = Chart()
  sheet.lay_road(path(0, 0, "eeeeee"))
  sheet.lay_road(path(0, 1, "eeeeee"))
  _ = put(edit sheet, 0, 0, :village, "Ashbeck")
  _ = put(edit sheet, 2, 3, :village, "Elmfen")
  text = corner(sheet, :middle, (20, 6)).join("\n")
  expect text.contains("Elmfen") and not text.contains("Ashbeck")
}

test "up close, the squares within a village's reach are the only ones that don't fade" {
  var sheet = Chart(), frame = Frame.new((40, 2))
  village = put(edit sheet, 0, 0, :village, "Ashfen")
  draw(edit frame, sheet, Viewport { cursor: village, zoom: :close }, selected: village)
  bright = palette.wash(sheet.at(village)).color()
  beside = frame.runs()[1].filter(run => run.style.background == bright)
  expect beside.sum(run => run.text.size) == 4 * customs.nearby
}

test "from afar, land and water differ even without color" {
  expect corner(land(["ss1", "s11"]), :far, (4, 1)) == ["+▄▀▀"]
  expect corner(land(["1s1", "1s1"]), :far, (4, 1)) == ["+ ▀▀"]
}
