import ./sketches { land, path, put }

fn broken_by_stream(row: Str, steps: Str) -> List<Custom> {
  var sheet = land([row])
  sheet.lay_stream(path(0, 0, steps))
  spring = put(edit sheet, 0, 0, :stream)
  broken(sheet, spring)
}

test "a stream may run level, but never uphill" {
  expect broken_by_stream("5442r", "eeee") == []
  expect broken_by_stream(each("4542r", "5452r", "5423r"), "eeee") == [:downhill]
}

test "a stream has to run into the water, and not just up to it" {
  expect broken_by_stream(each("32r", "32l", "32s"), "ee") == []
  expect broken_by_stream(each("32r", "32m", "321"), "e") == [:outfall]
  expect broken_by_stream("32m", "ee") == [:outfall]
}

test "a stream may reach the water by joining another" {
  var sheet = land(["432r", "551"])
  sheet.lay_stream(path(0, 0, "eee"))
  sheet.lay_stream(path(0, 1, "en"))
  sheet.lay_stream(path(2, 1, "n"))
  (from_above, from_below) = (put(edit sheet, 0, 1, :stream), put(edit sheet, 2, 1, :stream))
  expect broken(sheet, from_above) == [] and broken(sheet, from_below) == [:downhill]
}

test "a bridge spans one or two squares of river, either way" {
  span = each(1..=4)
  water = "r".repeat(span)
  var sheet = land(["11{water}1", "r", "r", "r", "r"][..span + 1])
  sheet.lay_road(path(1, 0, "e".repeat(span + 1)))
  sheet.lay_road(path(0, 0, "s".repeat(span + 1)))
  for bridge in [put(edit sheet, 2, 0, :bridge), put(edit sheet, 0, 1, :bridge)] {
    expect broken(sheet, bridge) == if span <= 2 { [] } else { [:narrows] }
  }
}

test "a village is named for a bridge, and not for a river or a road alone" {
  var sheet = land(["111r1"])
  sheet.lay_road(path(0, 0, "ee"))
  village = put(edit sheet, 0, 0, :village, "Ashbridge")
  expect broken(sheet, village) == [:naming]
  sheet.lay_road(path(2, 0, "ee"))
  expect broken(sheet, village) == []
}

// The village is in the north-west corner.
fn broken_by_village(name: Str, rows: [Str]) -> List<Custom> {
  var sheet = land(rows)
  village = put(edit sheet, 0, 0, :village, name)
  broken(sheet, village)
}

test "a village's landmark may be three squares away, even diagonally, but not four" {
  (name, mark) = each(
    ("Ashwood", "w"),
    ("Ashbank", "r"),
    ("Ashmere", "l"),
    ("Ashhaven", "s"),
    ("Ashfen", "m"),
    ("Ashfell", "7"),
  )
  expect broken_by_village(name, ["", "", "", "111{mark}"]) == []
  expect broken_by_village(name, ["1116{mark}"]) == [:naming]
  expect broken_by_village(name, ["", "", "", "", mark]) == [:naming]
}

test "one kind of water doesn't stand in for another" {
  expect broken_by_village("Ashmere", ["1rs"]) == [:naming]
  expect broken_by_village("Ashbeck", ["1rsl"]) == [:naming]
}

test "a beck is named for a stream, and a name has to have an ending" {
  var sheet = land(["1111r"])
  sheet.lay_stream(path(3, 0, "e"))
  (beck, nameless) =
    (put(edit sheet, 0, 0, :village, "Ashbeck"), put(edit sheet, 2, 2, :village, "Ash"))
  expect broken(sheet, beck) == [] and broken(sheet, nameless) == [:naming]
}

test "Upper is above the older village and Nether is below, and level is neither" {
  (x, prefix, is_true) = each(
    (0, "Upper", false),
    (0, "Nether", true),
    (1, "Upper", false),
    (1, "Nether", false),
    (2, "Upper", true),
    (2, "Nether", false),
  )
  var sheet = land(["345w4"])
  (older, offshoot) = (
    put(edit sheet, 4, 0, :village, "Ashwood"),
    put(edit sheet, x, 0, :village, "{prefix} Ashwood"),
  )
  expect broken(sheet, older) == [] and breaks(sheet, offshoot, :upper_nether) != is_true
}

test "an offshoot needs an older village" {
  expect broken_by_village("Upper Ashwood", ["9w"]) == [:upper_nether]
}

test "only a village will do as the older village" {
  var sheet = land(["9w1"])
  offshoot = put(edit sheet, 0, 0, :village, "Upper Ashwood")
  _ = put(edit sheet, 2, 0, :inn, "Ashwood")
  expect broken(sheet, offshoot) == [:upper_nether]
}

fn broken_in_corner(take sheet: Chart, kind: Kind) -> List<Custom> {
  corner = put(edit sheet, 0, 0, kind)
  broken(sheet, corner)
}

test "a mill has to touch running water" {
  expect broken_in_corner(land(["1", "1r"]), :mill) == []
  expect broken_in_corner(land([each("11r", "1l", "1s")]), :mill) == [:millrace]
  var sheet = land(["11l"])
  sheet.lay_stream(path(1, 0, "e"))
  expect broken_in_corner(sheet, :mill) == []
}

test "an inn has to touch a fork, and a bend or a ford isn't one" {
  var sheet = Chart()
  sheet.lay_road(path(0, 1, "eee"))
  sheet.lay_road(path(2, 1, "s"))
  expect broken_in_corner(sheet, :inn) == [:fork]
  var forded = sheet, bent = Chart()
  forded.lay_stream(path(1, 0, "ss"))
  bent.lay_road(path(0, 1, "es"))
  expect broken_in_corner(each(forded, bent), :inn) == [:fork]
  sheet.lay_road(path(1, 1, "s"))
  expect broken_in_corner(sheet, :inn) == []
}

test "a beacon may share its summit, and may have a higher one four squares away" {
  expect broken_in_corner(land(["77119"]), :beacon) == []
  expect broken_in_corner(land(["7", "", "", "1118"]), :beacon) == [:summit]
}

test "a feature can break two customs at once" {
  expect broken_in_corner(land(["1m"]), :mill) == [:millrace, :firm_ground]
}

test "the rule about marshes binds just the buildings" (kind: Kind) {
  expect can_bind(:firm_ground, kind) == kind.is_building
}

test "a building can't touch a marsh, even at a corner" {
  expect broken_by_village("Ashfen", ["11m"]) == []
  expect broken_by_village("Ashfen", ["11", "1m"]) == [:firm_ground]
}

test "an empty square breaks nothing" (at: Point) { expect broken(Chart(), at) == [] }

// How a feature stands with one custom.
type Margin = kept | near_miss | wide_miss

fn margin(sheet: Chart, at: Point, custom: Custom) -> Margin {
  if is_near_miss(sheet, at, custom) { return :near_miss }
  if breaks(sheet, at, custom) { :wide_miss } else { :kept }
}

// The feature is in the north-west corner.
fn margin_in_corner(take sheet: Chart, kind: Kind, custom: Custom, name: Str = "Test") -> Margin {
  corner = put(edit sheet, 0, 0, kind, name)
  margin(sheet, corner, custom)
}

fn margin_of_stream(rows: [Str], custom: Custom) -> Margin {
  var sheet = land(rows)
  sheet.lay_stream(path(0, 0, "eeee"))
  margin_in_corner(sheet, :stream, custom)
}

test "a stream is a near miss if it climbs exactly two heights in all" {
  expect margin_of_stream(["5544r"], :downhill) is :kept
  expect margin_of_stream([each("5754r", "5656r", "5345r")], :downhill) is :near_miss
  expect margin_of_stream([each("5654r", "5854r", "5756r")], :downhill) is :wide_miss
}

test "a stream is a near miss if it stops 2 squares from open water, and not from a marsh" {
  water = each("r", "l", "s")
  expect margin_of_stream(["1111{water}"], :outfall) is :kept
  expect margin_of_stream(["111111{water}"], :outfall) is :near_miss
  expect margin_of_stream(["", "", "111111{water}"], :outfall) is :near_miss
  expect margin_of_stream(["1111111{water}"], :outfall) is :wide_miss
  expect margin_of_stream(["111111m"], :outfall) is :wide_miss
  expect margin_of_stream(["11111{water}{water}"], :outfall) is :wide_miss
}

test "a bridge is a near miss if it spans 3 squares" {
  (span, expected) = each((2, Margin.kept), (3, :near_miss), (4, :wide_miss))
  var sheet = land(["1{"r".repeat(span)}1"])
  sheet.lay_road(path(0, 0, "e".repeat(span + 1)))
  bridge = put(edit sheet, 1, 0, :bridge)
  expect margin(sheet, bridge, :narrows) == expected
}

test "a village is a near miss if the nearest thing that its ending promises is 4 squares away" {
  (row, expected) = each(
    ("111ll", Margin.kept),
    ("1111l", :near_miss),
    ("11111l", :wide_miss),
    ("1111r", :wide_miss),
  )
  expect margin_in_corner(land([row]), :village, :naming, "Ashmere") == expected
}

test "an offshoot is a near miss if it's level with its village, or one height the wrong way" {
  (wrong_way, expected) = each((-1, Margin.kept), (0, :near_miss), (1, :near_miss), (2, :wide_miss))
  (prefix, height) = each(("Upper", 4 - wrong_way), ("Nether", 4 + wrong_way))
  var sheet = land(["{height}w4"])
  expect margin_in_corner(sheet, :village, :upper_nether, "{prefix} Ashwood") is :wide_miss
  _ = put(edit sheet, 2, 0, :village, "Ashwood")
  expect margin_in_corner(sheet, :village, :upper_nether, "{prefix} Ashwood") == expected
}

test "a mill or an inn is a near miss if the nearest of what it needs is 2 squares away" {
  (away, expected) = each((1, Margin.kept), (2, :near_miss), (3, :wide_miss))
  var sheet = Chart()
  sheet.lay_stream(path(away, 0, "s"))
  expect margin_in_corner(each(sheet, land(["1{"l".repeat(away - 1)}r"])), :mill, :millrace)
    == expected

  var forked = Chart()
  forked.lay_road(path(0, away, "ee"))
  forked.lay_road(path(1, away, "s"))
  expect margin_in_corner(forked, :inn, :fork) == expected
}

test "a beacon is a near miss if the highest land within 3 squares is one higher" {
  (row, expected) = each(("66669", Margin.kept), ("66679", :near_miss), ("6768", :wide_miss))
  expect margin_in_corner(land([row]), :beacon, :summit) == expected
}

test "a building is a near miss if marsh touches it only diagonally" {
  (north, middle, south, expected) = each(
    ("111m", "111", "111", Margin.kept),
    ("11m", "111", "m11", :near_miss),
    ("1mm", "111", "111", :wide_miss),
    ("111", "m11", "111", :wide_miss),
  )
  var sheet = land([north, middle, south])
  mill = put(edit sheet, 1, 1, :mill)
  expect margin(sheet, mill, :firm_ground) == expected
}
