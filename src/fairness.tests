import ./chart { Square }
import ./forger
import ./sketches { five_dry_mills, land, path, put }

test "a sheet with no fault is approved, and one with a fault is refused for that reason" {
  var (sheet, fakes) = five_dry_mills()
  var grade = Grade.journeyman
  expect approve(sheet, fakes, grade).fakes == fakes

  fault = each(Fault.all)
  match fault {
    :faint_stream => {
      sheet.lay_stream(path(10, 10, "ee"))
      sheet.at(Point { x: 13, y: 10 }).ground = :marsh
      fakes[0] = Fake { at: put(edit sheet, 10, 10, :stream), custom: :outfall }
    }
    :wrong_grade => grade = :master
    :wrong_answers => _ = put(edit sheet, 30, 30, :mill)
    :village_by_inn => {
      sheet.lay_road(path(29, 31, "ee"))
      sheet.lay_road(path(30, 31, "s"))
      sheet.at(Point { x: 33, y: 30 }).ground = :wood
      _ = (put(edit sheet, 30, 30, :inn), put(edit sheet, 32, 30, :village, "Ashwood"))
    }
    :landlocked_sea => sheet.at(Point { x: 30, y: 30 }) = Square { ground: :sea, height: 0 }
    :relies_on_fake => {
      sheet.lay_stream(path(10, 10, "ee"))
      fakes[0] = Fake { at: put(edit sheet, 10, 10, :stream), custom: :outfall }
      _ = put(edit sheet, 12, 11, :mill)
    }
  }

  _ = approve(sheet, fakes, grade) catch found {
    expect found == fault
    return
  }

  panic("it was approved")
}

test "a stream that climbs just one height isn't plain enough to be a fake" {
  (row, is_enough) = each(("5654r", false), ("5754r", true), ("5656r", true))
  var sheet = land([row])
  sheet.lay_stream(path(0, 0, "eeee"))
  expect is_plain(sheet, Fake { at: Point { x: 0, y: 0 }, custom: :downhill }) == is_enough
}

test "nor is one that stops beside a marsh, open water or another stream" {
  var sheet = land(["1111", "1111"])
  sheet.lay_stream(path(0, 0, "ee"))
  dry = Fake { at: Point { x: 0, y: 0 }, custom: :outfall }
  expect is_plain(sheet, dry)
  sheet.at(Point { x: 3, y: 1 }) =
    each(Square { ground: :marsh }, Square { ground: :lake, height: 0 }, Square { flow: :south })
  expect not is_plain(sheet, dry)
}

test "a mill or a -beck may rely on water that a real stream shares with a false one" {
  var sheet = land(["1111111111l"])
  sheet.lay_stream(path(0, 0, "eeeeeeeeee"))
  sheet.lay_stream(path(8, 1, "n"))
  fake = put(edit sheet, 0, 0, :stream)
  _ = put(edit sheet, 8, 1, :stream)
  (kind, custom, reach) = each((Kind.mill, Custom.millrace, 1), (Kind.village, Custom.naming, 3))
  within = put(edit sheet, 9 + reach, 1, kind, "Ashbeck")
  beyond = put(edit sheet, 7 - reach, 1, kind, "Elmbeck")
  expect has_real_support(sheet, [fake], within, custom)
  expect not has_real_support(sheet, [fake], beyond, custom)
  expect has_real_support(sheet, [], beyond, custom)
}

test "a -bridge needs a real bridge, and an offshoot a real village" {
  var sheet = land(["1rr1"])
  sheet.lay_road(path(0, 0, "eee"))
  (bridge, older) = (put(edit sheet, 1, 0, :bridge), put(edit sheet, 9, 0, :village, "Ashbridge"))
  offshoot = put(edit sheet, 5, 0, :village, "Upper Ashbridge")
  fake = each(bridge, older)
  expect has_real_support(sheet, [fake], offshoot, :naming) == (fake != bridge)
  expect has_real_support(sheet, [fake], offshoot, :upper_nether) == (fake != older)
}

test "any open water joins the sea to the edge, even diagonally, and a lake may be landlocked" {
  expect is_sea_open(land(["s", "1{each("s", "l", "r")}", "11s1l"]))
  expect is_sea_open(land(["1r", "1s"]))
  expect not is_sea_open(land(["s", "1{each("1", "m", "w")}", "11ss"]))
}

test "a bridge doesn't cut the sea off, and a stream doesn't join it" {
  var bridged = land(["1r", "1r", "1s"]), drained = land(["1s", "", "1s"])
  bridged.lay_road(path(0, 1, "ee"))
  drained.lay_stream(path(1, 2, "nn"))
  expect is_sea_open(bridged) and not is_sea_open(drained)
}

test "a lone square of sea is landlocked unless it's on one of the four edges" {
  at = Point { x: each(0, 1, 62, 63), y: each(0, 1, 38, 39) }
  var sheet = Chart()
  sheet.at(at).ground = :sea
  expect is_sea_open(sheet) != (at.x is 1 | 62 and at.y is 1 | 38)
}

// The rest of these tests deal sheets that would have a fault, if it weren't looked for.

pub fn ends_in_the_clear(sheet: Chart, course: [Point]) -> Bool {
  course[course.size - 1].around(1).all(near => {
    sheet.at(near).ground is not :marsh and (course.has(near) or not sheet.is_wet(near))
  })
}

test "a false stream isn't laid past the dry end of another" {
  // A country that's grown for each of these sheets has one, and so has to be thrown away.
  dealt = forger.deal(each(15143, 20684))
  expect dealt.fakes.all(
    fake => fake.custom is not :outfall
      or ends_in_the_clear(dealt.chart, dealt.chart.course(fake.at))
  )
}

// Whether a real stream or bridge is drawn within reach.
fn has_real(dealt: Puzzle, kind: Kind, at: Point, reach: u8) -> Bool {
  dealt.chart.features().any(((other, feature)) => {
    feature.kind == kind
      and dealt.fake_at(other) is none
      and at.around(reach).any(near => dealt.chart.extent(other).has(near))
  })
}

test "a mill, a -beck or a -bridge that keeps its custom has something real to keep it by" {
  set_time_limit(120s)
  dealt = forger.deal(each(243, 350, 447, 700099))
  sheet = dealt.chart
  for (at, feature) in sheet.features() {
    if dealt.fake_at(at)?.custom is some(:millrace | :naming) { continue }
    if feature.kind is :mill {
      expect has_real(dealt, :stream, at, 1)
        or at.around(1).any(near => sheet.at(near).ground is :river)
    }

    if feature.name.ends_with("beck") { expect has_real(dealt, :stream, at, 3) }
    if feature.name.ends_with("bridge") { expect has_real(dealt, :bridge, at, 3) }
  }
}

test "no village is within 2 squares of an inn, and the five fakes still suit the grade" {
  set_time_limit(120s)
  (number, grade) = each((11, Grade.journeyman), (9, Grade.master), (700007, Grade.apprentice))
  dealt = forger.deal(u64(number), grade)
  for (at, feature) in dealt.chart.features() {
    if feature.kind is not :village { continue }
    expect not at.around(2).any(near => dealt.chart.has_kind(near, :inn))
  }

  expect dealt.fakes.count(fake => suits_grade(dealt.chart, fake.at, fake.custom, grade)) == 5
}

// Whether a boat that can go diagonally could get from here to the edge of the sheet.
fn can_sail_away(sheet: Chart, start: Point) -> Bool {
  var reached = Set.of([start]), waiting = Deque<Point>()
  waiting.push_back(start)
  while waiting.pop_front() is some(here) {
    if here.x is 0 | 63 or here.y is 0 | 39 { return true }
    for next in here.around(1) {
      if not sheet.at(next).ground.is_water or reached.has(next) { continue }
      reached.add(next)
      waiting.push_back(next)
    }
  }

  false
}

test "all of the sea is joined to the edge by open water" {
  set_time_limit(120s)
  (number, grade) = each((495, Grade.journeyman), (39, Grade.apprentice), (701331, Grade.master))
  sheet = forger.deal(u64(number), grade).chart
  expect sheet.points_where(square => square.ground is :sea).all(at => can_sail_away(sheet, at))
}
