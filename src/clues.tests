// Tests that the water, wood or marsh that decides a custom shows at the opening zoom.
import extra/tui { Frame }
import ./app { App }
import ./chart { Chart, Ground, Kind, Square }
import ./drawing { Mark }
import ./grades { Grade }
import ./grid { Direction, Point }
import ./keyboard { tab_to, type_keys }
import ./sketches { put }
import ./surveyor
import ./viewport { Viewport }

test "without zooming, a real village or mill shows what it needs" {
  (number, grade, name, mark, reach, custom) = each(
    (1, Grade.journeyman, "Hazelfen", "ψ", 3, 4),
    (24, Grade.journeyman, "Ryewood", "♣", 3, 4),
    (2, Grade.journeyman, "Quern Mill", "≈", 1, 6),
    (700003, Grade.apprentice, "Chad Mill", "≈", 1, 6),
  )
  var state = App(u64(number), grade)
  expect surveyor.around_cursor(tab_to(edit state, name), reach).contains(mark)
  expect type_keys(edit state, "f{custom}\r").text().contains("Wrong. {name} keeps that custom.")
  state.give_up()
  expect not state.game.revealed().any(fake => fake.at == state.selected())
}

test "without zooming, a false village shows the marsh that touches it" {
  (number, grade, name) =
    each((36, Grade.journeyman, "Marlwood"), (700001, Grade.master, "Gledbridge"))
  var state = App(u64(number), grade)
  expect surveyor.around_cursor(tab_to(edit state, name), 1).contains("ψ")
  expect type_keys(edit state, "f9\r").text().contains("Upheld!")
}

// All that can be printed on a square. Over a river, a road is a bridge.
type Cover = name | road(Direction, Direction) | stream(Direction, Direction) | ticked(Direction)

fn cover_square(edit sheet: Chart, at: Point, cover: Cover) {
  match cover {
    // Roads leave a name no other row.
    :name => for point in at.around(6).filter(point => point.y != at.y) {
      sheet.at(point).roads = [false, true, false, true]
    }
    :road(from, to) => sheet.lay_road([beside(at, from), at, beside(at, to)])
    :stream(from, to) => sheet.lay_stream([beside(at, from), at, beside(at, to)])
    :ticked(to) if sheet.at(at).ground is :river => {
      sheet.lay_road([beside(at, to.opposite()), at, beside(at, to)])
      _ = put(edit sheet, at.x, at.y, :bridge)
    }
    :ticked(to) => {
      sheet.lay_stream([at, beside(at, to)])
      _ = put(edit sheet, at.x, at.y, :stream)
    }
  }
}

fn beside(at: Point, side: Direction) -> Point { at.step(side) else panic("it left the sheet") }

// The north-west corner of the sheet, with a tick on every feature.
fn ticked_corner(sheet: Chart) -> List<Text> {
  var frame = Frame.new((24, 10))
  ticks = Map.of(sheet.features(), ((at, _)) => (at, Mark.ticked))
  drawing.draw(edit frame, sheet, Viewport { cursor: Point { x: 0, y: 0 } }, marks: ticks)
  frame.text().lines().map(line => line.pad_end(24))
}

test "the only square that decides a custom shows its mark, wherever it is and whatever is on it" {
  set_time_limit(120s)
  (kind, name, ground, mark, reach) = each(
    (Kind.village, "Ashwood", Ground.wood, "♣", 3),
    (Kind.village, "Upper Ashwood", Ground.wood, "♣", 3),
    (Kind.village, "Ashbank", Ground.river, "≈", 3),
    (Kind.village, "Ashmere", Ground.lake, "-", 3),
    (Kind.village, "Ashhaven", Ground.sea, "~", 3),
    (Kind.village, "Ashfen", Ground.marsh, "ψ", 3),
    (Kind.village, "Ashfell", Ground.marsh, "ψ", 1),
    (Kind.mill, "Ash Mill", Ground.river, "≈", 1),
    (Kind.mill, "Ash Mill", Ground.marsh, "ψ", 1),
    (Kind.inn, "The Ash Arms", Ground.marsh, "ψ", 1),
    (Kind.beacon, "Ash Beacon", Ground.marsh, "ψ", 1),
  )
  var covers: List<Cover> = [:name]
  for to in Direction.all {
    covers.push(:ticked(to))
    for from in Direction.all[..Int(to)] { covers.extend([:road(from, to), :stream(from, to)]) }
  }

  building = Point { x: 5, y: 5 }
  for at in building.around(u8(reach)).filter(at => at != building) {
    for cover in covers {
      var sheet = Chart()
      _ = put(edit sheet, building.x, building.y, kind, name)
      if kind is not :village { _ = put(edit sheet, 7, 5, :village, "Elmfell") }
      sheet.at(at) = Square { ground, height: if ground.is_water { 0 } else { 1 } }
      cover_square(edit sheet, at, cover)
      lines = ticked_corner(sheet)
      expect lines[at.y].char_list()[2 * at.x..][..2].any(char => "{char}" == mark)
      expect lines.join("").count("✓") == sheet.features().size
    }
  }
}

test "a tick goes after its feature, or before it on a crowded square, or else over it" {
  var sheet = Chart()
  (edge, west, at) = (Point { x: 0, y: 0 }, Point { x: 4, y: 0 }, put(edit sheet, 5, 0, :stream))
  expect mark_placement(sheet, [west], at) is :after
  expect mark_placement(sheet, [at], at) is :before
  expect mark_placement(sheet, [west, at], at) is :over
  expect mark_placement(sheet, [edge], edge) is :over
  _ = put(edit sheet, west.x, west.y, :mill)
  expect mark_placement(sheet, [at], at) is :over
}
