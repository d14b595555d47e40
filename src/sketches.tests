// Small hand-drawn charts, and games that are played on them, for tests.
import ./app { App }
import ./chart { Chart, Feature, Kind, Square }
import ./game { Game }
import ./grades { Grade }
import ./grid { Direction, Point }
import ./keyboard { locate }
import ./puzzle { Fake, Puzzle }

// A digit is a field of that height. The rest of the sheet is fields of height 1.
pub fn land(rows: [Str]) -> Chart {
  var sheet = Chart()
  for y, row in rows {
    for x, mark in row.bytes {
      sheet.at(Point { x, y }) = match mark {
        's' => Square { ground: :sea, height: 0 }
        'l' => Square { ground: :lake, height: 0 }
        'r' => Square { ground: :river, height: 0 }
        'w' => Square { ground: :wood }
        'm' => Square { ground: :marsh }
        else => Square { height: mark - '0' }
      }
    }
  }

  sheet
}

// The squares that are passed by steps such as "ees", for east, east and south.
pub fn path(x: Int, y: Int, steps: Str) -> List<Point> {
  var points: List<Point> = [Point { x, y }]
  for letter in steps.bytes {
    direction = Direction.all.first_where(way => way.name[0] == letter) else panic("not a step")
    points.push(points[points.size - 1].step(direction) else panic("it left the sheet"))
  }

  points
}

pub fn put(edit sheet: Chart, x: Int, y: Int, kind: Kind, name: Str = "Test") -> Point {
  sheet.at(Point { x, y }).feature = Feature { kind, name }
  Point { x, y }
}

// A real beacon at (5, 5), and mills with no water at (10, 10), (20, 10) and so on.
pub fn five_dry_mills() -> (Chart, List<Fake>) {
  var sheet = Chart(), fakes = List<Fake>()
  _ = put(edit sheet, 5, 5, :beacon, "True Beacon")
  for n in 1..=5 {
    fakes.push(Fake { at: put(edit sheet, 10 * n, 10, :mill, "Mill {n}"), custom: :millrace })
  }

  (sheet, fakes)
}

// A new game on a sketch. It's sheet 0, which a random sheet never is.
pub fn playing(take sheet: Chart, take fakes: List<Fake>, grade: Grade = :journeyman) -> App {
  dealt = Puzzle.of(sheet, fakes) else panic("the sketch is a puzzle")
  App { sheet_number: 0, game: Game(dealt, grade) }
}

// A new game on `five_dry_mills`. The cursor is on an empty field in the middle of the sheet, from
// where Tab goes to True Beacon, and then to the mills from Mill 5 down to Mill 1.
pub fn sketched(grade: Grade = :journeyman) -> App {
  (sheet, fakes) = five_dry_mills()
  playing(sheet, fakes, grade)
}

// The same, but with the cursor on the feature that has this name.
pub fn sketched_at(name: Str, grade: Grade = :journeyman) -> App {
  var state = sketched(grade)
  state.viewport.cursor = locate(state, name)
  state
}
