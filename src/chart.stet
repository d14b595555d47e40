// A map sheet: everything that's printed on it, and nothing else.
import ./grid { Point, area }

pub table Ground | is_water: Bool {
  sea            | true
  lake           | true
  river          | true
  field          | false
  wood           | false
  marsh          | false
}

// Open water is at 0, and land is from 1 to 9.
pub type Height = Int where 0 <= it <= 9

pub data Square { ground: Ground = :field, height: Height = 1 }

pub type Chart { squares: List<Square> } where squares.size == area

// A sheet of flat, empty fields.
pub fn Chart.new() -> Chart { Chart { squares: List.filled(area, Square {}) } }

pub fn Chart.at(self, point: Point) -> edit Square { @squares[point.index()] }

pub fn Chart.points_where(self, is_wanted: fn(Square) -> Bool) -> List<Point> {
  grid.all_points().filter(point => is_wanted(@at(point)))
}
