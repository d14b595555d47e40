// The squares of a map sheet, and how to get from one to another.

pub const columns = 64
pub const rows = 40
pub const area = columns * rows

pub type Column = Int where 0 <= it < columns
pub type Row = Int where 0 <= it < rows

// A square of the sheet, counted from the north-west corner.
pub data Point { x: Column, y: Row }

pub table Direction | dx: Int | dy: Int {
  north             | 0       | -1
  east              | 1       | 0
  south             | 0       | 1
  west              | -1      | 0
}

pub fn Direction.opposite(self) -> Direction {
  claim result.dx == -@dx and result.dy == -@dy

  Direction.all[(Int(self) + 2) % 4]
}

// Returns none if that's off the sheet.
pub fn point(x: Int, y: Int) -> Point? { Point { x: try Column.of(x), y: try Row.of(y) } }

pub fn Point.from_index(index: Int) -> Point {
  require 0 <= index < area

  Point { x: index % columns, y: index / columns }
}

pub fn Point.index(self) -> Size { @y * columns + @x }

// Every square, in reading order.
pub fn all_points() -> List<Point> {
  claim every point: Point { result.has(point) }

  points = List.filled_by(area, index => Point.from_index(index))
  prove every point: Point { points[point.index()] == point }
  points
}

pub fn Point.step(self, direction: Direction) -> Point? {
  claim every next: Point {
    (result == next) == (next.x == @x + direction.dx and next.y == @y + direction.dy)
  }

  point(@x + direction.dx, @y + direction.dy)
}

// The way to another square in the same row or column.
pub fn Point.direction_to(self, other: Point) -> Direction {
  require (@x == other.x) != (@y == other.y)

  if other.x > @x {
    :east
  } else if other.x < @x {
    :west
  } else if other.y > @y {
    :south
  } else {
    :north
  }
}

// The handbook's measure, in which a diagonal step counts as one square.
pub fn Point.distance(self, other: Point) -> Int {
  claim every reach: u8 {
    (result <= reach)
      == (-Int(reach) <= other.x - @x <= reach and -Int(reach) <= other.y - @y <= reach)
  }

  max((@x - other.x).abs(), (@y - other.y).abs())
}

// Whether at least `margin` squares lie between this one and every edge of the sheet.
pub fn Point.is_inside(self, margin: u8) -> Bool {
  margin <= @x < columns - margin and margin <= @y < rows - margin
}

// The squares no more than `reach` away, including this one.
pub fn Point.around(self, reach: u8) -> List<Point> {
  claim every other: Point { result.has(other) == (@distance(other) <= reach) }

  var near = List<Point>()
  near.reserve((2 * Int(reach) + 1) * (2 * Int(reach) + 1))
  for y in max(@y - reach, 0)..min(@y + reach + 1, rows) {
    for x in max(@x - reach, 0)..min(@x + reach + 1, columns) {
      invariant every other: Point {
        near.has(other)
          == (@distance(other) <= reach and (other.y < y or (other.y == y and other.x < x)))
      }

      near.push(Point { x, y })
    }
  }

  near
}

test "a step off the sheet leads nowhere" {
  corner = Point { x: 0, y: rows - 1 }
  expect corner.step(:west) is none and corner.step(:south) is none
  expect corner.step(:north) == Point { x: 0, y: rows - 2 }
}

test "the squares around a point are those within reach" (at: Point) {
  reach = each(0, 1, 3)
  expect at.around(u8(reach)) == all_points().filter(other => at.distance(other) <= reach)
}
