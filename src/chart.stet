// A map sheet: everything that's printed on it, and nothing else.
import ./grid { Direction, Point, area }
import ./rulebook

pub table Ground | is_water: Bool {
  sea            | true
  lake           | true
  river          | true
  field          | false
  wood           | false
  marsh          | false
}

// Open water is at 0, and land is from 1 to 9.
pub type Height = Int where 0 <= it <= 9

pub table Kind | is_building: Bool {
  stream       | false
  bridge       | false
  village      | true
  mill         | true
  inn          | true
  beacon       | true
}

pub data Feature { kind: Kind, name: Text }

pub data Square {
  ground: Ground = :field,
  height: Height = 1,
  // The way that a stream leaves this square.
  flow: Direction? = none,
  // Whether a road crosses each side, in the order of `Direction.all`.
  roads: [Bool; 4] = [false; 4],
  // A stream is kept at its spring, and a bridge at its north or west end.
  feature: Feature? = none,
}

pub type Chart { squares: List<Square> } where squares.size == area

// A sheet of flat, empty fields.
pub fn Chart.new() -> Chart { Chart { squares: List.filled(area, Square {}) } }

pub fn Chart.at(self, point: Point) -> edit Square { @squares[point.index()] }

pub fn Chart.points_where(self, is_wanted: fn(Square) -> Bool) -> List<Point> {
  grid.all_points().filter(point => is_wanted(@at(point)))
}

// Every feature, in reading order.
pub fn Chart.features(self) -> List<(Point, Feature)> {
  claim every entry in result { @at(entry.0).feature == entry.1 }
  claim every at: Point {
    if @at(at).feature is not none { result.any(entry => entry.0 == at) }
  }

  var found = List<(Point, Feature)>()
  for index, square in @squares {
    if square.feature is some(feature) { found.push((Point.from_index(index), feature)) }
  }

  found
}

// Whether a stream crosses this side of the square, in or out.
pub fn Chart.has_stream_toward(self, point: Point, side: Direction) -> Bool {
  @at(point).flow == side or (point.step(side) is some(next) and @at(next).flow == side.opposite())
}

// Water runs from one square straight into the other.
pub spec fn Chart.flows(self, from: Point, to: Point) -> Bool {
  @at(from).flow is some(way) and to.x == from.x + way.dx and to.y == from.y + way.dy
}

pub fn Chart.has_stream(self, point: Point) -> Bool {
  claim result
    == (@at(point).ground is :field | :wood | :marsh
      and (@at(point).flow is not none or any from: Point { @flows(from, point) }))

  not @at(point).ground.is_water and Direction.all.any(side => @has_stream_toward(point, side))
}

// Whether the square has nothing on it but its ground. Open water that a stream runs into is bare.
pub fn Chart.is_bare(self, point: Point) -> Bool {
  @at(point).feature is none and not @has_stream(point) and not @has_road(point)
}

pub fn Chart.is_wet(self, point: Point) -> Bool { @at(point).ground.is_water or @has_stream(point) }

// The squares that water passes from here on, through any streams that it joins. The last is the
// open water that it reaches, or the dry land where it stops.
pub fn Chart.course(self, spring: Point) -> List<Point> {
  claim terminates
  claim never panics
  claim result.size >= 1 and result[0] == spring
  claim every step in 1..result.size { @flows(result[step - 1], result[step]) }

  // It isn't cut off: the water goes no further, unless that's back to where it has been.
  claim every next: Point {
    if @flows(result[result.size - 1], next) { result.has(next) }
  }

  claim every later in 0..result.size {
    every earlier in 0..later { result[earlier] != result[later] }
  }

  var points: List<Point> = [spring], here = spring
  while @at(here).flow is some(direction)
      and here.step(direction) is some(next)
      and not points.has(next) {
    invariant points.size >= 1 and points[0] == spring and points[points.size - 1] == here
    decreases area - points.size

    points.push(next)
    proof pigeonhole_in_range(points, point => point.index(), 0, area)
    here = next
  }

  points
}

// How far a course climbs in all. What it falls doesn't count against that.
pub fn Chart.total_rise(self, course: [Point]) -> Int {
  claim result == rulebook.climb_in_all(self, course)

  var rise = 0
  for step in 1..course.size {
    rise += max(@at(course[step]).height - @at(course[step - 1]).height, 0)
  }

  rise
}

pub fn Chart.lay_stream(edit self, course: [Point]) {
  for step in 1..course.size {
    @at(course[step - 1]).flow = course[step - 1].direction_to(course[step])
  }
}

pub fn Chart.feature(self, at: Point) -> read Feature {
  @at(at).feature else panic("there's no feature on that square")
}

pub fn Chart.has_kind(self, point: Point, kind: Kind) -> Bool { @at(point).feature?.kind == kind }

pub fn Chart.find(self, name: Str) -> Point? {
  @features().first_where(((_, feature)) => feature.name == name)?.0
}

pub fn Chart.has_road_toward(self, point: Point, side: Direction) -> Bool {
  @at(point).roads[Int(side)]
}

pub fn Chart.has_road(self, point: Point) -> Bool { @at(point).roads.has(true) }

// How many roads lead out of the square.
pub fn Chart.road_count(self, point: Point) -> Int {
  claim result == Direction.all.count(side => @has_road_toward(point, side))

  @at(point).roads.count(crosses => crosses)
}

pub fn Chart.has_bridge(self, point: Point) -> Bool {
  claim result
    == (@at(point).ground is :river and any side: Direction { @has_road_toward(point, side) })

  @at(point).ground is :river and @has_road(point)
}

// Whether `point` is this many steps along the line of a bridge that begins at `first`.
pub spec fn Chart.is_along(self, first: Point, steps: Int, point: Point) -> Bool {
  if @has_road_toward(first, :east) {
    point.x == first.x + steps and point.y == first.y
  } else {
    point.x == first.x and point.y == first.y + steps
  }
}

// The squares of river that a bridge spans, from its north or west end.
pub fn Chart.deck(self, first: Point) -> List<Point> {
  claim result.size >= 1
  claim every step in 0..result.size { @is_along(first, step, result[step]) }
  claim every step in 1..result.size { @has_bridge(result[step]) }
  claim every past: Point {
    if @is_along(first, result.size, past) { not @has_bridge(past) }
  }

  way: Direction = if @has_road_toward(first, :east) { :east } else { :south }
  var points: List<Point> = [first], here = first
  while here.step(way) is some(next) and @has_bridge(next) {
    invariant points.size >= 1 and points[points.size - 1] == here
    decreases area - here.index()

    points.push(next)
    here = next
  }

  points
}

// Whether something that's heading this way would cross the square's line at a right angle.
pub fn Chart.can_cross(self, point: Point, heading: Direction) -> Bool {
  @at(point).feature is none and not @at(point).ground.is_water and Direction.all.all(side => {
    is_to_the_side = side != heading and side != heading.opposite()
    (@has_road_toward(point, side) or @has_stream_toward(point, side)) == is_to_the_side
  })
}

pub fn Chart.lay_road(edit self, route: [Point]) {
  for step in 1..route.size {
    way = route[step - 1].direction_to(route[step])
    @at(route[step - 1]).roads[Int(way)] = true
    @at(route[step]).roads[Int(way.opposite())] = true
  }
}

// The squares that a feature is drawn on.
pub fn Chart.extent(self, at: Point) -> List<Point> {
  match @feature(at).kind {
    :stream => @course(at).filter(point => not @at(point).ground.is_water)
    :bridge => @deck(at)
    :village | :mill | :inn | :beacon => [at]
  }
}

// Where each feature that's drawn on this square is kept, in reading order.
pub fn Chart.features_through(self, point: Point) -> List<Point> {
  @features().map(((at, _)) => at).filter(at => @extent(at).has(point))
}

// Where the feature that's drawn on this square is kept. Below a confluence, that's the longest of
// the streams, except that those in `giving_way` yield to any other.
pub fn Chart.feature_through(self, point: Point, giving_way: [Point]) -> Point? {
  spec here = @features_through(point)
  claim if result is some(owner) { here.has(owner) } else { here.is_empty() }
  claim if result is some(owner) {
    every other in here {
      if not giving_way.has(other) {
        not giving_way.has(owner) and @extent(other).size <= @extent(owner).size
      }
    }
  }

  try @features_through(point).max_by(at => (not giving_way.has(at), @extent(at).size))
}
