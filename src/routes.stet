// Finds the cheapest way across the sheet, for a stream or a road.
import graph
import random { Rng }
import ./grid { Direction, Point }

// A straight move. It's longer than one square when it crosses something.
pub data Leg { to: Point, cost: Int }

// Returns every square on the way from `from` to the cheapest goal, including both. `leg` gives the
// move that can be made from a square in a direction.
pub fn cheapest(
  from: Point,
  turn_cost: Int,
  is_goal: fn(Point) -> Bool,
  leg: fn(Point, Direction) -> Leg?,
) -> List<Point>? {
  var search = graph.Search.new(4 * grid.area)
  search.start(Direction.all.map(heading => graph.Step { to: node(from, heading), cost: 0 }))
  var is_visited = List.filled(grid.area, false)
  while search.next() is some((reached, _)) {
    here = point_of(reached)
    is_first_visit = not replace(edit is_visited[here.index()], true)
    if is_first_visit and is_goal(here) {
      path = search.paths.path(reached) else panic("the search has just reached it")
      return fill_in(from, path.nodes.map(passed => point_of(passed)))
    }

    for direction in Direction.all {
      // A later way into a square costs no less, so it can only gain by not having to turn.
      is_straight_on = reached == node(here, direction)
      if not is_first_visit and not is_straight_on { continue }
      next = leg(here, direction) else continue
      turn = if is_straight_on { 0 } else { turn_cost }
      _ = search.relax(graph.Step { to: node(next.to, direction), cost: u32(next.cost + turn) })
    }
  }

  none
}

// A node of the search is a square, and the way that the route was heading when it got there.
fn node(point: Point, heading: Direction) -> Size { 4 * point.index() + Int(heading) }

fn point_of(number: Int) -> Point { Point.from_index(number / 4) }

fn fill_in(from: Point, stops: [Point]) -> List<Point> {
  var points: List<Point> = [from], here = from
  for stop in stops {
    while here != stop {
      here = here.step(here.direction_to(stop)) else panic("the stop is on the sheet")
      points.push(here)
    }
  }

  points
}

// A random cost below `limit` for each square, which makes a route wander.
pub fn roughness(edit rng: Rng, limit: Int) -> List<Int> {
  List.filled_by(grid.area, _ => rng.below(limit))
}

test "a route goes around what's in the way, and lists the squares that it jumps" {
  route = cheapest(
    Point { x: 0, y: 0 },
    0,
    point => point == Point { x: 2, y: 0 },
    (here, direction) => {
      next = try here.step(direction)
      if next == Point { x: 1, y: 0 } { return none }
      Leg { to: if next.x == 1 { try next.step(direction) } else { next }, cost: 1 }
    },
  )
  expect route?.map(point => (Int(point.x), Int(point.y)))
    == [(0, 0), (0, 1), (1, 1), (2, 1), (2, 0)]
}

test "there's no route if every way is blocked" {
  expect cheapest(Point { x: 0, y: 0 }, 0, point => point.x == 1, (_, _) => none) is none
}

test "a route that pays for turns makes as few as it can" {
  route = cheapest(
    Point { x: 0, y: 0 },
    9,
    point => point == Point { x: 3, y: 3 },
    (here, direction) => {
      to = try here.step(direction)
      Leg { to, cost: if (to.x - to.y).abs() <= 1 { 1 } else { 2 } }
    },
  ) else panic("nothing is in the way")
  expect route.size == 7 and route.all(point => point.x % 3 == 0 or point.y % 3 == 0)
}
