// Lays the roads that lead to villages and bridges.
import random { Rng }
import ./chart { Chart }
import ./grid { Direction, Point }
import ./routes { Leg }

const turn_cost = 6
const max_lane_length = 18

// Gives a village a road, and most often a second one out of the other side. Returns false if
// there's no way out at all.
pub fn serve_village(edit sheet: Chart, edit rng: Rng, village: Point) -> Bool {
  first = way_out(sheet, edit rng, village, []) else return false
  lay(edit sheet, first)
  if not rng.chance(0.8) { return true }

  behind = first[min(4, first.size - 1)]
  second = lane(sheet, edit rng, village, point => {
    is_beyond(village, behind, point)
      and (is_joinable(sheet, point) or way_off(sheet, point) is not none)
  })

  if second is some(route) and route.size <= max_lane_length { lay(edit sheet, route) }
  true
}

// Carries a road over the river from the square `first`, and on from each bank.
// Returns false, with the work half done, if it can't.
pub fn build_bridge(edit sheet: Chart, edit rng: Rng, first: Point) -> Bool {
  crossing = crossing_from(sheet, first) else return false
  banks = [crossing[0], crossing[crossing.size - 1]]

  // Such a bridge would only clip a bulge in the river's side.
  if is_joined_by_land(sheet, banks[0], banks[1]) { return false }
  sheet.lay_road(crossing)
  for bank in banks {
    approach = way_out(sheet, edit rng, bank, crossing) else return false
    if approach.size > max_lane_length { return false }
    lay(edit sheet, approach)
  }

  true
}

fn is_joined_by_land(sheet: Chart, from: Point, to: Point) -> Bool {
  var is_reached = List.filled(grid.area, false), waiting: List<Point> = [from]
  while waiting.pop() is some(here) {
    if here == to { return true }
    for direction in Direction.all {
      next = here.step(direction) else continue
      if sheet.at(next).ground.is_water or is_reached[next.index()] { continue }
      is_reached[next.index()] = true
      waiting.push(next)
    }
  }

  false
}

// The shortest straight way over the river at this square, from bank to bank. It's none unless the
// square is at its north or west end, and both banks are clear.
pub fn crossing_from(sheet: Chart, first: Point) -> List<Point>? {
  if sheet.at(first).ground is not :river { return none }
  crossing = try [Direction.east, :south]
    .filter_map(way => across(sheet, first, way))
    .min_by(line => line.size)
  banks = [crossing[0], crossing[crossing.size - 1]]
  is_clear = crossing.all(point => sheet.is_bare(point))
    and banks.all(bank => sheet.at(bank).ground is :field | :wood)
  if crossing[1] == first and is_clear { crossing } else { none }
}

// The run of river through a square, and the square past each end of it.
fn across(sheet: Chart, through: Point, way: Direction) -> List<Point>? {
  var here = through
  while sheet.at(here).ground is :river { here = try here.step(way.opposite()) }
  var line: List<Point> = [here]
  loop {
    here = try here.step(way)
    line.push(here)
    if sheet.at(here).ground is not :river { return line }
  }
}

// Whether `point` is well past `village`, for someone who came from `behind`.
fn is_beyond(village: Point, behind: Point, point: Point) -> Bool {
  ahead =
    (point.x - village.x) * (village.x - behind.x) + (point.y - village.y) * (village.y - behind.y)
  ahead > 0 and point.distance(village) >= 4
}

fn is_joinable(sheet: Chart, point: Point) -> Bool {
  sheet.has_road(point) or sheet.has_kind(point, :village)
}

fn way_off(sheet: Chart, point: Point) -> Direction? {
  if not sheet.is_bare(point) { return none }
  try Direction.all.first_where(side => point.step(side) is none)
}

// A lane that ends at the edge of the sheet carries on off it.
fn lay(edit sheet: Chart, route: [Point]) {
  end = route[route.size - 1]
  if way_off(sheet, end) is some(side) { sheet.at(end).roads[Int(side)] = true }
  sheet.lay_road(route)
}

// A road to the nearest other one that isn't in `except`, or off the sheet if there's none in those
// parts.
fn way_out(sheet: Chart, edit rng: Rng, from: Point, except: [Point]) -> List<Point>? {
  lane(sheet, edit rng, from, point => is_joinable(sheet, point) and not except.has(point))
    else lane(sheet, edit rng, from, point => way_off(sheet, point) is not none)
}

// A new road, which doesn't touch another until it reaches its goal.
fn lane(
  sheet: Chart,
  edit rng: Rng,
  from: Point,
  is_goal: readonly fn(Point) -> Bool,
) -> List<Point>? {
  roughness = routes.roughness(edit rng, 20)
  routes.cheapest(
    from,
    turn_cost,
    point => point != from and is_goal(point),
    (here, direction) => {
      to = try next_square(sheet, here, direction)
      if is_joinable(sheet, to) and not is_goal(to) { return none }
      Leg { to, cost: effort(sheet, here, to) + roughness[to.index()] }
    },
  )
}

// A road goes straight across a stream, and never into open water or a building.
fn next_square(sheet: Chart, here: Point, direction: Direction) -> Point? {
  var next = try here.step(direction)
  if sheet.has_stream(next) and sheet.can_cross(next, direction) { next = try next.step(direction) }
  is_blocked =
    sheet.is_wet(next) or (sheet.at(next).feature is some(feature) and feature.kind is not :village)
  if is_blocked { none } else { next }
}

fn effort(sheet: Chart, from: Point, to: Point) -> Int {
  going = match sheet.at(to).ground {
    :marsh => 80
    :wood => 16
    else => 10
  }

  slope = (sheet.at(to).height - sheet.at(from).height).abs()

  // Roads that ran side by side would be hard to tell apart, and one along the edge looks odd.
  crowding = Direction.all.count(side => to.step(side) is some(next) and sheet.has_road(next))
  hugging = if to.is_inside(2) { 0 } else { 30 }
  going * from.distance(to) + 14 * slope + 30 * crowding + hugging
}
