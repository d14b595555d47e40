// Grows the bare land: a coast, two rivers, a few lakes, and the hills, woods and marshes between.
import math { pi }
import random { Rng }
import shading
import ./chart { Chart, Ground, Height, Square }
import ./grid { Direction, Point }

// The percentage of the land that's at or below each height, from 1 up.
const share_at_or_below = [15, 32, 48, 62, 74, 84, 92, 97, 100]

// Smooth random values from -1 to 1, whose bumps are about `scale` squares apart.
type Noise { x: F64, y: F64, scale: F64 }

fn Noise.new(edit rng: Rng, scale: F64) -> Noise {
  Noise { x: rng.float() * 500.0, y: rng.float() * 500.0, scale }
}

fn Noise.sample(self, x: F64, y: F64) -> F64 {
  F64(shading.noise(shading.vec2(F32(@x + x / @scale), F32(@y + y / @scale)))) * 2.0 - 1.0
}

fn Noise.at(self, point: Point) -> F64 { @sample(F64(point.x), F64(point.y)) }

pub fn grow(edit rng: Rng) -> Chart {
  var land = Chart()
  inland = F64(rng.below(4)) * pi / 2.0 + (rng.float() - 0.5) * 0.6
  flood_coast(edit land, edit rng, inland)
  for side in [-1.0, 1.0] { cut_river(edit land, edit rng, inland, side) }
  for _ in 0..rng.between(2, 3) { fill_lake(edit land, edit rng) }
  raise_hills(edit land, edit rng)
  cover_ground(edit land, edit rng)
  land
}

const middle_x = F64(grid.columns) / 2.0
const middle_y = F64(grid.rows) / 2.0

// How far the sheet reaches from its middle, along a bearing in radians.
fn extent(bearing: F64) -> F64 {
  min(middle_x / bearing.cos().abs(), middle_y / bearing.sin().abs())
}

fn flood_coast(edit land: Chart, edit rng: Rng, inland: F64) {
  bays = Noise(edit rng, 9.0)
  coves = Noise(edit rng, 4.0)
  for point in grid.all_points() {
    ahead = (F64(point.x) - middle_x) * inland.cos() + (F64(point.y) - middle_y) * inland.sin()
    shore = -0.74 * extent(inland) + 5.0 * bays.at(point) + 1.8 * coves.at(point)
    if ahead < shore { land.at(point) = Square { ground: :sea, height: 0 } }
  }
}

// Turns the fields within `radius` of a spot into water.
fn flood(edit land: Chart, x: F64, y: F64, radius: F64, water: Ground) {
  center = grid.point(x.to_int_clamped(0, grid.columns - 1), y.to_int_clamped(0, grid.rows - 1))
    else panic("it was clamped to the sheet")
  for point in center.around(4) {
    if land.at(point).ground is not :field { continue }
    if (F64(point.x) - x).hypot(F64(point.y) - y) < radius {
      land.at(point) = Square { ground: water, height: 0 }
    }
  }
}

// Walks a river upstream from the sea until it's off the far side. `side` is -1 or 1, for the left
// or right half of the coast.
fn cut_river(edit land: Chart, edit rng: Rng, inland: F64, side: F64) {
  bends = Noise(edit rng, 6.0)
  swells = Noise(edit rng, 5.0)
  along = inland + pi / 2.0
  offset = side * extent(along) * (0.42 + 0.1 * rng.float())
  var x = middle_x + offset * along.cos() - (extent(inland) + 6.0) * inland.cos()
  var y = middle_y + offset * along.sin() - (extent(inland) + 6.0) * inland.sin()
  for stride in 0..500 {
    walked = F64(stride) * 0.25

    // It's steered back as it strays, so that the two rivers stay apart.
    strayed = (x - middle_x) * along.cos() + (y - middle_y) * along.sin() - offset
    bearing = inland + 1.5 * bends.sample(walked, 0.0) - 0.14 * strayed
    x += 0.25 * bearing.cos()
    y += 0.25 * bearing.sin()

    // It narrows at intervals, so that there are places to bridge it.
    radius = 1.1 + 0.55 * (walked / 2.2).sin() + 0.6 * swells.sample(walked, 0.0)

    // Below a radius of 0.75, its squares might touch only at their corners.
    flood(edit land, x, y, max(0.75, radius), :river)
  }
}

fn fill_lake(edit land: Chart, edit rng: Rng) {
  sites = grid.all_points().filter(
    point => point.is_inside(6) and point.around(6).all(near => land.at(near).ground is :field)
  )
  center = rng.choice(sites) else return
  for _ in 0..4 {
    x = F64(center.x) + 3.0 * (rng.float() - 0.5)
    y = F64(center.y) + 3.0 * (rng.float() - 0.5)
    flood(edit land, x, y, 1.4 + 0.8 * rng.float(), :lake)
  }
}

// For each square, the number of steps to the nearest open water.
fn steps_to_water(land: Chart) -> List<Int> {
  var steps = List.filled(grid.area, grid.area), waiting = Deque<Point>()
  for point in land.points_where(square => square.ground.is_water) {
    steps[point.index()] = 0
    waiting.push_back(point)
  }

  while waiting.pop_front() is some(point) {
    for direction in Direction.all {
      next = point.step(direction) else continue
      if steps[next.index()] > steps[point.index()] + 1 {
        steps[next.index()] = steps[point.index()] + 1
        waiting.push_back(next)
      }
    }
  }

  steps
}

// The land rises away from the water. Heights go by rank, so every country has all nine.
fn raise_hills(edit land: Chart, edit rng: Rng) {
  ranges = Noise(edit rng, 10.0)
  knolls = Noise(edit rng, 4.5)
  steps = steps_to_water(land)
  lowest_first = land.points_where(square => not square.ground.is_water).sorted_by(point => {
    F64(min(steps[point.index()], 7)).sqrt() * (1.0 + 0.5 * ranges.at(point))
      + 0.75 * knolls.at(point)
  })

  for rank, point in lowest_first {
    percent = 100 * rank / lowest_first.size
    land.at(point).height = Height(1 + share_at_or_below.count(share => share <= percent))
  }
}

fn cover_ground(edit land: Chart, edit rng: Rng) {
  woods = Noise(edit rng, 5.0)
  damp = Noise(edit rng, 3.5)
  fringe = Noise(edit rng, 1.5)
  for point in land.points_where(square => square.ground is :field) {
    edit square = land.at(point)
    ragged = 0.15 * fringe.at(point)
    if square.height <= 2 and damp.at(point) + ragged > 0.42 {
      square.ground = :marsh
    } else if 2 <= square.height <= 6 and woods.at(point) + ragged > 0.4 {
      square.ground = :wood
    }
  }
}

test "a country has sea, rivers, woods, marshes and every height" {
  var rng = random.new(each(1..=20))
  land = grow(edit rng)
  for ground in [Ground.sea, :river, :wood, :marsh] {
    expect land.points_where(square => square.ground == ground).size >= 20
  }

  for height in 1..=9 {
    expect land.points_where(square => square.height == height).size >= 20
  }

  expect land.points_where(square => square.ground.is_water != (square.height == 0)).is_empty()
}
