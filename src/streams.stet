// Finds a course for a stream.
import random { Rng }
import ./chart { Chart }
import ./customs { Custom, touching }
import ./fairness { min_rise }
import ./grid { Direction, Point }
import ./routes { Leg }

const min_length = 6

// Returns the squares from the spring to the water or stream that it runs into. A stream that's to
// break a custom needs help to do so, and is led over a rise or cut short on dry land.
pub fn find_course(sheet: Chart, edit rng: Rng, spring: Point, breaking: [Custom]) -> List<Point>? {
  must_climb = breaking.has(:downhill)
  var course = try run_to_water(sheet, edit rng, spring, may_climb: must_climb)
  if must_climb and sheet.total_rise(course) < min_rise { return none }
  if breaking.has(:outfall) {
    course.truncate(1 + try course.find_last_where(point => is_plainly_dry(sheet, point)))
  }

  if course.size > min_length { course } else { none }
}

fn run_to_water(
  sheet: Chart,
  edit rng: Rng,
  spring: Point,
  may_climb: Bool = false,
) -> List<Point>? {
  roughness = routes.roughness(edit rng, 40)
  routes.cheapest(
    spring,
    0,
    point => sheet.is_wet(point),
    (here, direction) => {
      to = try next_square(sheet, here, direction)
      if may_climb { return Leg { to, cost: roughness[to.index()] } }
      if sheet.at(to).height > sheet.at(here).height { return none }
      Leg { to, cost: 2 * sheet.at(to).height + roughness[to.index()] }
    },
  )
}

// A stream goes straight across a road, and around everything that's built.
fn next_square(sheet: Chart, here: Point, direction: Direction) -> Point? {
  var next = try here.step(direction)
  if sheet.has_road(next) and sheet.can_cross(next, direction) { next = try next.step(direction) }
  if sheet.at(next).feature is none and not sheet.has_road(next) { next } else { none }
}

// A stream that ended here couldn't be taken to reach water or a marsh, or to run off the sheet.
fn is_plainly_dry(sheet: Chart, point: Point) -> Bool {
  point.is_inside(1) and not sheet.has_road(point) and point.around(touching).all(near => {
    not sheet.is_wet(near) and sheet.at(near).ground is not :marsh
  })
}
