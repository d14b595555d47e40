// Finds a course for a stream.
import random { Rng }
import ./chart { Chart }
import ./grid { Direction, Point }
import ./routes { Leg }

const min_length = 6

// Returns the squares from the spring to the water or stream that it runs into.
pub fn downhill_course(sheet: Chart, edit rng: Rng, spring: Point) -> List<Point>? {
  roughness = routes.roughness(edit rng, 40)
  course = try routes.cheapest(
    spring,
    0,
    point => sheet.is_wet(point),
    (here, direction) => {
      to = try next_square(sheet, here, direction)
      if sheet.at(to).height > sheet.at(here).height { return none }
      Leg { to, cost: 2 * sheet.at(to).height + roughness[to.index()] }
    },
  )
  if course.size > min_length { course } else { none }
}

fn next_square(sheet: Chart, here: Point, direction: Direction) -> Point? {
  next = try here.step(direction)
  if sheet.at(next).feature is none { next } else { none }
}
