// Deals sheets 1 to 1,000 at each grade, and checks that the grades differ only as they should.
//
// It measures each feature for itself, by the words of NOTES.md, and doesn't ask the game's judge.
import /src/chart { Chart }
import /src/customs { Custom }
import /src/grades { Grade }
import /src/grid { Point }
import /src/puzzle { Fake }
import ./sample { Finding, Solved, sheet_count }

// How many squares away the nearest such square is, if there's one on the sheet.
fn nearest(from: Point, is_wanted: fn(Point) -> Bool) -> Int? {
  try grid.all_points().filter(point => is_wanted(point)).map(point => from.distance(point)).min()
}

fn nearest_landmark(sheet: Chart, village: Point) -> Int? {
  name = sheet.feature(village).name
  nearest(village, point => {
    square = sheet.at(point)
    (name.ends_with("wood") and square.ground is :wood)
      or (name.ends_with("beck") and sheet.has_stream(point))
      or (name.ends_with("bank") and square.ground is :river)
      or (name.ends_with("mere") and square.ground is :lake)
      or (name.ends_with("haven") and square.ground is :sea)
      or (name.ends_with("fen") and square.ground is :marsh)
      or (name.ends_with("bridge") and sheet.has_bridge(point))
      or (name.ends_with("fell") and square.height >= 7)
  })
}

// How far an offshoot is above or below its village, or none if it isn't an offshoot.
fn height_gap(sheet: Chart, village: Point) -> Int? {
  older = try sheet.find(try sheet.feature(village).name.cut(' ').1)
  (sheet.at(village).height - sheet.at(older).height).abs()
}

fn is_near_miss(sheet: Chart, fake: Fake) -> Bool {
  at = fake.at
  course = sheet.course(at)
  heights = course.map(point => Int(sheet.at(point).height))
  match fake.custom {
    :downhill =>
      List.filled_by(course.size - 1, i => max(heights[i + 1] - heights[i], 0)).sum() == 2
    :outfall => nearest(course[course.size - 1], point => sheet.at(point).ground.is_water) == 2
    :narrows => sheet.deck(at).size == 3
    :naming => nearest_landmark(sheet, at) == 4
    :upper_nether => height_gap(sheet, at) is some(0 | 1)
    :millrace =>
      nearest(at, point => sheet.has_stream(point) or sheet.at(point).ground is :river) == 2
    :fork => nearest(at, point => sheet.road_count(point) >= 3) == 2
    :summit => at.around(3).map(point => Int(sheet.at(point).height)).max() == heights[0] + 1
    :firm_ground => not grid.Direction.all.any(side => {
      at.step(side) is some(next) and sheet.at(next).ground is :marsh
    })
  }
}

// What's measured of one sheet. The last two are of its real villages and offshoots.
type Survey {
  number: u64,
  broken: Set<Custom>,
  near_misses: Int,
  landmark_distances: List<Int?>,
  height_gaps: List<Int>,
}

fn survey(solved: Solved) -> Survey {
  (sheet, fakes) = (solved.chart, solved.fakes)
  villages = grid.all_points().filter(at => {
    sheet.has_kind(at, :village) and not fakes.any(fake => fake.at == at)
  })

  Survey {
    number: solved.number,
    broken: Set.of(fakes.map(fake => fake.custom)),
    near_misses: fakes.count(fake => is_near_miss(sheet, fake)),
    landmark_distances: villages.map(at => nearest_landmark(sheet, at)),
    height_gaps: villages.filter_map(at => height_gap(sheet, at)),
  }
}

// A journeyman's fakes are near misses only by chance. Of her sheets 1 to 200, just these three
// have five. That's no rule of the game, but a known answer that tests `is_near_miss` above. It
// should change only along with the fingerprints in known_sheets.stet.
const all_near_by_chance: List<u64> = [41, 91, 162]

fn near_misses(grade: Grade, sheets: [Survey]) -> Finding {
  count = sheets.sum(sheet => sheet.near_misses)
  text = "{count} fakes are near misses"
  match grade {
    :apprentice => Finding { text, is_ok: count == 0 }
    :journeyman => {
      all_near = sheets[..200].filter(sheet => sheet.near_misses == 5).map(sheet => sheet.number)
      Finding {
        text: "{text}, including all five on {all_near}",
        is_ok: all_near == all_near_by_chance,
      }
    }
    :master => Finding { text, is_ok: count == 5 * sheet_count }
  }
}

fn customs_broken(sheets: [Survey]) -> List<Finding> {
  Custom.all.map(custom => {
    count = sheets.count(sheet => sheet.broken.has(custom))
    Finding { text: "{count} sheets break {custom}", is_ok: count >= 300 }
  })
}

// If nothing real came close to a limit, whatever did would be a fake.
fn close_calls(sheets: [Survey]) -> Finding {
  distances = sheets.flat_map(sheet => sheet.landmark_distances)
  gaps = sheets.flat_map(sheet => sheet.height_gaps)
  at_three = 100 * distances.count(distance => distance == 3) / distances.size
  by_one = 100 * gaps.count(gap => gap == 1) / gaps.size
  Finding {
    text: "{at_three}% of real villages and {by_one}% of real offshoots are at the limit",
    is_ok: at_three >= 25 and by_one >= 25,
  }
}

fn likeness(sheets: [Survey], other_grade: Grade, others: [Survey]) -> Finding {
  count = List.filled_by(sheet_count, i => sheets[i].broken == others[i].broken).count(same => same)
  Finding {
    text: "{count} numbers break the same customs for the {other_grade}",
    is_ok: count < 100,
  }
}

// Each grade is also compared with those before it.
fn findings_at(grade: Grade, by_grade: [List<Survey>]) -> List<Finding> {
  sheets = by_grade[Int(grade)]
  customs_broken(sheets)
    + [near_misses(grade, sheets), close_calls(sheets[..200])]
    + Grade.all[..Int(grade)].map(other => likeness(sheets, other, by_grade[Int(other)]))
}

fn main() -> u8 {
  by_grade = Grade.all.map(grade => sample.measure_each(grade, survey))
  sample.report(grade => findings_at(grade, by_grade))
}
