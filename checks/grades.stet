// Deals sheets 1 to 1,000 at each grade, and checks that the grades differ only as they should.
//
// It measures each feature for itself, by the words of NOTES.md, and doesn't ask the game's judge.
import parallel
import /src/chart { Chart }
import /src/customs { Custom }
import /src/game { Game }
import /src/grades { Grade }
import /src/grid { Point }
import /src/puzzle { Fake }

const sheet_count = 1000

// How many squares away the nearest such square is, if there's one on the sheet.
fn nearest(from: Point, is_wanted: fn(Point) -> Bool) -> Int? {
  try grid.all_points().filter(point => is_wanted(point)).map(point => from.distance(point)).min()
}

fn nearest_landmark(sheet: Chart, village: Point) -> Int? {
  name = sheet.feature(village).name
  nearest(village, point => {
    square = sheet.at(point)
    (name.ends_with("wood") and square.ground is :wood)
      or (name.ends_with("beck") and sheet.has_stream(point))
      or (name.ends_with("bank") and square.ground is :river)
      or (name.ends_with("mere") and square.ground is :lake)
      or (name.ends_with("haven") and square.ground is :sea)
      or (name.ends_with("fen") and square.ground is :marsh)
      or (name.ends_with("bridge") and sheet.has_bridge(point))
      or (name.ends_with("fell") and square.height >= 7)
  })
}

// How far an offshoot is above or below its village, or none if it isn't an offshoot.
fn height_gap(sheet: Chart, village: Point) -> Int? {
  older = try sheet.find(try sheet.feature(village).name.cut(' ').1)
  (sheet.at(village).height - sheet.at(older).height).abs()
}

fn is_near_miss(sheet: Chart, fake: Fake) -> Bool {
  at = fake.at
  course = sheet.course(at)
  heights = course.map(point => Int(sheet.at(point).height))
  match fake.custom {
    :downhill =>
      List.filled_by(course.size - 1, i => max(heights[i + 1] - heights[i], 0)).sum() == 2
    :outfall => nearest(course[course.size - 1], point => sheet.at(point).ground.is_water) == 2
    :narrows => sheet.deck(at).size == 3
    :naming => nearest_landmark(sheet, at) == 4
    :upper_nether => height_gap(sheet, at) is some(0 | 1)
    :millrace =>
      nearest(at, point => sheet.has_stream(point) or sheet.at(point).ground is :river) == 2
    :fork => nearest(at, point => sheet.road_count(point) >= 3) == 2
    :summit => at.around(3).map(point => Int(sheet.at(point).height)).max() == heights[0] + 1
    :firm_ground => not grid.Direction.all.any(side => {
      at.step(side) is some(next) and sheet.at(next).ground is :marsh
    })
  }
}

// What's measured of one sheet. The last two are of its real villages and offshoots.
type Survey {
  broken: Set<Custom>,
  near_misses: Int,
  landmark_distances: List<Int?>,
  height_gaps: List<Int>,
}

fn survey(sheet_number: u64, grade: Grade) -> Survey {
  var dealt = Game.deal(sheet_number, grade)
  dealt.give_up()
  (sheet, fakes) = (dealt.sheet(), dealt.revealed())
  villages = grid.all_points().filter(at => {
    sheet.has_kind(at, :village) and not fakes.any(fake => fake.at == at)
  })

  Survey {
    broken: Set.of(fakes.map(fake => fake.custom)),
    near_misses: fakes.count(fake => is_near_miss(sheet, fake)),
    landmark_distances: villages.map(at => nearest_landmark(sheet, at)),
    height_gaps: villages.filter_map(at => height_gap(sheet, at)),
  }
}

type Finding { text: Text, is_right: Bool }

fn near_misses(grade: Grade, sheets: [Survey]) -> Finding {
  count = sheets.sum(sheet => sheet.near_misses)
  Finding {
    text: "{grade}: {count} fakes are near misses",
    is_right: match grade {
      :apprentice => count == 0
      // This is the ticket's count of the old sheets, which checks how they're measured here.
      :journeyman => sheets[..200].count(sheet => sheet.near_misses == 5) == 3
      :master => count == 5 * sheet_count
    },
  }
}

fn customs_broken(grade: Grade, sheets: [Survey]) -> List<Finding> {
  Custom.all.map(custom => {
    count = sheets.count(sheet => sheet.broken.has(custom))
    Finding { text: "{grade}: {count} sheets break {custom}", is_right: count >= 300 }
  })
}

// If nothing real came close to a limit, whatever did would be a fake.
fn close_calls(grade: Grade, sheets: [Survey]) -> Finding {
  distances = sheets.flat_map(sheet => sheet.landmark_distances)
  gaps = sheets.flat_map(sheet => sheet.height_gaps)
  at_three = 100 * distances.count(distance => distance == 3) / distances.size
  by_one = 100 * gaps.count(gap => gap == 1) / gaps.size
  Finding {
    text: "{grade}: {at_three}% of real villages and {by_one}% of real offshoots are at the limit",
    is_right: at_three >= 25 and by_one >= 25,
  }
}

fn likeness(grades: (Grade, Grade), first: [Survey], second: [Survey]) -> Finding {
  count = List.filled_by(sheet_count, i => first[i].broken == second[i].broken).count(same => same)
  Finding { text: "{grades}: {count} numbers break the same customs", is_right: count < 100 }
}

fn main() -> u8 {
  by_grade = Grade.all.map(grade => {
    parallel.filled_by(sheet_count, index => survey(u64(index + 1), grade))
  })

  var findings = List<Finding>()
  for i, grade in Grade.all {
    sheets = by_grade[i]
    findings.append([near_misses(grade, sheets), close_calls(grade, sheets[..200])])
    findings.append(customs_broken(grade, sheets))
    for j in 0..i {
      findings.push(likeness((Grade.all[j], grade), by_grade[j], sheets))
    }
  }

  for finding in findings.sorted_by(finding => not finding.is_right) {
    Console.print("{if finding.is_right { "ok" } else { "FAILED" }}: {finding.text}")
  }

  if findings.all(finding => finding.is_right) { 0 } else { 1 }
}
