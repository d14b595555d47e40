// Checks that sheets 1 to 1,000 at each grade are still the ones that players know.
import fnv
import /src/grades { Grade }
import /src/grid
import ./sample { Finding, Solved }

// These cover every square, name and fake.
table known_fingerprint(grade: Grade) -> u64 {
  :apprentice => 1458819050457292193
  :journeyman => 6977993823636665805
  :master     => 16452144030947578051
}

fn fingerprint(solved: Solved) -> u64 {
  squares = grid.all_points().map(at => solved.chart.at(at))
  fnv.hash_64("{squares}{solved.fakes}")
}

fn findings_at(grade: Grade) -> List<Finding> {
  found = fnv.hash_64("{sample.measure_each(grade, fingerprint)}")
  known = known_fingerprint(grade)
  [Finding { text: "the sheets' fingerprint is {found}, and was {known}", is_ok: found == known }]
}

fn main() -> u8 { sample.report(findings_at) }
