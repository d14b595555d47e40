// What the programs in this folder share: the sheets that they look at, and how they report.
import parallel
import /src/chart { Chart }
import /src/game { Game }
import /src/grades { Grade }
import /src/puzzle { Fake }

// The sample is the sheets from 1 to this number, at each grade.
pub const sheet_count = 1000

// A sheet with its answers, as a player learns them by giving up.
pub data Solved { number: u64, chart: Chart, fakes: List<Fake> }

fn solve(number: u64, grade: Grade) -> Solved {
  var dealt = Game.deal(number, grade)
  dealt.give_up()
  Solved { number, chart: dealt.sheet(), fakes: dealt.revealed() }
}

// Deals the sample at one grade, on every core, and returns what's measured of each sheet in order.
pub fn measure_each<T: Owned>(grade: Grade, measure: pure fn(Solved) -> T) -> List<T> {
  parallel.filled_by(sheet_count, index => measure(solve(u64(index + 1), grade)))
}

// Something that was measured, in words, and whether it's as it should be.
pub data Finding { text: Text, is_ok: Bool }

// Prints the findings at each grade, with the failures last, and returns the program's exit code.
pub fn report(findings_at: fn(Grade) -> List<Finding>) -> u8 {
  var findings = List<(Grade, Finding)>()
  for grade in Grade.all {
    for finding in findings_at(grade) { findings.push((grade, finding)) }
  }

  for (grade, finding) in findings.sorted_by(((_, finding)) => not finding.is_ok) {
    Console.print("{if finding.is_ok { "ok" } else { "FAILED" }}: {grade}: {finding.text}")
  }

  if findings.all(((_, finding)) => finding.is_ok) { 0 } else { 1 }
}
