// Checks that sheets 1 to 1,000 at each grade are still the ones that players know.
import fnv
import parallel
import /src/game { Game }
import /src/grades { Grade }
import /src/grid

// These cover every square, name and fake.
table known_fingerprint(grade: Grade) -> u64 {
  :apprentice => 1458819050457292193
  :journeyman => 6977993823636665805
  :master     => 16452144030947578051
}

fn fingerprint(sheet_number: u64, grade: Grade) -> u64 {
  var dealt = Game.deal(sheet_number, grade)
  dealt.give_up()
  squares = grid.all_points().map(at => dealt.sheet().at(at))
  fnv.hash_64("{squares}{dealt.revealed()}")
}

// Prints what it finds.
fn is_unchanged(grade: Grade) -> Bool {
  found = fnv.hash_64("{parallel.filled_by(1000, index => fingerprint(u64(index + 1), grade))}")
  if found == known_fingerprint(grade) { return true }
  Console.print("FAILED: {grade}: a sheet has changed, and their fingerprint is now {found}")
  false
}

fn main() -> u8 {
  if Grade.all.map(grade => is_unchanged(grade)).has(false) { 1 } else { 0 }
}
