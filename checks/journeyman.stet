// Checks that sheets 1 to 1,000 are still the ones that players know by those numbers.
import fnv
import parallel
import /src/game { Game }
import /src/grid

// This was taken before there were grades. It covers every square, name and fake.
const known_fingerprint: u64 = 8971017227048108025

fn fingerprint(sheet_number: u64) -> u64 {
  var dealt = Game.deal(sheet_number)
  dealt.give_up()
  squares = grid.all_points().map(at => dealt.sheet().at(at))
  fnv.hash_64("{squares}{dealt.revealed()}")
}

fn main() -> u8 {
  found = fnv.hash_64("{parallel.filled_by(1000, index => fingerprint(u64(index + 1)))}")
  if found == known_fingerprint { return 0 }
  Console.print("FAILED: a sheet has changed, and their fingerprint is now {found}")
  1
}
