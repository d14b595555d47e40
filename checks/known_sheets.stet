// Checks that sheets 1 to 1,000 at each grade are still the ones that players know.
import fnv
import parallel
import /src/game { Game }
import /src/grades { Grade }
import /src/grid

// By grade, the sheets that the ticket lets change: those with its fault 2, 4 or 5.
const faulty: List<List<u64>> = [
  [
    16, 26, 36, 39, 64, 67, 83, 109, 137, 151, 164, 201, 208, 210, 231, 240, 242, 259, 268, 270,
    271, 284, 290, 338, 353, 363, 367, 404, 418, 421, 423, 446, 471, 472, 478, 506, 512, 528, 541,
    542, 548, 582, 586, 658, 663, 667, 677, 694, 727, 750, 761, 780, 792, 795, 802, 813, 819, 829,
    849, 867, 879, 889, 891, 902, 943, 948, 967,
  ],
  [
    11, 17, 22, 28, 31, 71, 120, 129, 134, 136, 141, 142, 147, 169, 170, 225, 237, 241, 243, 259,
    266, 275, 282, 293, 296, 301, 307, 310, 346, 350, 380, 409, 412, 428, 440, 447, 452, 470, 479,
    482, 490, 495, 501, 511, 512, 530, 546, 551, 615, 625, 630, 631, 647, 649, 653, 660, 678, 688,
    692, 720, 725, 749, 764, 768, 781, 795, 813, 818, 836, 850, 852, 896, 907, 931, 939, 974, 975,
    982, 983, 1000,
  ],
  [
    9, 32, 38, 63, 65, 74, 85, 89, 90, 108, 117, 123, 149, 160, 162, 168, 183, 209, 218, 220, 226,
    227, 232, 248, 250, 255, 260, 262, 276, 280, 289, 291, 298, 300, 306, 308, 320, 337, 355, 360,
    372, 376, 399, 418, 447, 450, 485, 499, 503, 512, 516, 521, 533, 570, 573, 576, 582, 595, 624,
    640, 647, 648, 669, 688, 689, 704, 712, 719, 725, 726, 729, 734, 738, 742, 748, 774, 796, 799,
    816, 824, 826, 842, 872, 881, 883, 889, 898, 899, 922, 928, 929, 932, 935, 960, 995,
  ],
]

// These cover every square, name and fake.
table known_fingerprint(grade: Grade) -> u64 {
  :apprentice => 4792412529608484428
  :journeyman => 11701586812888401966
  :master     => 15612082236531523496
}

fn fingerprint(sheet_number: u64, grade: Grade) -> u64 {
  if faulty[Int(grade)].has(sheet_number) { return 0 }
  var dealt = Game.deal(sheet_number, grade)
  dealt.give_up()
  squares = grid.all_points().map(at => dealt.sheet().at(at))
  fnv.hash_64("{squares}{dealt.revealed()}")
}

// Prints what it finds.
fn is_unchanged(grade: Grade) -> Bool {
  found = fnv.hash_64("{parallel.filled_by(1000, index => fingerprint(u64(index + 1), grade))}")
  if found == known_fingerprint(grade) { return true }
  Console.print("FAILED: {grade}: a sheet has changed, and their fingerprint is now {found}")
  false
}

fn main() -> u8 {
  if Grade.all.map(grade => is_unchanged(grade)).has(false) { 1 } else { 0 }
}
