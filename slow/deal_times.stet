// Times the deal of sheets 1 to 5,000 at each grade, and of the largest number. It takes a few
// minutes, on a machine that's otherwise idle:
//
//     stet build slow/deal_times.stet -o tmp/deal_times && tmp/deal_times
import /src/game { Game }
import /src/grades { Grade }

fn time_to_deal(sheet_number: u64, grade: Grade) -> Duration {
  start = Clock.monotonic()
  dealt = Game.deal(sheet_number, grade)
  if dealt.sheet().features().is_empty() { panic("the sheet is blank") }
  Clock.monotonic() - start
}

fn main() -> u8 {
  numbers = List.filled_by(5000, index => u64(index + 1)) + [u64.max_value()]
  var are_all_quick = true
  for grade in Grade.all {
    times = numbers.map(number => (time_to_deal(number, grade), number))
    (longest, number) = times.max() else panic("there are some")
    Console.print("{grade}: the slowest deal is sheet {number}, at {longest.ms()} ms")
    if longest >= 1s { are_all_quick = false }
  }

  if are_all_quick { 0 } else { 1 }
}
