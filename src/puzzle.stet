// A chart and its answers, which are known to agree.
import ./chart { Chart }
import ./customs { Custom, breaks }
import ./grid { Point }

pub const fake_count = 5

// A planted feature, and the custom that gives it away.
pub data Fake { at: Point, custom: Custom }

pub type Puzzle { pub readonly chart: Chart, pub readonly fakes: List<Fake> }
  // Each fake breaks its custom, and nothing else on the chart breaks any.
  claim every at: Point, custom: Custom {
    breaks(@chart, at, custom) == @fakes.has(Fake { at, custom })
  }
  // There are five fakes, and each is listed with just one custom.
  claim @fakes.size == fake_count
  claim every i in 0..@fakes.size {
    every j in 0..i { @fakes[i].at != @fakes[j].at }
  }

// Returns none unless the fakes are exactly what's wrong with the chart.
pub fn Puzzle.of(take sheet: Chart, take fakes: List<Fake>) -> Puzzle? {
  claim if result is some(made) { identical(made.chart, sheet) and made.fakes == fakes }

  if fakes.size != fake_count { return none }
  for i, fake in fakes {
    if fakes[..i].any(earlier => earlier.at == fake.at) { return none }
  }

  if not grid.all_points().all(at => agrees_at(sheet, fakes, at)) { return none }
  Puzzle { chart: sheet, fakes }
}

fn agrees_at(sheet: Chart, fakes: [Fake], at: Point) -> Bool {
  claim result
    == every custom: Custom { breaks(sheet, at, custom) == fakes.has(Fake { at, custom }) }

  Custom.all.all(custom => breaks(sheet, at, custom) == fakes.has(Fake { at, custom }))
}

pub fn Puzzle.fake_at(self, at: Point) -> Fake? { try @fakes.first_where(fake => fake.at == at) }
