// The state of the interface, and what the player can do to it.
import ./chart { Chart }
import ./forger
import ./game { Game }
import ./grid { Point }
import ./viewport { Viewport }

pub type Mode = exploring | reading

pub data App {
  sheet_number: u64,
  game: Game,
  viewport: Viewport = Viewport {},
  mode: Mode = :exploring,
  handbook_page: Size = 0,
}

pub fn App.new(sheet_number: u64) -> App {
  App { sheet_number, game: Game(forger.deal(sheet_number)) }
}

// A random number is kept short, so that it's easy to pass on to a friend.
pub fn random_sheet_number() -> u64 { u64(1 + Random.below(999_999)) }

pub fn App.sheet(self) -> read Chart { @game.puzzle.chart }

// Moves the cursor to the next feature of the tour, or to the one before.
pub fn App.visit(edit self, is_forward: Bool = true) {
  var stops = @sheet().features().map(((at, _)) => at).sorted_by(at => tour_order(at))
  if not is_forward { stops.reverse() }
  here = tour_order(@viewport.cursor)
  ahead =
    stops.first_where(at => if is_forward { tour_order(at) > here } else { tour_order(at) < here })
  @viewport.cursor = ahead else stops.first() else return
}

// The tour snakes across the sheet in bands, so that each stop is near the last.
fn tour_order(at: Point) -> (Int, Int, Int) {
  band = at.y / 10
  (band, if band % 2 == 0 { at.x } else { -at.x }, at.y)
}
