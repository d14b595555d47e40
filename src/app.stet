// The state of the interface, and what the player can do to it.
import ./chart { Chart }
import ./forger
import ./game { Game }
import ./viewport { Viewport }

pub type Mode = exploring | reading

pub data App {
  sheet_number: u64,
  game: Game,
  viewport: Viewport = Viewport {},
  mode: Mode = :exploring,
  handbook_page: Size = 0,
}

pub fn App.new(sheet_number: u64) -> App {
  App { sheet_number, game: Game(forger.deal(sheet_number)) }
}

// A random number is kept short, so that it's easy to pass on to a friend.
pub fn random_sheet_number() -> u64 { u64(1 + Random.below(999_999)) }

pub fn App.sheet(self) -> read Chart { @game.puzzle.chart }
