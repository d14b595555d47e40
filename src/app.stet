// The state of the interface, and what the player can do to it.
import ./chart { Chart }
import ./forger
import ./viewport { Viewport }

pub data App { sheet_number: u64, chart: Chart, viewport: Viewport = Viewport {} }

pub fn App.new(sheet_number: u64) -> App {
  App { sheet_number, chart: forger.deal(sheet_number).chart }
}

// A random number is kept short, so that it's easy to pass on to a friend.
pub fn random_sheet_number() -> u64 { u64(1 + Random.below(999_999)) }
