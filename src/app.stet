// The state of the interface, and what the player can do to it.
import random
import ./chart { Chart }
import ./country
import ./viewport { Viewport }

pub data App { sheet_number: u64, chart: Chart, viewport: Viewport = Viewport {} }

pub fn App.new(sheet_number: u64) -> App {
  var rng = random.new(sheet_number)
  App { sheet_number, chart: country.grow(edit rng) }
}

// A random number is kept short, so that it's easy to pass on to a friend.
pub fn random_sheet_number() -> u64 { u64(1 + Random.below(999_999)) }
