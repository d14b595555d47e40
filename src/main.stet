// village [--sheet N] [--grade GRADE]
//
// The Village That Isn't: a map-reading game that fills the terminal.
import cli
import io
import screen_io { ScreenIo }
import terminal
import extra/term_ui as ui
import ./app { App }
import ./grades { Grade }
import ./view

// Find the false features that a cartographer has planted on a map.
data Options {
  sheet: u64?,                 // play the sheet with this number, and not a random one
  grade: Grade = :journeyman,  // how hard the survey is
}

Options is cli.Cli { sheet as "--sheet N", grade as "--grade" }

// How long the program has to finish after a signal such as SIGTERM.
const time_to_stop = 5s

// Takes over the terminal, runs the view until it ends, and then puts the terminal back.
fn run_on_screen(edit state: App) -> ui.Ending {
  // Sixteen colors are too few: a marsh's mark would be the same color as its background.
  supported = terminal.palette(:output)
  options = ui.Options {
    uses_mouse: false,
    palette: if supported is :ansi16 { :no_color } else { supported },
  }

  (ending, received) = terminal.full_screen(time_to_stop, screen => with ScreenIo = screen.io() {
    ui.run(edit state, options, (edit draft, edit provider) => with ui.View = edit provider {
      view.show(edit draft)
    })
  })

  // If a signal stopped the program, it exits by that signal once main has returned.
  if received is some(signal) { Signals.exit_with_signal(signal) }
  ending
}

fn main() -> u8 {
  options = cli.read<Options>("village") catch e { return cli.report(e) }
  var state = App(options.sheet else app.random_sheet_number(), options.grade)
  state.open_handbook()  // A new player needs to be told what to do.
  ending = run_on_screen(edit state) catch e {
    return io.report(1, "village: can't use the terminal: {e}")
  }

  match ending {
    :quit => 0
    :interrupted => 130  // as a shell reports Ctrl-C
  }
}
