// last-good-keys [ROUND] [--level N]
//
// Runs the puzzle on the terminal until the player quits.
import cli
import io
import screen_io { ScreenIo }
import terminal
import extra/term_ui as ui
import ./app { App }
import ./round { Level, Round }
import ./view

// Fetch a stockroom's orders on a keyboard whose letters wear out.
data Options {
  round: u32?,       // play this round first, and not a random one
  level: Level = 1,  // how hard it is
}

Options is cli.Cli { round as "ROUND", level as "--level N" }

// How long the program has to finish after a signal such as SIGTERM.
const time_to_stop = 5s

// The first round is picked from this many, so that its number is short enough to pass on.
const first_round_numbers = 100_000

// Esc and a quick letter are two keys here, and not Alt.
const screen_options = ui.Options { uses_mouse: false, uses_alt: false }

// Takes over the terminal, runs the view until it ends, and then puts the terminal back.
fn run_on_screen(edit app: App) -> ui.Ending {
  (ending, received) = terminal.full_screen(time_to_stop, screen => with ScreenIo = screen.io() {
    ui.run(edit app, screen_options, (edit draft, edit provider) => with ui.View = edit provider {
      view.show(edit draft)
    })
  })

  // If a signal stopped the program, it exits by that signal once main has returned.
  if received is some(signal) { Signals.exit_with_signal(signal) }
  ending
}

fn main() -> u8 {
  options = cli.read<Options>("last-good-keys") catch e { return cli.report(e) }
  number = options.round else u32(Random.below(first_round_numbers))
  var app = App.new(Round.new(number, options.level))
  app.open_help()
  ending = run_on_screen(edit app) catch e {
    return io.report(1, "last-good-keys: can't use the terminal: {e}")
  }

  match ending {
    :quit => 0
    :interrupted => 130  // as a shell reports Ctrl-C
  }
}
