// seedlings [--puzzle N]
//
// Plays the game on the terminal until the player quits.
import cli
import io
import screen_io { ScreenIo }
import terminal
import extra/term_ui as ui
import ./app { App }
import ./evidence { Evidence }
import ./games { Game, Outcome }
import ./palette { Palette, TerminalPalette }
import ./puzzles { Puzzle }
import ./view

// The hidden counts are only read to show a parent's flower, to grow seedlings, and for the
// outcome, which doesn't exist until the final choice. Nothing else may look at them, or at the
// true odds.
claim never uses Puzzle.plant except [Game.bloom, Game.sow, Outcome.copies]
claim never uses Puzzle.odds except [Game.outcome, Outcome.odds]

// The evidence is only weighed for a standing, or for a page that the game lets the player see.
claim never uses Evidence.each_column except [Game.standing, Game.page]

// What the Seedlings Reveal: work out six dahlias' hidden genes from their seedlings.
data Options {
  puzzle: Size?,  // play puzzle N, and not a random one
}

Options is cli.Cli { puzzle as "--puzzle N" }

// How long the program has to finish after a signal such as SIGTERM.
const time_to_stop = 5s

// Takes over the terminal, runs the view until it ends, and then puts the terminal back.
fn run_on_screen(edit state: App) -> ui.Ending {
  (ending, received) = terminal.full_screen(time_to_stop, screen => with ScreenIo = screen.io() {
    colors = TerminalPalette { support: ScreenIo.palette() }
    ui.run(
      edit state,
      ui.Options { uses_mouse: false, uses_alt: false },
      (edit draft, edit provider) => with ui.View = edit provider, Palette = colors {
        view.show(edit draft)
      },
    )
  })

  // If a signal stopped the program, it exits by that signal once main has returned.
  if received is some(signal) { Signals.exit_with_signal(signal) }
  ending
}

fn main() -> u8 {
  options = cli.read<Options>("seedlings") catch e { return cli.report(e) }
  var state = App.new(options.puzzle else app.random_number())
  state.dialog = :help
  ending = run_on_screen(edit state) catch e {
    return io.report(1, "seedlings: can't use the terminal: {e}")
  }

  match ending {
    :quit => 0
    :interrupted => 130  // as a shell reports Ctrl-C
  }
}
