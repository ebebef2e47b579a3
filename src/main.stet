// seat-the-relatives
//
// A deduction puzzle about kinship terms, which fills the terminal.
import cli
import io
import random
import screen_io { ScreenIo }
import terminal
import extra/term_ui as ui
import ./choice
import ./game { Game }
import ./level
import ./view

// Seat a wedding party on its family tree, from what the guests call each other.
data Options {
  level: level.Number = 1,  // the level to start at
  patterns: Text?,          // one pattern or two to practise, as in crow or crow,omaha
  seed: Int?,               // the same number gives the same puzzles
}

Options is cli.Cli {
  level as "-l --level N", patterns as "--patterns NAMES", seed as "--seed N"
}

const patterns_usage: LogLine = "--patterns takes one of eskimo, hawaiian, sudanese, iroquois, crow and omaha, or two different ones, as in crow,omaha"

// How long the program has to finish after a signal such as SIGTERM.
const time_to_stop = 5s

// Takes over the terminal, runs the view until it ends, and then puts the terminal back.
fn run_on_screen(edit played: Game) -> ui.Ending {
  (ending, received) = terminal.full_screen(time_to_stop, screen => with ScreenIo = screen.io() {
    ui.run(
      edit played,
      ui.Options { uses_mouse: false, uses_alt: false },
      (edit draft, edit provider) => with ui.View = edit provider { view.show(edit draft) },
    )
  })

  // If a signal stopped the program, it exits by that signal once main has returned.
  if received is some(signal) { Signals.exit_with_signal(signal) }
  ending
}

fn main() -> u8 {
  options = cli.read<Options>("seat-the-relatives") catch e { return cli.report(e) }
  chosen = if options.patterns is some(names) {
    choice.parse(names) else return cli.report(cli.invalid("seat-the-relatives", patterns_usage))
  } else {
    choice.usual_climb
  }

  rng = random.new(options.seed else Random.below(Int.max_value()))
  var played = Game.new(rng, level.numbered(options.level), chosen)
  ending = run_on_screen(edit played) catch e {
    return io.report(1, "seat-the-relatives: can't use the terminal: {e}")
  }

  match ending {
    :quit => 0
    :interrupted => 130  // as a shell reports Ctrl-C
  }
}
