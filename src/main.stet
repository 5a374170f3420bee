// hedge [--garden NUMBER] [--rival gentle|cunning] [--match N]
//
// Plays The Hedge Grows Back on the terminal until the user quits.
import cli
import io
import screen_io { ScreenIo }
import terminal
import extra/term_ui as ui
import ./app { App }
import ./matches { Goal, Match }
import ./rival { Temper }
import ./view

// A race through a maze where every gap you cut makes another passage close.
data Options {
  garden: u64?,              // play this garden, and not a random one
  rival: Temper = :cunning,  // a gentle rival doesn't try to slow you down
  goal: Goal?,               // play until someone has won N races, going first by turns
}

Options is cli.Cli {
  garden as "--garden NUMBER", rival as "--rival", goal as "--match N"
}

// A random garden's number is short enough to note down.
const random_gardens = 1_000_000

// How long the program has to finish after a signal such as SIGTERM.
const time_to_stop = 5s

// Takes over the terminal, runs the view until it ends, and then puts the terminal back.
fn run_on_screen(edit state: App) -> ui.Ending {
  (ending, received) = terminal.full_screen(time_to_stop, screen => with ScreenIo = screen.io() {
    ui.run(edit state, (edit draft, edit provider) => with ui.View = edit provider {
      view.show(edit draft)
    })
  })

  // If a signal stopped the program, it exits by that signal once main has returned.
  if received is some(signal) { Signals.exit_with_signal(signal) }
  ending
}

fn main() -> u8 {
  options = cli.read<Options>("hedge") catch e { return cli.report(e) }
  garden = options.garden else u64(Random.below(random_gardens))
  var state = App.new(garden, options.rival, options.goal.map(goal => Match.new(goal)))
  ending = run_on_screen(edit state) catch e {
    return io.report(1, "hedge: can't use the terminal: {e}")
  }

  match ending {
    :quit => 0
    :interrupted => 130  // as a shell reports Ctrl-C
  }
}
