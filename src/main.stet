// hedge [--garden NUMBER] [--rival gentle|cunning] [--match N] [--save FILE]
//
// Plays The Hedge Grows Back on the terminal until the user quits.
import cli
import io
import screen_io { ScreenIo }
import system { FsError }
import terminal
import extra/term_ui as ui
import ./app { App }
import ./interface
import ./matches { Goal, Match }
import ./rival { Temper }
import ./saving { Damage, SaveFile }

// Every write takes its turn with other runs, and is shown what it would replace.
claim never uses files except [files.read, io.update]

// A race through a maze where every gap you cut makes another passage close.
data Options {
  garden: u64?,     // play this garden, and not a random one
  rival: Temper?,   // the default, cunning, tries to slow you down
  goal: Goal?,      // play until someone has won N races, going first by turns
  save: cli.File?,  // keep every move in FILE, and resume from it if it exists
}

Options is cli.Cli {
  garden as "--garden NUMBER", rival as "--rival", goal as "--match N", save as "--save FILE"
}

// A random garden's number is short enough to note down.
const random_gardens = 1_000_000

// How long the program has to finish after a signal such as SIGTERM.
const time_to_stop = 5s

data Sitting { state: App, file: SaveFile? = none }

// An option that isn't what a file began with.
table DifferentOption | flag: LogLine {
  garden              | "--garden"
  rival               | "--rival"
  goal                | "--match"
}

fn begin(options: Options) -> App {
  garden = options.garden else u64(Random.below(random_gardens))
  App.new(garden, options.rival else :cunning, options.goal.map(goal => Match.new(goal)))
}

fn begin_or_resume(options: Options, path: Path) -> Sitting {
  // A file that exists is only read, whether it's resumed or refused.
  claim before SaveFile.create(made, _) { SaveFile.resume(made) returned none }
  claim never uses files except [files.read, SaveFile.create]

  if resume(options, path) is some(resumed) { return resumed }
  if begin_in_new_file(options, path) is some(begun) { return begun }

  // Another run has just made the file, so it's treated like any that exists.
  resume(options, path) else fail io.error(path, :changed)
}

// Returns none if something else makes the file first.
fn begin_in_new_file(options: Options, path: Path) -> Sitting? {
  state = begin(options)
  file = SaveFile.create(path, state) catch io.Error { reason: :changed, .. } { return none }
  Sitting { state, file }
}

// Returns none if there's no such file.
fn resume(options: Options, path: Path) -> Sitting? {
  (state, file) = try SaveFile.resume(path)
  if different_option(options, state, file.first_garden()) is some(option) { fail option }
  Sitting { state, file }
}

fn different_option(options: Options, resumed: App, first_garden: u64) -> DifferentOption? {
  if options.garden is some(garden) and garden != first_garden { return :garden }
  if options.rival is some(temper) and temper != resumed.temper { return :rival }
  if options.goal is some(goal) and goal != resumed.contest?.goal { return :goal }
  none
}

// Takes over the terminal and plays. However play ends, this tries a failed write once more, puts
// the terminal back, says if play is still unsaved, and returns the exit code.
fn play(take sitting: Sitting, file_name: cli.File?) -> u8 {
  (ending, received) = terminal.full_screen(time_to_stop, screen => with ScreenIo = screen.io() {
    ended: ui.Ending? = ui.run(edit sitting, (edit draft, edit provider) => {
      with ui.View = edit provider { interface.update_and_show(edit draft.state, edit draft.file) }
    })

    // Signals are still caught here, so one more can't cut this write short.
    if edit sitting.file is some(file) { as_cleanup(() => file.finish()) }
    ended
  }) catch e {
    Log.line("hedge: can't use the terminal: {e}")
    (none, none)
  }

  // If a signal stopped the program, it exits by that signal once main has returned.
  if received is some(signal) { Signals.exit_with_signal(signal) }

  failure = sitting.file?.failure
  if file_name is some(name) and failure is some(reason) {
    Log.line("hedge: couldn't save the latest play to {name}: {explanation(reason)}")
  }

  exit_code(ending, is_unsaved: failure is not none)
}

table exit_code(ending: ui.Ending?, is_unsaved: Bool) -> u8 {
  some(:quit)        | false => 0
  some(:quit)        | true  => 1
  some(:interrupted) | _     => 130  // as a shell reports Ctrl-C
  none               | _     => 1    // The terminal couldn't be used.
}

fn explanation(reason: FsError) -> LogLine {
  if reason == :changed { "something else has changed it" } else { "{reason}" }
}

pub fn main() -> u8 {
  options = cli.read<Options>("hedge") catch e { return cli.report(e) }
  sitting = if options.save is some(name) {
    begin_or_resume(options, name.path()) catch e {
      return match e {
        DifferentOption(differing) =>
          io.report(2, "hedge: {differing.flag} isn't what {name} began with")
        Damage(damage) => io.report(1, "hedge: can't resume {name}: {damage.message}")
        io.Error(failure) => io.report(1, "hedge: can't use {name}: {failure.reason}")
      }
    }
  } else {
    Sitting { state: begin(options) }
  }

  play(sitting, options.save)
}
