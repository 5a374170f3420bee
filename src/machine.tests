// Helpers that run the whole program on a simulated machine, with a terminal and a disk.
import io
import extra/tui { Pane }
import server/scenarios { HostProcess, main_host }
import ./screens { Picture }

// The screen waits for each save, and the simulated disk takes a moment to sync.
const save_time = 30ms

// `pane` is a terminal emulator, which has been given the first `shown` bytes of the output.
pub type Window { pub process: HostProcess, pane: Pane, shown: Size = 0 }

pub fn Window.start(arguments: Str) -> Window {
  process = scenarios.start_command(arguments, has_terminal: true)
  process.resize(80, 22)
  Window { process, pane: Pane.new(80, 22, 0) }
}

pub fn Window.open(arguments: Str) -> Window {
  var window = Window.start(arguments)
  expect window.wait(save_time).text.contains("The Hedge Grows Back")
  window
}

pub fn Window.picture(edit self) -> Picture {
  output = @process.terminal_output()
  _ = @pane.push(output.bytes[@shown..])
  @shown = output.size
  Picture.of(@pane.frame(0))
}

pub fn Window.wait(edit self, time: Duration) -> Picture {
  scenarios.wait(time)
  @picture()
}

pub fn Window.press(edit self, keys: Str) -> Picture {
  for key in keys.chars {
    @process.type_text("{key}")
    scenarios.wait(save_time)
  }

  @picture()
}

pub fn Window.quit(self) {
  @process.type_text("q")
  expect @process.wait_for_exit(1s) == 0
}

// Does something to the machine's files, as another program would.
pub fn on_disk(action: fn() fails io.Error) {
  main_host().run_function(() => action() catch e { panic("{e}") })
}

pub fn move_folder(from: Path, to: Path) { on_disk(() => io.rename(from, to)) }
