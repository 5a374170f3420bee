// Types into the built program, PROGRAM, on a terminal of its own, and checks what it draws.
//
// It plays one turn each, and saves on a real disk. Whole races and screens are tested in
// src/play.tests, and resuming in src/resuming.tests.
import exec
import file_details
import io
import system
import tasks
import extra/tui

// `screen` is a terminal emulator.
type Running { child: exec.Child, screen: tui.Pane }

fn Running.start(command: exec.Command) -> Running {
  options = exec.Start {
    input: :terminal,
    output: :terminal,
    error: :terminal,
    rows: 22,
    columns: 80,
    input_permit: exec.any_input(),
  }

  :started(child) = exec.start(command, options) else panic("it didn't start")
  Running { child, screen: tui.Pane.new(80, 22, 0) }
}

fn Running.send(self, keys: Str) {
  terminal = Exec.stream(@child, :input) else panic("it has no terminal")
  terminal.add(keys.bytes)
}

fn Running.next_output(self) -> List<u8>? {
  terminal = Exec.stream(@child, :input) else panic("it has no terminal")
  tasks.limit_waits(10s, () => terminal.next())
}

fn Running.text(self) -> Text { @screen.frame(0).text() }

// Plays the program's output on the screen until that shows `text`.
fn Running.wait_for(edit self, text: Str) {
  while not @text().contains(text) {
    output = @next_output() catch _ { none }
    _ = @screen.push(output else panic("it didn't show {text}, but {@text()}"))
  }
}

fn Running.press(edit self, keys: Str, expected: Str) {
  @send(keys)
  @wait_for(expected)
}

fn Running.quit(edit self, expected_code: Int = 0) {
  @send("q")

  // Read to the end, since it can't end while the terminal's buffer is full.
  while @next_output() is some(output) { _ = @screen.push(output) }
  if not (exec.wait_for_end(@child) is :exited(code) and code == expected_code) {
    panic("it didn't exit with {expected_code}")
  }
}

fn play_a_turn_each(program: system.Setting) {
  var game = Running.start("{program}")
  game.wait_for("The Hedge Grows Back")
  game.press("   ", "after this cut")
  game.press("\r", "Your turn: 3 steps left")
  game.quit()
}

fn save_while_the_folder_is_away(program: system.Setting) {
  io.make_folders("D")
  var game = Running.start("{program} --match 9 --garden 18446744073709551615 --save D/F")
  game.wait_for("garden 18446744073709551615, cunning rival")
  game.wait_for("First to 9 wins: You 0, Rival 0")

  io.rename("D", "away")
  game.press(" ", "2 steps left")
  game.wait_for("Not being saved")
  io.rename("away", "D")
  game.press(" ", "1 step left")
  if game.text().contains("Not being saved") { panic("the warning stayed") }
  game.quit()

  var resumed = Running.start("{program} --save D/F")
  resumed.wait_for("1 step left")
  resumed.quit()
}

fn quit_a_forgotten_window(program: system.Setting) {
  var first = Running.start("{program} --garden 7 --save F")
  first.wait_for("3 steps left")
  var forgotten = Running.start("{program} --save F")
  forgotten.wait_for("3 steps left")
  first.press("  ", "1 step left")
  first.quit()
  saved = io.read("F")

  forgotten.press(" ", "Not being saved")
  forgotten.quit(expected_code: 1)
  forgotten.wait_for("hedge: couldn't save the latest play to F: something else has changed it")
  if io.read("F") != saved { panic("the save was overwritten") }
}

// On a real disk, reading a pipe that nothing writes to would never end.
fn step_with_a_pipe_for_a_file(program: system.Setting) {
  var game = Running.start("{program} --garden 7 --save P")
  game.wait_for("3 steps left")
  io.remove("P")
  file_details.make_pipe("P", 0o600)

  game.press(" ", "Not being saved")
  game.quit(expected_code: 1)
  game.wait_for("hedge: couldn't save the latest play to P: something else has changed it")
  if io.stat("P")?.kind != :pipe { panic("the pipe was replaced") }
}

fn main() {
  program = Env.get("PROGRAM") else panic("PROGRAM isn't set")
  play_a_turn_each(program)
  save_while_the_folder_is_away(program)
  quit_a_forgotten_window(program)
  step_with_a_pipe_for_a_file(program)
}
