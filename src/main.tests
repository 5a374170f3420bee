// These tests run the real main on a fake terminal. Time is simulated, so waiting takes no time.
import sockets { FakeSignals }
import system { FakeEnv, FakeLog, FakeStdin, FakeStdout }
import unix { FakeTerminal }

with Env = FakeEnv.new(),
  Log = FakeLog.new(),
  Signals = FakeSignals.new(),
  Stdin = FakeStdin { input: [], stays_open: true },
  Stdout, Console = FakeStdout.new(),
  Terminal = FakeTerminal.new()

test "q quits, and the terminal is put back" {
  // If the q were lost, the program would rightly keep running.
  run_as_written()
  Stdin.after(2s, "q")
  expect main() == 0 and Terminal.mode is :normal
  expect Stdout.out.contains("Hedge")
}

test "Ctrl-C isn't a success" {
  run_as_written()
  Stdin.after(1s, "\x03")
  expect main() == 130
}

test "the terminal is put back after SIGTERM" {
  run_as_written()  // If the signal were lost, the program would rightly keep running.
  Signals.after(1s, :term)
  _ = main()
  expect Terminal.mode is :normal and Signals.exit_signal == :term
}

test "it says so if there's no terminal" {
  Terminal.attached = false
  expect main() == 1 and Log.lines.any(line => line.contains("can't use the terminal"))
}

test "the command line chooses the garden and the rival" {
  run_as_written()
  Env.arguments = ["--garden", "18446744073709551615", "--rival", "gentle"]
  Stdin.after(1s, "q")
  expect main() == 0 and Stdout.out.contains("garden 18446744073709551615, gentle rival")
}

test "with no options, the garden is random and the rival is cunning" {
  run_as_written()
  Random.below.answer_next(123_456)
  Stdin.after(1s, "q")
  expect main() == 0 and Stdout.out.contains("garden 123456, cunning rival")
}

test "a garden or a rival that doesn't exist is refused" {
  Env.arguments = [
    each("--garden=-1", "--garden=18446744073709551616", "--garden=x", "--rival=kind"),
  ]
  expect main() == 2 and Stdout.out.is_empty()
}

test "the command line chooses a match" {
  run_as_written()
  goal = each(2, 9)
  Env.arguments = ["--match", "{goal}", "--garden", "7", "--rival", "gentle"]
  Stdin.after(1s, "q")
  expect main() == 0 and Stdout.out.contains("garden 7, gentle rival")
  expect Stdout.out.contains("First to {goal} wins: You 0, Rival 0")
}

test "a match is to 2 wins at least, and 9 at most" {
  Env.arguments = [each("--match=1", "--match=10", "--match=-2", "--match=x", "--match")]
  expect main() == 2 and Stdout.out.is_empty() and Log.lines[0].contains("--match")
}
