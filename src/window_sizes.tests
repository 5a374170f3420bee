// Windows that are too small, just large enough, and larger.
import ./matches { Match }
import ./screens { Screen, standing }

test "the race waits while the window is too small" {
  var screen = Screen.new(1)
  before = screen.press(each("", "   ", "   \r", "   \r    ", "?"))
  screen.session.resize(each((79, 24), (80, 21)))
  expect screen.text().contains("needs 80 columns and 22 rows")
  _ = screen.press("d \r")
  _ = screen.wait(5s)
  screen.session.resize((80, 24))
  expect screen.text() == before
}

test "nothing is cut off in the smallest window" {
  var screen = Screen.new(1)
  screen.session.resize((80, 22))
  text = screen.press(each("", "   \t", "   \r    ", "?"))
  expect text.contains("q quit") and not text.contains("…")
}

test "the longest match fits the smallest window, to its end" {
  var screen = Screen.new(u64.max_value(), :cunning, Match { goal: 9, your_wins: 7, rival_wins: 8 })
  screen.session.resize((80, 22))
  expect standing(screen.text())
    == "First to 9 wins: You 7, Rival 8 / Race 16: your rival goes first"
  while screen.state.phase() != :over {
    text = screen.press(if screen.state.phase() == :watching { " " } else { "\r" })
    expect text.contains("garden 18446744073709551615, cunning rival") and text.contains("q quit")
    expect text.contains("░░ old") and not text.contains("…")
  }

  expect screen.picture().status().ends_with("and wins. Your rival won the match 7–9.")
}

test "a larger window shows the same race" {
  var screen = Screen.new(1)
  before = screen.press("   \t")
  screen.session.resize(each((81, 22), (80, 25), (300, 100)))
  expect screen.text().trim_end() == before.trim_end()
}
