import ./screens { Screen }

test "the race waits while the rules are open" {
  var screen = Screen.new(1)
  before = screen.press(each("", "   ", "   \r", "   \r    "))
  expect screen.press("?").contains("How to play")
  _ = screen.press("d ")
  _ = screen.wait(5s)
  expect screen.press(each("\x1b", "\r", "?")) == before
}

test "the rules explain a match, and give its score, only in a match" {
  var single = Screen.new(1)
  expect not single.press("?").contains("match")

  var screen = Screen.new(1, :cunning, Match { goal: 9, your_wins: 7, rival_wins: 8 })
  screen.session.resize((80, 22))
  text = screen.press("?")
  expect text.contains("The first to win 9 races wins the match. You go first in races 1, 3, 5")
  expect text.contains("race 16: You 7, Rival 8.") and text.contains("Walk onto all five")
  expect text.contains("garden 1, cunning rival") and text.contains("back to the race")
}

test "the rules explain R, and fit between the title and the last line" {
  (contest, words): (Match?, Str) = each(
    (none, "A capital R starts this race again, in the same garden."),
    (
      Match { goal: 9, your_wins: 8, rival_wins: 8 },
      "R starts it again only until you cut or your rival moves.",
    ),
  )
  var screen = Screen.new(7, :cunning, contest)
  screen.session.resize((80, 22))
  before = screen.text()
  text = screen.press("?")
  expect text.contains(words) and text.contains("back to the race")
  for row in [0, 21] { expect text.lines()[row] == before.lines()[row] }
}
