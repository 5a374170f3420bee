import extra/tui { Run }
import ./matches { Match }
import ./model
import ./palettes
import ./screens { Screen, figures, square_at, standing }

test "a gardener who never walks loses, and can race again" {
  var screen = Screen.new(1)
  while screen.state.phase() != :over { _ = screen.press("\r\r     ") }
  expect screen.text().contains("Your rival has collected every statue, and wins.")
  expect figures(screen.text(), "@@ You", 0) == "0 of 5 __ __ __ __ __"
  expect figures(screen.text(), "&& Rival", 0) == "5 of 5 ▜▛ ▜▛ ▜▛ ▜▛ ▜▛"
  expect screen.press("n").contains("Your turn") and screen.state.garden == 2
}

test "the longest match fits the smallest window, to its end" {
  var screen = Screen.new(u64.max_value(), :cunning, Match { goal: 9, your_wins: 7, rival_wins: 8 })
  screen.session.resize((80, 22))
  expect standing(screen.text())
    == "First to 9 wins: You 7, Rival 8 / Race 16: your rival goes first"
  while screen.state.phase() != :over {
    text = screen.press(if screen.state.phase() == :watching { " " } else { "\r" })
    expect text.contains("garden 18446744073709551615, cunning rival") and text.contains("q quit")
    expect text.contains("░░ old") and not text.contains("…")
  }

  expect screen.picture().status().ends_with("and wins. Your rival won the match 7–9.")
}

test "the rules explain a match, and give its score, only in a match" {
  var single = Screen.new(1)
  expect not single.press("?").contains("match")

  var screen = Screen.new(1, :cunning, Match { goal: 9, your_wins: 7, rival_wins: 8 })
  screen.session.resize((80, 22))
  text = screen.press("?")
  expect text.contains("The first to win 9 races wins the match. You go first in races 1, 3, 5")
  expect text.contains("race 16: You 7, Rival 8.") and text.contains("Walk onto all five")
  expect text.contains("garden 1, cunning rival") and text.contains("back to the race")
}

test "the rules explain R, and fit between the title and the last line" {
  (contest, words): (Match?, Str) = each(
    (none, "A capital R starts this race again, in the same garden."),
    (
      Match { goal: 9, your_wins: 8, rival_wins: 8 },
      "R starts it again only until you cut or your rival moves.",
    ),
  )
  var screen = Screen.new(7, :cunning, contest)
  screen.session.resize((80, 22))
  before = screen.text()
  text = screen.press("?")
  expect text.contains(words) and text.contains("back to the race")
  for row in [0, 21] { expect text.lines()[row] == before.lines()[row] }
}

// Presses Tab, and reads the player's distance after that cut.
fn Screen.next_offer(edit self) -> Int {
  row = figures(@press("\t"), "@@ You", 1)
  row.words().list()[2].to_int() else panic("there's no preview")
}

test "a player who follows the dots and takes the best shortcuts can win" {
  var screen = Screen.new(1, :gentle)
  while screen.state.phase() != :over {
    _ = screen.press(" ")
    if screen.state.phase() != :aiming { continue }
    offers = List.filled_by(20, _ => screen.next_offer())
    while screen.next_offer() != offers.min() {}
    _ = screen.press("\r")
  }

  expect screen.text().contains("You win!")
  expect figures(screen.text(), "@@ You", 0) == "5 of 5 ▟▙ ▟▙ ▟▙ ▟▙ ▟▙"
}

test "the preview's distances are those before and after the cut" (garden: u64, moves: [u8; 6]) {
  var screen = Screen.new(garden)
  _ = screen.press("   ")
  for move in moves { _ = screen.press(["w", "a", "s", "d", "\t"][move % 5]) }
  text = screen.text()
  before = screen.state.race
  _ = screen.press("\r")
  for (name, gardener) in [("@@ You", before.you), ("&& Rival", before.rival)] {
    now = model.steps_to_statue(before.maze.passages, gardener)
    then = model.steps_to_statue(screen.state.race.maze.passages, gardener)
    verdict = if then < now {
      "{now - then} fewer"
    } else if then > now {
      "{then - now} more"
    } else {
      "the same"
    }

    expect figures(text, name, 1) == "{now} → {then} {verdict}"
  }
}

test "the race waits while the rules are open" {
  var screen = Screen.new(1)
  before = screen.press(each("", "   ", "   \r", "   \r    "))
  expect screen.press("?").contains("How to play")
  _ = screen.press("d ")
  _ = screen.wait(5s)
  expect screen.press(each("\x1b", "\r", "?")) == before
}

test "the race waits while the window is too small" {
  var screen = Screen.new(1)
  before = screen.press(each("", "   ", "   \r", "   \r    ", "?"))
  screen.session.resize(each((79, 24), (80, 21)))
  expect screen.text().contains("needs 80 columns and 22 rows")
  _ = screen.press("d \r")
  _ = screen.wait(5s)
  screen.session.resize((80, 24))
  expect screen.text() == before
}

test "nothing is cut off in the smallest window" {
  var screen = Screen.new(1)
  screen.session.resize((80, 22))
  text = screen.press(each("", "   \t", "   \r    ", "?"))
  expect text.contains("q quit") and not text.contains("…")
}

test "a larger window shows the same race" {
  var screen = Screen.new(1)
  before = screen.press("   \t")
  screen.session.resize(each((81, 22), (80, 25), (300, 100)))
  expect screen.text().trim_end() == before.trim_end()
}

test "garden 0's statues, dots and weeds stand out on 16 colors and on 256" {
  var screen = Screen.new(0)
  (mark, from, to) = each(
    ("▟", square_at(5, 0), square_at(5, 0)),
    ("▜", square_at(3, 4), square_at(3, 4)),
    ("•", square_at(4, 0), square_at(4, 0)),
    ("◦", square_at(6, 8), square_at(6, 8)),
    (",", square_at(0, 0), square_at(1, 0)),
    ("░", square_at(3, 0), square_at(4, 0)),
  )
  seen = screen.picture()
  cell = seen.cells_between(from, to).first_where(half => half.text == mark)
    else panic("there's no {mark} there")
  expect palettes.contrast(cell.style, each(:ansi16, :ansi256)) >= 3.0
}

// A dialog dims all that's behind it, by as much as the terminal chooses.
test "the marks behind the open rules keep colors that stand out" {
  var screen = Screen.new(0)
  screen.session.resize((200, 50))
  marks = screen.picture_after("?").marks()
  expect marks.any(mark => mark.text == "▟")
  for mark in marks {
    palettes.expect_clear(Run { ..mark, style: Style { ..mark.style, dim: false } })
  }
}

// People note down a garden's number, so a change to the planting mustn't go unnoticed.
test "garden 7 is still the one that README.md shows" {
  var screen = Screen.new(7, :gentle)
  expect screen.press("   \t").trim_end() == """
    The Hedge Grows Back  garden 7, gentle rival
    ██████████████████████████████████████████████  Statues collected
    ██::,,::░░::██      ░░  ,,  ██  ,,  ░░      ██  @@ You    1 of 5  ▟▙ __ __ __ __
    ██ ,██████ ,██████████████░░██ ,██████████,,██  && Rival  0 of 5  __ __ __ __ __
    ██::██  ██::  ::░░▜▛ ,      ██  ,,  ██  ██▜▛██
    ██  ██,,██████████ ,██████████,,██████ ,██░░██  Steps to the nearest statue
    ██::,,   ,  ██  ██::██      ██  ██  ░░  ██  ██            now  after this cut
    ██ ,██████████,,██,,██████ ,██░░██,,██████  ██  @@ You     13  →  4  9 fewer
    ██@@██▜▛    ░░  ██::  ::██  ,,  ██  ██      ██  && Rival    3  →  3  the same
    ██<>██░░██████  ██████  ██░░██████░░██████ ,██
    ██•: ,   ,  ██  ██▜▛  ::  ▟▙██  ██   ,   ,  ██  ▟▙ your statues, • the way
    ██ ,██████░░██████░░██  ██████  ██████░░██████  ▜▛ rival's statues, ◦ the way
    ██•:    ██  ██::,,::██   ,  ██  ░░    ▟▙██▜▛██  <> the hedge to cut
    ██  ██████,,██XX██ ,██████,,██,,██████████ ,██  :: the loop that it makes
    ██•:██  ░░  ██::██      ██  ██  ██   ,  ,, ◦██  XX oldest on the loop: it closes
    ██░░██ ,██████,,██████████ ,██████████,,██  ██  ▓▓ the hedge that grew last
    ██▟▙██  ██  ,,::██      ,,▟▙░░      ██  ██ ◦██
    ██,,██████████ ,██░░██████████████ ,██████ ,██  Passages darken with age
    ██::  ::░░::,,::██  ,,  ░░      ██  ░░  ,,&&██  young      , ,,,,,░░░░ old
    ██████████████████████████████████████████████
    Choose a hedge to cut.
    Arrows aim · Tab next that matters · Enter cut · u undo · ? rules · q quit
    """
}
