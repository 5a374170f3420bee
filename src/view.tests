import ./model
import ./screens { Screen, figures }

test "a gardener who never walks loses, and can race again" {
  var screen = Screen.new(1)
  while screen.state.phase() != :over { _ = screen.press("\r\r     ") }
  expect screen.text().contains("Your rival has collected every statue, and wins.")
  expect figures(screen.text(), "@@ You", 0) == "0 of 5 __ __ __ __ __"
  expect figures(screen.text(), "&& Rival", 0) == "5 of 5 ▜▛ ▜▛ ▜▛ ▜▛ ▜▛"
  expect screen.press("n").contains("Your turn") and screen.state.garden == 2
}

// Presses Tab, and reads the player's distance after that cut.
fn Screen.next_offer(edit self) -> Int {
  row = figures(@press("\t"), "@@ You", 1)
  row.words().list()[2].to_int() else panic("there's no preview")
}

test "a player who follows the dots and takes the best shortcuts can win" {
  var screen = Screen.new(1, :gentle)
  while screen.state.phase() != :over {
    _ = screen.press(" ")
    if screen.state.phase() != :aiming { continue }
    offers = List.filled_by(20, _ => screen.next_offer())
    while screen.next_offer() != offers.min() {}
    _ = screen.press("\r")
  }

  expect screen.text().contains("You win!")
  expect figures(screen.text(), "@@ You", 0) == "5 of 5 ▟▙ ▟▙ ▟▙ ▟▙ ▟▙"
}

test "the preview's distances are those before and after the cut" (garden: u64, moves: [u8; 6]) {
  var screen = Screen.new(garden)
  _ = screen.press("   ")
  for move in moves { _ = screen.press(["w", "a", "s", "d", "\t"][move % 5]) }
  text = screen.text()
  before = screen.state.race
  _ = screen.press("\r")
  for (name, gardener) in [("@@ You", before.you), ("&& Rival", before.rival)] {
    now = model.steps_to_statue(before.maze.passages, gardener)
    then = model.steps_to_statue(screen.state.race.maze.passages, gardener)
    verdict = if then < now {
      "{now - then} fewer"
    } else if then > now {
      "{then - now} more"
    } else {
      "the same"
    }

    expect figures(text, name, 1) == "{now} → {then} {verdict}"
  }
}

// People note down a garden's number, so a change to the planting mustn't go unnoticed.
test "garden 7 is still the one that README.md shows" {
  var screen = Screen.new(7, :gentle)
  expect screen.press("   \t").trim_end() == """
    The Hedge Grows Back  garden 7, gentle rival
    ██████████████████████████████████████████████  Statues collected
    ██::,,::░░::██      ░░  ,,  ██  ,,  ░░      ██  @@ You    1 of 5  ▟▙ __ __ __ __
    ██ ,██████ ,██████████████░░██ ,██████████,,██  && Rival  0 of 5  __ __ __ __ __
    ██::██  ██::  ::░░▜▛ ,      ██  ,,  ██  ██▜▛██
    ██  ██,,██████████ ,██████████,,██████ ,██░░██  Steps to the nearest statue
    ██::,,   ,  ██  ██::██      ██  ██  ░░  ██  ██            now  after this cut
    ██ ,██████████,,██,,██████ ,██░░██,,██████  ██  @@ You     13  →  4  9 fewer
    ██@@██▜▛    ░░  ██::  ::██  ,,  ██  ██      ██  && Rival    3  →  3  the same
    ██<>██░░██████  ██████  ██░░██████░░██████ ,██
    ██•: ,   ,  ██  ██▜▛  ::  ▟▙██  ██   ,   ,  ██  ▟▙ your statues, • the way
    ██ ,██████░░██████░░██  ██████  ██████░░██████  ▜▛ rival's statues, ◦ the way
    ██•:    ██  ██::,,::██   ,  ██  ░░    ▟▙██▜▛██  <> the hedge to cut
    ██  ██████,,██XX██ ,██████,,██,,██████████ ,██  :: the loop that it makes
    ██•:██  ░░  ██::██      ██  ██  ██   ,  ,, ◦██  XX oldest on the loop: it closes
    ██░░██ ,██████,,██████████ ,██████████,,██  ██  ▓▓ the hedge that grew last
    ██▟▙██  ██  ,,::██      ,,▟▙░░      ██  ██ ◦██
    ██,,██████████ ,██░░██████████████ ,██████ ,██  Passages darken with age
    ██::  ::░░::,,::██  ,,  ░░      ██  ░░  ,,&&██  young      , ,,,,,░░░░ old
    ██████████████████████████████████████████████
    Choose a hedge to cut.
    Arrows aim · Tab next that matters · Enter cut · u undo · ? rules · q quit
    """
}
