// Plays from the keyboard, and compares every screen on the way with the plain model.
import extra/tui { Color }
import ./board
import ./game { Game }
import ./grid { Edge }
import ./model
import ./screens { Picture, Screen, figures }

// The hedge under the cursor. There's one just when the status line says that a cut is coming.
fn cursor(seen: Picture) -> Edge? {
  is_cutting = seen.status() == "Choose a hedge to cut."
    or seen.status() == "Your rival raises the shears."
    or seen.status().starts_with("No cut changes")
  marked = seen.edges_marked("<>")
  expect marked.size == Int(is_cutting)
  marked.first()
}

// The passages that the screen promises, which are those after the cut if it shows one.
fn promised(seen: Picture, race: Game) -> List<Edge> {
  hedge = cursor(seen) else return race.maze.passages
  model.after_cut(race.maze.passages, hedge)
}

fn expect_loop(seen: Picture, race: Game) {
  ring = cursor(seen).map(hedge => model.squares_between(race.maze.passages, hedge.low, hedge.high))
    else []
  for square in model.squares {
    // A gardener covers the ground that they stand on.
    if square == race.you.square or square == race.rival.square { continue }
    is_marked = seen.on_square(square).style.background == board.loop_mark.style.background
    expect is_marked == ring.has(square)
  }
}

fn expect_distances(seen: Picture, race: Game, after: [Edge]) {
  for (name, gardener, if_fewer, if_more) in [
    ("@@ You", race.you, Color.green, Color.red),
    ("&& Rival", race.rival, Color.red, Color.green),
  ] {
    now = model.steps_to_statue(race.maze.passages, gardener)
    then = model.steps_to_statue(after, gardener)
    (words, color): (Text, Color?) = if cursor(seen) is none {
      ("{now}", none)
    } else if then < now {
      ("{now} → {then} {now - then} fewer", if_fewer)
    } else if then > now {
      ("{now} → {then} {then - now} more", if_more)
    } else {
      ("{now} → {now} the same", :usual)
    }

    expect figures(seen.text, name, 1) == words
    expect seen.news_color(name) == color
  }
}

// Checks the screen, presses a key, and checks that the maze did what that screen had promised.
fn check_and_press(edit screen: Screen, key: Str) {
  seen = screen.picture()
  race = screen.state.race
  after = promised(seen, race)
  closing = race.maze.passages.filter(passage => not after.has(passage))
  expect seen.edges_marked("XX") == closing
  expect_loop(seen, race)
  expect_distances(seen, race, after)

  _ = screen.press(key)
  if cursor(seen) is not none and key == if race.turn == :you { "\r" } else { " " } {
    expect screen.state.race.maze.passages == after
    expect screen.picture().edges_marked("▓▓") == closing
  } else {
    expect screen.state.race.maze.passages == race.maze.passages
  }
}

// Space is here three times, since it takes five of them to get through the rival's turn.
const keys: List<Text> = ["w", "a", "s", "d", "\t", "u", "\r", "\r", " ", " ", " "]

test "whatever keys are pressed, the screen tells the truth" (seed: u64, choices: [u8; 30]) {
  var screen = Screen.new(seed)
  for choice in choices { check_and_press(edit screen, keys[choice % keys.size]) }
}

test "every screen of a whole race tells the truth" {
  var screen = Screen.new(u64(each(1..=3)))
  while screen.state.phase() != :over {
    check_and_press(edit screen, " ")
    if screen.state.phase() != :aiming { continue }
    for key in ["\t", "\t", "\r"] { check_and_press(edit screen, key) }
  }

  check_and_press(edit screen, "\r")
}
