// Plays from the keyboard, and compares every screen on the way with the plain model.
import extra/tui { Color, Run }
import ./board
import ./game { Game, Side }
import ./grid { Edge }
import ./matches { Match }
import ./model
import ./palettes
import ./screens { Picture, Screen, figures, key_for }

// How each gardener is shown. Green is good news for the player, whoever makes the cut.
table Looks | side: Side | tag: Str | gardener: Str | statue: Str | dot: Str | fewer: Color
    | more: Color {
  yours  | :you   | "@@ You"   | "@" | "▟▙" | "•" | :green | :red
  rivals | :rival | "&& Rival" | "&" | "▜▛" | "◦" | :red   | :green
}

// The hedge under the cursor. There's one just when the status line says that a cut is coming.
fn cursor(seen: Picture) -> Edge? {
  is_cutting = seen.status() == "Choose a hedge to cut."
    or seen.status() == "Your rival raises the shears."
    or seen.status().starts_with("No cut changes")
  marked = seen.edges_marked("<>")
  expect marked.size == Int(is_cutting)
  marked.first()
}

// The passages that the screen promises, which are those after the cut if it shows one.
fn promised(seen: Picture, race: Game) -> List<Edge> {
  hedge = cursor(seen) else return race.maze.passages
  model.after_cut(race.maze.passages, hedge)
}

// Hedges look like hedges, and each passage is lighter than every older one, with no more weeds.
fn expect_maze(seen: Picture, passages: [Edge]) {
  hedges = ["██", "▓▓", "<>"].flat_map(mark => seen.edges_marked(mark))
  expect Set.of(grid.edges.filter(edge => not hedges.has(edge))) == Set.of(passages)

  var older = -1
  for position, passage in passages {
    mark = seen.on_edge(passage)
    if mark.text == "XX" { continue }
    expect mark.text == ["  ", " ,", ",,", "░░"][4 * (97 - position) / 98]
    expect lightness(mark) > older
    older = lightness(mark)
  }
}

fn lightness(mark: Run) -> Int {
  :rgb(level, _, _) = mark.style.background else panic("it has no shade")
  level
}

// An empty square is no darker than all of its passages, and no lighter.
fn expect_ground(seen: Picture, passages: [Edge]) {
  for square in model.squares {
    around = passages
      .filter(passage => passage.low == square or passage.high == square)
      .map(passage => seen.on_edge(passage))
    ground = seen.on_square(square)
    if ground.text != "  " or around.any(mark => mark.text == "XX") { continue }
    expect around.any(mark => lightness(mark) <= lightness(ground))
    expect around.any(mark => lightness(mark) >= lightness(ground))
  }
}

fn expect_pieces(seen: Picture, race: Game) {
  for looks in Looks.all {
    gardener = race.gardener(looks.side)
    expect seen.squares_marked(looks.gardener) == [gardener.square]
    expect seen.squares_marked(looks.statue) == gardener.statues.sorted()

    left = gardener.statues.size
    expect figures(seen.text, looks.tag, 0)
      == "{5 - left} of 5" + " {looks.statue}".repeat(5 - left) + " __".repeat(left)
  }
}

// The dots lead to a nearest statue in the maze that's promised, wherever no piece hides them.
fn expect_ways(seen: Picture, race: Game, after: [Edge]) {
  hidden = race.you.statues + race.rival.statues + [race.you.square, race.rival.square]
  for looks in Looks.all {
    gardener = race.gardener(looks.side)
    ways = gardener.statues.map(statue => model.squares_between(after, gardener.square, statue))
    shortest = ways.min_by(way => way.size) else []
    expect seen.squares_marked(looks.dot) == shortest.filter(square => not hidden.has(square))
  }
}

fn expect_loop(seen: Picture, race: Game) {
  ring = cursor(seen).map(hedge => model.squares_between(race.maze.passages, hedge.low, hedge.high))
    else []
  for square in model.squares {
    // A gardener covers the ground that they stand on.
    if square == race.you.square or square == race.rival.square { continue }
    is_marked = seen.on_square(square).style.background == board.loop_mark.style.background
    expect is_marked == ring.has(square)
  }
}

fn expect_distances(seen: Picture, race: Game, after: [Edge]) {
  for looks in Looks.all {
    gardener = race.gardener(looks.side)
    now = model.steps_to_statue(race.maze.passages, gardener)
    then = model.steps_to_statue(after, gardener)
    (words, color): (Text, Color?) = if cursor(seen) is none {
      ("{now}", none)
    } else if then < now {
      ("{now} → {then} {now - then} fewer", looks.fewer)
    } else if then > now {
      ("{now} → {then} {then - now} more", looks.more)
    } else {
      ("{now} → {now} the same", :usual)
    }

    expect figures(seen.text, looks.tag, 1) == words
    expect seen.news_color(looks.tag) == color
  }
}

fn expect_verdict(seen: Picture, race: Game) {
  expect seen.status().starts_with("You win!") == race.you.statues.is_empty()
  expect seen.status().ends_with("and wins.") == race.rival.statues.is_empty()
}

// Checks the screen, presses a key, and checks that the maze did what that screen had promised.
fn check_and_press(edit screen: Screen, key: Str) {
  seen = screen.picture()
  race = screen.state.race
  after = promised(seen, race)
  closing = race.maze.passages.filter(passage => not after.has(passage))
  expect seen.edges_marked("XX") == closing
  expect_maze(seen, race.maze.passages)
  expect_ground(seen, race.maze.passages)
  expect_pieces(seen, race)
  expect_ways(seen, race, after)
  expect_loop(seen, race)
  expect_distances(seen, race, after)
  expect_verdict(seen, race)
  for mark in seen.marks() { palettes.expect_clear(mark) }

  _ = screen.press(key)
  if cursor(seen) is not none and key == if race.turn == :you { "\r" } else { " " } {
    expect screen.state.race.maze.passages == after
    expect screen.picture().edges_marked("▓▓") == closing
  } else {
    expect screen.state.race.maze.passages == race.maze.passages
  }
}

test "whatever keys are pressed, the screen tells the truth" (
  garden: u64,
  contest: Match?,
  choices: [u8; 30],
) {
  var screen = Screen.new(garden, :cunning, contest)
  for choice in choices { check_and_press(edit screen, key_for(choice)) }
}

test "every screen of a whole race tells the truth" {
  // The player loses garden 4 by one statue, and wins garden 14 by one.
  var screen = Screen.new(u64(each(1, 2, 3, 4, 14)))
  while screen.state.phase() != :over {
    check_and_press(edit screen, " ")
    if screen.state.phase() != :aiming { continue }
    for key in ["\t", "\t", "\r"] { check_and_press(edit screen, key) }
  }

  check_and_press(edit screen, "\r")
}
