import random
import ./game { Side }
import ./model
import ./screens { Screen, edge_at, square_at, turns }

// Plays both sides, and returns the winner and how many cuts were made.
fn play_out(garden: u64, yours: Temper, theirs: Temper) -> (Side, Int) {
  var race = Game.new(garden), cuts = 0
  loop {
    if race.winner() is some(side) { return (side, cuts) }
    match next_move(race, if race.turn == :you { yours } else { theirs }) {
      :step(to) => expect race.step(to)
      :cut(hedge) => {
        expect race.cut(hedge) is not none
        cuts += 1
      }
    }

    expect cuts < 200
  }
}

// The first gardener has used up their steps, and no cut could shorten their way.
fn about_to_cut(other: Gardener) -> Game {
  var race = Game.on(Maze.comb(), Gardener { square: 14, statues: [10] }, other)
  expect race.step(13) and race.step(12) and race.step(11)
  race
}

test "a tour comes back out of every dead end but the last" {
  expect tour_steps(Maze.comb(), Gardener { square: 0, statues: [2, 15, 13] }) == 2 + 2 + 5
}

test "it walks toward its nearest statue" {
  race = Game.on(
    Maze.comb(),
    Gardener { square: 5, statues: [16, 10] },
    Gardener { square: 98, statues: [88] },
  )
  expect next_move(race, :gentle) == :step(6)
}

test "a cunning gardener sends the other the long way around" {
  race = about_to_cut(Gardener { square: 77, statues: [78] })
  :cut(hedge) = next_move(race, :cunning) else panic("it has no steps left")
  expect Preview.of(race, hedge)?.rival_distance == 21
}

test "a gentle gardener cuts its own shortcut" {
  var race = Game.on(
    Maze.comb(),
    Gardener { square: 8, statues: [16] },
    Gardener { square: 77, statues: [78] },
  )
  expect race.step(7) and race.step(6) and race.step(5)
  expect next_move(race, :gentle) == :cut(Edge { low: 5, high: 16 })
}

// The other gardener is on square 82, in the middle of a corridor that this cut leaves alone.
fn is_win_left(take statues: List<Square>) -> Bool {
  leaves_a_win(about_to_cut(Gardener { square: 82, statues }), Edge { low: 1, high: 12 })
}

test is_win_left {
  [85]         => true
  [86]         => false
  [81, 83]     => true
  [81, 84]     => false
  [83, 84, 85] => true
  [83, 86]     => false
  [71]         => false
}

// The rival has taken its steps. The player has up to three statues within four steps, and
// sometimes one that's far away.
fn near_the_end(seed: u64) -> Game {
  var rng = random.new(seed)
  garden = Game.new(seed)
  hedge = rng.choice(garden.maze.hedges()) else panic("a maze always has hedges")
  square: Square = rng.below(grid.square_count)
  steps = model.distances(model.after_cut(garden.maze.passages, hedge), square)
  reach = 1 + rng.below(4)
  var statues = model.squares.filter(other => steps[other] is some(away) and 1 <= away <= reach)
  rng.shuffle(edit statues)
  statues.truncate(1 + rng.below(3))
  if rng.chance(0.2) { statues.push((square + 49) % grid.square_count) }

  var race = Game.on(garden.maze, Gardener { square, statues }, garden.rival)
  expect race.cut(hedge) is not none
  while next_move(race, :gentle) is :step(to) { expect race.step(to) }
  race
}

test "near the end, each temper chooses as the rules say" (seed: u64) {
  race = near_the_end(seed)
  hedges = race.maze.hedges()
  safe = hedges.filter(hedge => {
    not model.can_collect_all(model.after_cut(race.maze.passages, hedge), race.you, 3)
  })

  for temper in Temper.all {
    choices = if temper == :cunning and not safe.is_empty() { safe } else { hedges }
    best = choices.sorted_by(hedge => cost_of_cut(race, hedge, temper))[0]
    expect next_move(race, temper) == :cut(best)
  }
}

test "its moves are all allowed, and its races end" {
  _ = play_out(u64(each(0..4)), each(Temper.all), each(Temper.all))
}

test "cunning usually beats gentle, even when it goes second" {
  var wins = 0
  for garden in 0..10 {
    wins += Int(play_out(u64(garden), :gentle, :cunning).0 == :rival)
  }

  expect wins >= 7
}

// Each of the player's turns is three steps along the dots, that many Tabs and a cut. This stops as
// the rival previews its reply to the last.
fn close_finish(garden: u64, temper: Temper, tabs: [Size]) -> Screen {
  var screen = Screen.new(garden, temper)
  _ = screen.press(turns(tabs) + "    ")
  screen
}

test "the cunning rival stops a win, and doesn't cut a shortcut that it would never use" {
  var screen = close_finish(631, :cunning, [11, 11, 2, 5, 9, 3, 2, 3])
  expect screen.state.race.you == Gardener { square: square_at(6, 4), statues: [square_at(7, 6)] }
  screen.expect_reply(edge_at((7, 5), (8, 5)), "3 → 5 2 more", "11 → 9 2 fewer")
  expect screen.state.history.regrown == edge_at((7, 5), (7, 6))
}

test "the cunning rival stops a win even if that lengthens its own way" {
  var screen = close_finish(254, :cunning, [1, 4, 1, 1, 6, 0, 0, 1, 0, 0, 0, 1, 6])
  expect screen.state.race.you == Gardener { square: square_at(6, 3), statues: [square_at(6, 0)] }
  screen.expect_reply(edge_at((7, 2), (7, 3)), "3 → 5 2 more", "23 → 25 2 more")
  expect screen.state.history.regrown == edge_at((6, 2), (6, 3))
}

test "the cunning rival cuts its shortcut if nothing can stop the win" {
  var screen = close_finish(78, :cunning, [2, 11, 9, 1, 1, 1, 1])
  expect screen.state.race.you == Gardener { square: square_at(7, 6), statues: [square_at(8, 6)] }
  screen.expect_reply(edge_at((4, 0), (5, 0)), "1 → 1 the same", "16 → 6 10 fewer")
  expect screen.press(" ").contains("You win!")
}

test "the gentle rival doesn't try to stop a win" {
  var screen = close_finish(53, :gentle, [2, 3, 1, 1, 1, 6, 1])
  expect screen.state.race.you == Gardener { square: square_at(8, 3), statues: [square_at(10, 4)] }
  screen.expect_reply(edge_at((5, 5), (5, 6)), "3 → 3 the same", "9 → 6 3 fewer")
  expect screen.press("   ").contains("You win!")
}

test "the rival takes its turn at a pace that can be followed" {
  var screen = Screen.new(1)
  expect screen.press("   \r").contains("Your rival is walking.")
  for steps_left in reverse 0..3 {
    _ = screen.wait(250ms)
    expect screen.state.race.steps_left == steps_left
  }

  expect screen.wait(250ms).contains("Your rival raises the shears.")
  expect screen.wait(1400ms).contains("Your rival raises the shears.")
  expect screen.wait(100ms).contains("Your turn")
}

test "Space hurries the rival, and no other key makes its moves" {
  var screen = Screen.new(1)
  beats = each(0..5)
  before = screen.press("   \r" + " ".repeat(beats))
  for key in "wasd\t\run".chars { expect screen.press("{key}") == before }
  expect screen.press(" ".repeat(5 - beats)).contains("Your turn: 3 steps left")
}
