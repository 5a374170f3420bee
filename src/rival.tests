import random
import ./game { Side }
import ./model

// Plays both sides, and returns the winner and how many cuts were made.
fn play_out(garden: u64, yours: Temper, theirs: Temper) -> (Side, Int) {
  var race = Game.new(garden), cuts = 0
  loop {
    if race.winner() is some(side) { return (side, cuts) }
    match next_move(race, if race.turn == :you { yours } else { theirs }) {
      :step(to) => expect race.step(to)
      :cut(hedge) => {
        expect race.cut(hedge) is not none
        cuts += 1
      }
    }

    expect cuts < 200
  }
}

// The first gardener has used up their steps, and no cut could shorten their way.
fn about_to_cut(other: Gardener) -> Game {
  var race = Game.on(Maze.comb(), Gardener { square: 14, statues: [10] }, other)
  expect race.step(13) and race.step(12) and race.step(11)
  race
}

test "a tour comes back out of every dead end but the last" {
  expect tour_steps(Maze.comb(), Gardener { square: 0, statues: [2, 15, 13] }) == 2 + 2 + 5
}

test "it walks toward its nearest statue" {
  race = Game.on(
    Maze.comb(),
    Gardener { square: 5, statues: [16, 10] },
    Gardener { square: 98, statues: [88] },
  )
  expect next_move(race, :gentle) == :step(6)
}

test "a cunning gardener sends the other the long way around" {
  race = about_to_cut(Gardener { square: 77, statues: [78] })
  :cut(hedge) = next_move(race, :cunning) else panic("it has no steps left")
  expect Preview.of(race, hedge)?.rival_distance == 21
}

test "a gentle gardener cuts its own shortcut" {
  var race = Game.on(
    Maze.comb(),
    Gardener { square: 8, statues: [16] },
    Gardener { square: 77, statues: [78] },
  )
  expect race.step(7) and race.step(6) and race.step(5)
  expect next_move(race, :gentle) == :cut(Edge { low: 5, high: 16 })
}

// The other gardener is on square 82, in the middle of a corridor that this cut leaves alone.
fn is_win_left(take statues: List<Square>) -> Bool {
  leaves_a_win(about_to_cut(Gardener { square: 82, statues }), Edge { low: 1, high: 12 })
}

test is_win_left {
  [85]         => true
  [86]         => false
  [81, 83]     => true
  [81, 84]     => false
  [83, 84, 85] => true
  [83, 86]     => false
  [71]         => false
}

// The rival has taken its steps. The player has up to three statues within four steps, and
// sometimes one that's far away.
fn near_the_end(seed: u64) -> Game {
  var rng = random.new(seed)
  garden = Game.new(seed)
  hedge = rng.choice(garden.maze.hedges()) else panic("a maze always has hedges")
  square: Square = rng.below(grid.square_count)
  steps = model.distances(model.after_cut(garden.maze.passages, hedge), square)
  reach = 1 + rng.below(4)
  var statues = model.squares.filter(other => steps[other] is some(away) and 1 <= away <= reach)
  rng.shuffle(edit statues)
  statues.truncate(1 + rng.below(3))
  if rng.chance(0.2) { statues.push((square + 49) % grid.square_count) }

  var race = Game.on(garden.maze, Gardener { square, statues }, garden.rival)
  expect race.cut(hedge) is not none
  while next_move(race, :gentle) is :step(to) { expect race.step(to) }
  race
}

test "near the end, each temper chooses as the rules say" (seed: u64) {
  race = near_the_end(seed)
  hedges = race.maze.hedges()
  safe = hedges.filter(hedge => {
    not model.can_collect_all(model.after_cut(race.maze.passages, hedge), race.you, 3)
  })

  for temper in Temper.all {
    choices = if temper == :cunning and not safe.is_empty() { safe } else { hedges }
    best = choices.sorted_by(hedge => cost_of_cut(race, hedge, temper))[0]
    expect next_move(race, temper) == :cut(best)
  }
}

test "its moves are all allowed, and its races end" {
  _ = play_out(u64(each(0..4)), each(Temper.all), each(Temper.all))
}

test "cunning usually beats gentle, even when it goes second" {
  var wins = 0
  for garden in 0..10 {
    wins += Int(play_out(u64(garden), :gentle, :cunning).0 == :rival)
  }

  expect wins >= 7
}
