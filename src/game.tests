// On a comb, where each row is a corridor. You walk along the top one.
fn race(take yours: List<Square>, take theirs: List<Square>) -> Game {
  Game.on(
    Maze.comb(),
    Gardener { square: 0, statues: yours },
    Gardener { square: 98, statues: theirs },
  )
}

test "a turn is up to three steps, and then a cut" {
  var game = race([10], [88])
  expect game.step(1) and game.step(2) and game.step(3) and not game.step(4)
  expect game.cut(Edge { low: 3, high: 14 }) == Edge { low: 0, high: 1 }
  expect game.turn == :rival and game.step(97)
  expect game.you.square == 3 and game.rival.square == 97
}

test "nobody jumps, walks through a hedge or cuts a passage" {
  var game = race([10], [88])
  expect not game.step(2) and not game.step(0)
  expect game.step(1) and not game.step(12)
  expect game.cut(Edge { low: 1, high: 2 }) is none
  expect game.turn == :you and game.steps_left == 2
}

test "you collect your statues in passing, and leave your rival's" {
  var game = race([10, 2], [1])
  expect game.step(1) and game.step(2) and game.step(3)
  expect game.you.statues == [10] and game.rival.statues == [1]
}

test "the last statue wins at once, and nothing moves after that" {
  var game = race([1], [97])
  expect game.step(1) and game.winner() == :you
  expect not game.step(2) and game.cut(Edge { low: 3, high: 14 }) is none
}

test "one gardener doesn't block the other" {
  var game = Game.on(
    Maze.comb(),
    Gardener { square: 0, statues: [10] },
    Gardener { square: 1, statues: [88] },
  )
  expect game.step(1) and game.step(2)
}

test "a new race starts level" (garden: u64) {
  game = Game.new(garden)
  expect game.you.statues.size == 5 and game.rival.statues.size == 5
  for i, statue in game.you.statues {
    yours = game.maze.route(game.you.square, statue)
    theirs = game.maze.route(game.rival.square, game.rival.statues[i])
    expect theirs == yours.map(square => opposite(square))
  }
}
