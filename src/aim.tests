import ./game { Gardener }

test "the cursor starts beside the gardener" {
  expect Aim.nearest(Maze.comb(), grid.block_of(5)).hedge == Edge { low: 5, high: 16 }
}

test "the cursor hops to the next hedge, and stops at the last" {
  maze = Maze.comb()
  aim = Aim.at(Edge { low: 1, high: 12 })
  expect aim.moved(maze, :right).hedge == Edge { low: 2, high: 13 }
  expect aim.moved(maze, :down).hedge == Edge { low: 12, high: 23 }
  expect aim.moved(maze, :left) == aim and aim.moved(maze, :up) == aim
}

test "going up or down, the cursor comes back to its column after a row with no hedge there" {
  var maze = Maze.comb()
  expect maze.cut(Edge { low: 16, high: 27 }) == Edge { low: 11, high: 12 }
  aim = Aim.at(Edge { low: 8, high: 19 })
  aside = aim.moved(maze, :down)
  expect aside.hedge == Edge { low: 11, high: 12 }
  expect aside.moved(maze, :down).hedge == Edge { low: 19, high: 30 }
  expect aside.moved(maze, :up) == aim
}

test "the arrows reach every hedge, and nothing else" (garden: u64) {
  maze = Game.new(garden).maze
  var reached = Set<Edge>(), waiting: List<Aim> = [Aim.nearest(maze, grid.block_of(0))]
  while waiting.pop() is some(aim) {
    if reached.has(aim.hedge) { continue }
    _ = reached.add(aim.hedge)
    for direction in Direction.all { waiting.push(aim.moved(maze, direction)) }
  }

  expect reached == Set.of(maze.hedges())
}

test "it can skip to the cuts that change a distance" {
  race = Game.on(
    Maze.comb(),
    Gardener { square: 9, statues: [21] },
    Gardener { square: 98, statues: [97] },
  )

  // This closes the start of the statue's row. No other cut in the rows below it matters.
  next = Aim.at(Edge { low: 10, high: 21 }).next_that_matters(race)
  expect next?.hedge == Edge { low: 12, high: 23 }
  around_again = Aim.at(Edge { low: 21, high: 32 }).next_that_matters(race)
  expect around_again?.hedge == Edge { low: 1, high: 12 }
}

test "there may be no cut that changes a distance" {
  race = Game.on(
    Maze.comb(),
    Gardener { square: 96, statues: [97] },
    Gardener { square: 98, statues: [97] },
  )
  expect Aim.at(Edge { low: 1, high: 12 }).next_that_matters(race) is none
}
