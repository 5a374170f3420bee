import ./model

test "a route goes around the hedges" {
  maze = Maze.comb()
  expect maze.route(2, 13) == [2, 1, 0, 11, 12, 13]
  expect maze.route(13, 2) == [13, 12, 11, 0, 1, 2]
  expect maze.route(50, 50) == [50]
  expect maze.is_hedge(Edge { low: 2, high: 13 }) and not maze.is_hedge(Edge { low: 0, high: 11 })
}

test "a cut closes the oldest passage on its loop, and not an older one elsewhere" {
  var maze = Maze.comb()
  expect maze.cut(Edge { low: 13, high: 24 }) == Edge { low: 11, high: 12 }
  expect maze.route(12, 11) == [12, 13, 24, 23, 22, 11]

  // The passage that was just cut is on this loop too, but it's the youngest.
  expect maze.cut(Edge { low: 12, high: 23 }) == Edge { low: 12, high: 13 }
  expect maze.passages.last_items(2) == [Edge { low: 13, high: 24 }, Edge { low: 12, high: 23 }]
}

test "cuts and routes match a plain model" (choices: [u8; 12], from: Square, to: Square) {
  var maze = Maze.comb()
  for choice in choices {
    hedges = maze.hedges()
    hedge = hedges[choice % hedges.size]
    expected = model.after_cut(maze.passages, hedge)
    _ = maze.cut(hedge)
    expect maze.passages == expected
    expect maze.route(from, to).size - 1 == model.distances(expected, from)[to]
  }
}

test "a plan with loops, repeats or holes still makes a maze" (choices: List<u8>) {
  plan = choices.map(choice => grid.edges[choice % grid.edges.size])
  expect model.has_one_route_everywhere(Maze.from_plan(plan).passages)
}
