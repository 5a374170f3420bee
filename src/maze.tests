test "a route goes around the hedges" {
  maze = Maze.comb()
  expect maze.route(2, 13) == [2, 1, 0, 11, 12, 13]
  expect maze.route(13, 2) == [13, 12, 11, 0, 1, 2]
  expect maze.route(50, 50) == [50]
  expect maze.is_hedge(Edge { low: 2, high: 13 }) and not maze.is_hedge(Edge { low: 0, high: 11 })
}
