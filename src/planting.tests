import ./maze { Maze }
import ./model

test "a plan is a whole maze, which is planted just as it's planned" (seed: u64) {
  var rng = random.new(seed)
  plan = plan_passages(edit rng)
  expect model.has_one_route_everywhere(plan)
  expect Maze.from_plan(plan).passages == plan
}

test "a plan is the same after half a turn, and opposite passages are next in age" (seed: u64) {
  var rng = random.new(seed)
  for pair in plan_passages(edit rng).chunks(2) { expect pair[1] == pair[0].opposite() }
}

test "seeds make different mazes" {
  var first = random.new(1), second = random.new(2)
  expect Set.of(plan_passages(edit first)) != Set.of(plan_passages(edit second))
}

test "statues are spread out, and never share a square with a statue or a start" (seed: u64) {
  var rng = random.new(seed)
  squares = place_statues(edit rng, 0) + [0]
  expect Set.of(squares + squares.map(square => opposite(square))).size == 12
  for i, a in squares {
    for b in squares[..i] { expect grid.open_distance(a, b) >= 3 }
  }
}
