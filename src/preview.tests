import ./model

test "the nearest statue is the nearest on foot" {
  gardener = Gardener { square: 5, statues: [16, 10] }
  expect way_to_statue(Maze.comb(), gardener) == [5, 6, 7, 8, 9, 10]
  expect distance(Maze.comb(), Gardener { square: 5, statues: [] }) == 0
}

test "one cut can be your shortcut and your rival's detour" {
  race = Game.on(
    Maze.comb(),
    Gardener { square: 5, statues: [16] },
    Gardener { square: 0, statues: [1] },
  )
  shown = Preview.of(race, Edge { low: 5, high: 16 }) else panic("that's a hedge")
  expect shown.closes == Edge { low: 0, high: 1 } and shown.ring.size == 12
  expect shown.your_distance == 1 and shown.rival_distance == 11
  expect Preview.of(race, Edge { low: 5, high: 6 }) is none
}

test "previews match a plain model" (garden: u64, choices: [u8; 4]) {
  var race = Game.new(garden)
  for choice in choices {
    hedges = race.maze.hedges()
    hedge = hedges[choice % hedges.size]
    shown = Preview.of(race, hedge) else panic("that's a hedge")
    expected = model.after_cut(race.maze.passages, hedge)
    expect race.maze.passages.filter(passage => not expected.has(passage)) == [shown.closes]
    expect shown.your_distance == model.steps_to_statue(expected, race.you)
    expect shown.rival_distance == model.steps_to_statue(expected, race.rival)
    expect race.cut(hedge) == shown.closes
  }
}
