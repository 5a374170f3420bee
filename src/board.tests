import ./game { Gardener }

fn drawn(race: Game, shown: Preview?, regrown: Edge? = none) -> List<Text> {
  var frame = Frame.new((columns, rows))
  draw(edit frame, race, shown, regrown)
  frame.text().lines().map(line => "{line}")
}

fn on_comb(you: Square, rival: Square) -> Game {
  Game.on(
    Maze.comb(),
    Gardener { square: you, statues: [15] },
    Gardener { square: rival, statues: [3] },
  )
}

test "the garden has its gardeners, their statues and their ways" {
  expect drawn(on_comb(1, 12), none)[..5] == [
    "██████████████████████████████████████████████",
    "██•◦░░@@░░ ◦░░▜▛░░  ░░  ░░  ░░  ░░  ░░  ░░  ██",
    "██░░██████████████████████████████████████████",
    "██•◦░░&&░░• ░░• ░░▟▙░░  ░░  ░░  ░░  ░░  ░░  ██",
    "██░░██████████████████████████████████████████",
  ]
}

test "a preview marks the cut, its loop, what closes and the ways after that" {
  race = on_comb(1, 12)
  expect drawn(race, Preview.of(race, Edge { low: 4, high: 15 }))[1..4] == [
    "██::XX@@░░•:░░▜▛░░•◦░░  ░░  ░░  ░░  ░░  ░░  ██",
    "██░░██████████████<>██████████████████████████",
    "██::░░&&░░:◦░░:◦░░▟▙░░  ░░  ░░  ░░  ░░  ░░  ██",
  ]
}

test "the hedge that grew last stands out" {
  expect drawn(on_comb(1, 12), none, Edge { low: 1, high: 12 })[2].starts_with("██░░██▓▓██")
}

test "nothing is hidden under a gardener" {
  expect drawn(on_comb(1, 1), none)[1].contains("@&")
  expect drawn(on_comb(3, 15), none)[1].contains("@▛")
  expect drawn(on_comb(3, 15), none)[3].contains("▟&")
}

test "an older passage is always darker, and has as many weeds or more" {
  for age in 1..=oldest_age {
    :rgb(younger, _, _) = passage_mark(age - 1).style.background else panic("it has no shade")
    :rgb(older, _, _) = passage_mark(age).style.background else panic("it has no shade")
    expect older < younger
  }

  expect [0, 30, 60, oldest_age].map(age => passage_mark(age).text) == ["  ", " ,", ",,", "░░"]
}
