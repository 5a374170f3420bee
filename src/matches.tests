import ./game { Gardener }
import ./maze { Maze }
import ./screens { Screen, edge_at, rivals_turn, square_at, standing, turns }

fn won_by(side: Side) -> Game {
  you = Gardener { square: 0, statues: [1] }
  var race = Game.on(Maze.comb(), you, Gardener { square: 98, statues: [97] }, side)
  expect race.step(race.gardener(side).statues[0]) and race.winner() == side
  race
}

test "matches agree with a plain list of their races' winners" (goal: Goal, winners: [Side; 40]) {
  unfinished = Game.new(7)
  var contest = Match.new(goal), listed = List<Side>(), first = Side.you
  for winner in winners {
    expect contest.goal == goal and contest.race_number() == listed.size + 1
    expect contest.goes_first() == first and contest.winner(unfinished) is none
    finished = won_by(winner)
    for side in Side.all {
      expect contest.wins(side, unfinished) == listed.count(each => each == side)
      expect contest.wins(side, finished) == (listed + [winner]).count(each => each == side)
    }

    listed.push(winner)
    if listed.count(each => each == winner) == goal {
      expect contest.winner(finished) == winner
      (listed, first) = ([], :you)
    } else {
      expect contest.winner(finished) is none
      first = first.other
    }

    contest = contest.after(finished)
  }
}

test "a match to 2 from garden 7 is won in three races, and then a new one begins" {
  var screen = Screen.new(7, :cunning, Match.new(2))
  expect standing(screen.text()) == "First to 2 wins: You 0, Rival 0 / Race 1: you go first"
  _ = screen.press(turns([1, 0, 1, 3, 1, 0, 3, 2, 1, 3, 7, 1, 1]) + rivals_turn)
  expect standing(screen.press("  ")) == "First to 2 wins: You 0, Rival 0 / Race 1"
  expect standing(screen.press(" ")) == "First to 2 wins: You 1, Rival 0 / Race 1"
  expect screen.picture().status() == "You win! That was your last statue."

  expect screen.press("n").contains("garden 8, cunning rival")
  for column in [10, 9, 8] {
    _ = screen.wait(250ms)
    expect screen.picture().squares_marked("&") == [square_at(column, 7)]
    expect screen.picture().squares_marked("@") == [square_at(0, 0)]
  }

  previewing = screen.wait(250ms)
  expect standing(previewing) == "First to 2 wins: You 1, Rival 0 / Race 2: your rival goes first"
  screen.expect_reply(edge_at((7, 2), (7, 3)), "14 → 14 the same", "11 → 11 the same")
  expect screen.state.history.regrown == edge_at((7, 5), (8, 5))
  replying = screen.text()
  expect standing(replying) == "First to 2 wins: You 1, Rival 0 / Race 2"
  expect replying.contains("3 steps left") and screen.press("un") == replying

  _ = screen.press(turns([0; 8]))
  expect standing(screen.text()) == "First to 2 wins: You 1, Rival 0 / Race 2"
  expect standing(screen.wait(250ms)) == "First to 2 wins: You 1, Rival 1 / Race 2"
  expect screen.state.race.rival.square == square_at(0, 1)

  expect screen.press("n").contains("garden 9, cunning rival")
  expect standing(screen.text()) == "First to 2 wins: You 1, Rival 1 / Race 3: you go first"
  _ = screen.press(turns([4, 1, 1, 5, 3, 1, 3, 1, 3, 1, 1, 1, 0, 4, 1, 0]) + rivals_turn + "   ")
  expect standing(screen.text()) == "First to 2 wins: You 2, Rival 1 / Race 3"
  expect screen.picture().status() == "You win! That was your last statue. You won the match 2–1."
  expect screen.text().lines()[21].starts_with("n next garden, and a new match")

  var fresh = Screen.new(10, :cunning, Match.new(2))
  expect screen.press("n") == fresh.text()
  expect standing(screen.text()) == "First to 2 wins: You 0, Rival 0 / Race 1: you go first"
}
