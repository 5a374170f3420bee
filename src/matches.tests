import ./game { Gardener }
import ./maze { Maze }

fn won_by(side: Side) -> Game {
  you = Gardener { square: 0, statues: [1] }
  var race = Game.on(Maze.comb(), you, Gardener { square: 98, statues: [97] }, side)
  expect race.step(race.gardener(side).statues[0]) and race.winner() == side
  race
}

test "matches agree with a plain list of their races' winners" (goal: Goal, winners: [Side; 40]) {
  unfinished = Game.new(7)
  var contest = Match.new(goal), listed = List<Side>(), first = Side.you
  for winner in winners {
    expect contest.goal == goal and contest.race_number() == listed.size + 1
    expect contest.goes_first() == first and contest.winner(unfinished) is none
    finished = won_by(winner)
    for side in Side.all {
      expect contest.wins(side, unfinished) == listed.count(each => each == side)
      expect contest.wins(side, finished) == (listed + [winner]).count(each => each == side)
    }

    listed.push(winner)
    if listed.count(each => each == winner) == goal {
      expect contest.winner(finished) == winner
      (listed, first) = ([], :you)
    } else {
      expect contest.winner(finished) is none
      first = first.other
    }

    contest = contest.after(finished)
  }
}
