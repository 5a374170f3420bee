import ./game { Gardener }
import ./maze { Maze }
import ./model

// On a comb, where you walk along the top row and your rival along the bottom one.
fn with_statues(take statues: List<Square>) -> App {
  you = Gardener { square: 0, statues }
  race = Game.on(Maze.comb(), you, Gardener { square: 98, statues: [88] })
  App { garden: 7, temper: :cunning, race }
}

test "the third step leads on to choosing a cut" {
  var app = with_statues([10])
  app.go(:right)
  app.follow_way()
  expect app.phase() == :walking and app.preview() is none
  app.go(:right)
  expect app.phase() == :aiming and app.preview()?.hedge == Edge { low: 3, high: 14 }
  app.go(:right)
  expect app.race.you.square == 3 and app.preview()?.hedge == Edge { low: 4, high: 15 }
}

test "bumping into a hedge or the wall costs nothing" {
  var app = with_statues([10])
  app.go(:right)
  app.go(each(Direction.up, Direction.down))
  expect app.refusal == :blocked and app.race.steps_left == 2 and app.race.you.square == 1
  app.go(:left)
  expect app.refusal is none
}

test "taking back a step puts back the statue that it collected" {
  var app = with_statues([3, 10])
  for _ in 0..3 { app.follow_way() }
  expect app.race.you.statues == [10]
  app.take_back()
  expect app.phase() == :walking and app.race.you == Gardener { square: 2, statues: [3, 10] }
  for _ in 0..5 { app.take_back() }
  expect app.race.you.square == 0 and app.race.steps_left == 3
}

test "a statue is put back whichever step collected it" {
  statue: Square = each(1..=3)
  var app = with_statues([statue, 10])
  for _ in 0..statue { app.follow_way() }
  expect app.race.you.statues == [10]
  app.take_back()
  expect app.race.you == Gardener { square: statue - 1, statues: [statue, 10] }
}

test "you can stop early, and change your mind" {
  var app = with_statues([10])
  app.follow_way()
  app.confirm()
  expect app.phase() == :aiming
  app.take_back()
  expect app.phase() == :walking and app.race.you.square == 1
}

test "the rival walks, shows its cut and makes it, and none of that can be taken back" {
  var app = with_statues([10])
  app.follow_way()
  app.confirm()
  app.confirm()
  for _ in 0..4 { app.advance_rival() }
  shown = app.preview() else panic("the rival shows its cut")
  expect app.phase() == :watching and app.race.rival.square == 95
  app.take_back()
  app.advance_rival()
  app.take_back()
  expect app.phase() == :walking and app.race.you.square == 1
  expect app.history.regrown == shown.closes and app.race.maze.passages == shown.maze.passages
}

// The hedge that the rival means to cut, once the player has made a first cut without walking.
fn first_reply(garden: u64, temper: Temper) -> Edge {
  var app = App.new(garden, temper)
  app.confirm()
  app.confirm()
  for _ in 0..4 { app.advance_rival() }
  hedge = app.preview()?.hedge else panic("the rival shows its cut")
  expect rival.next_move(app.race, temper) == :cut(hedge)
  hedge
}

test "the rival plays with the temper that was chosen" {
  // In many gardens both tempers choose the same cut, which shows nothing.
  gardens: List<u64> = [1, 2, 3, 4, 5, 6, 7]
  expect gardens.count(garden => first_reply(garden, :gentle) != first_reply(garden, :cunning)) > 0
}

test "a new race starts only once this one is won" {
  var app = with_statues([3])
  app.start_next_race()
  for _ in 0..3 { app.follow_way() }
  expect app.garden == 7 and app.phase() == :over and app.preview() is none
  app.start_next_race()
  expect app.garden == 8 and app.phase() == :walking
}

test "the rival opens a match's second race with a full turn, in the usual garden" (garden: u64) {
  var app = App.new(garden, :cunning, Match { goal: 2, your_wins: 1, rival_wins: 0 })
  usual = Game.new(garden)
  expect app.race.maze.passages == usual.maze.passages
  expect app.race.you == usual.you and app.race.rival == usual.rival
  for steps_left in [3, 2, 1, 0, 0] {
    expect app.phase() == :watching and app.race.steps_left == steps_left
    app.advance_rival()
  }

  expect app.phase() == :walking and app.race.steps_left == 3 and app.race.you == usual.you
}

type Action = go(Direction) | follow_way | next_that_matters | confirm | take_back | rival_beat

fn perform(edit app: App, action: Action) {
  match action {
    :go(direction) => app.go(direction)
    :follow_way => app.follow_way()
    :next_that_matters => app.aim_at_next_that_matters()
    :confirm => app.confirm()
    :take_back => app.take_back()
    :rival_beat => app.advance_rival()
  }
}

test "whatever the player does, the maze changes only as it was previewed" (
  garden: u64,
  contest: Match?,
  actions: [Action; 80],
) {
  var app = App.new(garden, :cunning, contest)
  for action in actions {
    before = app.race
    shown = app.preview()
    perform(edit app, action)

    if app.race.turn == before.turn {
      expect app.race.maze.passages == before.maze.passages
    } else {
      expect app.race.maze.passages == shown?.maze.passages
      expect model.has_one_route_everywhere(app.race.maze.passages)
    }

    // Nobody is moved by the other gardener's actions.
    idle = if action == :rival_beat { game.Side.you } else { game.Side.rival }
    expect app.race.gardener(idle) == before.gardener(idle)
  }
}

fn position(race: Game) -> (List<Edge>, Gardener, Gardener, Side, Size) {
  (race.maze.passages, race.you, race.rival, race.turn, race.steps_left)
}

test "whatever has been done, resuming brings back all of it but the cursor" (
  garden: u64,
  temper: Temper,
  contest: Match?,
  actions: [Action; 80],
) {
  var app = App.new(garden, temper, contest)
  for action in actions {
    perform(edit app, action)
    resumed = App.resume(app.progress()) else panic("its own moves were refused")
    expect resumed.progress() == app.progress() and resumed.history.regrown == app.history.regrown
    expect position(resumed.race) == position(app.race)
    expect resumed.history.earlier.map(position) == app.history.earlier.map(position)
    has_to_cut = app.phase() == :aiming and app.race.steps_left == 0
    expect resumed.aim == if has_to_cut { first_aim(app.race) } else { none }
  }
}

fn in_garden_7(take moves: List<Move>, contest: Match? = none) -> App? {
  App.resume(Progress { garden: 7, temper: :cunning, contest, moves })
}

test "moves that the rules forbid aren't resumed" {
  expect in_garden_7([:step(11), :step(22), :step(33)]) is not none
  expect in_garden_7([:step(11), :step(22), :step(33), :step(22)]) is none  // a fourth step
  expect in_garden_7([:step(22)]) is none                                   // a jump
  expect in_garden_7([:step(11), :step(12)]) is none                        // through a hedge
  expect in_garden_7([:cut(Edge { low: 0, high: 11 })]) is none             // a passage

  second_race = Match { goal: 2, your_wins: 0, rival_wins: 1 }
  expect in_garden_7([:step(11)], second_race) is none  // out of turn
}

test "a finished race resumes as finished, and no move can follow it" {
  var app = App.new(7, :cunning)
  while app.phase() != :over {
    app.confirm()
    app.advance_rival()
  }

  expect in_garden_7(app.history.moves)?.race.winner() == :rival
  back = app.race.maze.route(app.race.rival.square, 98)[1]
  expect in_garden_7(
    app.history.moves + [each(Move.step(back), Move.cut(app.race.maze.hedges()[0]))]
  ) is none
}
