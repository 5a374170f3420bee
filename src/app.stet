// The state of the interface, and what the player can do to it. It knows nothing of keys or time.
must not panic

import ./aim { Aim, matters }
import ./game { Game, Move, Side }
import ./grid { Direction, Edge, Square }
import ./history { History }
import ./matches { Match }
import ./preview { Preview }
import ./replay
import ./rival { Temper }

pub type Phase = walking | aiming | watching | over

// Why the player's last action did nothing.
pub type Refusal = blocked | no_cut_matters | race_stands

// All that it takes to pick up play again. It has the latest race's moves and not its position, so
// it can only describe a position that the rules allow.
pub data Progress { garden: u64, temper: Temper, contest: Match?, moves: List<Move> }

pub type App {
  // The garden's number, which decides its maze and its statues.
  pub readonly garden: u64,
  pub readonly temper: Temper,
  // The match that this race is part of, if any.
  pub readonly contest: Match? = none,
  pub readonly race: Game,
  pub readonly history: History = History.new(),
  // The cut that either gardener is considering.
  aim: Aim? = none,
  pub readonly refusal: Refusal? = none,
  pub is_reading_rules: Bool = false,
}
  claim are_steps_before(@history.earlier, @race)
  // The moves lead from the start of the garden to this very race.
  claim replay.leads_to(
    @garden,
    goes_first(@contest),
    @history.moves,
    @race,
    @history.earlier,
    @history.regrown,
  )
  // The cursor is always on a cut that's allowed.
  claim if @aim is some(aim) { @race.winner() is none and @race.maze.is_hedge(aim.hedge) }
  // The cunning rival never aims at a cut that leaves the player a win that it could have stopped.
  claim if @temper == :cunning and @race.turn == :rival and @aim is some(aim) {
    not rival.throws_race_away(@race, aim.hedge)
  }
  // The player is never left walking with no steps.
  claim @race.steps_left > 0
    or @aim is not none
    or @race.turn == :rival
    or @race.winner() is not none
  // Once it has started, the race changes only by a step, by the player's taking one back, or by
  // the cut under the cursor.
  claim every method except [start_next_race, start_again] {
    identical(@race, old @race)
      or @race.is_step_from(old @race)
      or (@race.turn == :you and (old @race).is_step_from(@race))
      or (@race.is_cut_from(old @race) and @race.maze.passages.last() == (old @aim)?.hedge)
  }
  // The earlier races are the ones that really were. A step adds the race that it started from, and
  // a step back returns to the last of those.
  claim every method except [start_next_race, start_again] {
    if @history.earlier.size > old @history.earlier.size {
      identical(@history.earlier, old @history.earlier + [old @race])
    } else if @race.turn == :you and (old @race).turn == :you {
      identical(
        @history.earlier + [@race],
        (old @history.earlier + [old @race])[..=@history.earlier.size],
      )
    }
  }
  // Short of starting again, nothing that the player does on the rival's turn moves the rival or
  // its cursor.
  claim every pub method except [advance_rival, start_again] {
    if (old @race).turn == :rival and (old @race).winner() is none {
      identical(@race, old @race) and @aim == old @aim
    }
  }
  // A win stays won, until the next race takes it into the match's score, or a single race is
  // started again.
  claim every method except [start_next_race, start_again] {
    if (old @race).winner() is not none { identical(@race, old @race) }
  }
  // A refusal's message never outlasts a move of either gardener or of the cursor.
  claim every pub method {
    if @refusal is not none { identical(@race, old @race) and @aim == old @aim }
  }
  claim every method except [start_next_race] {
    @garden == old @garden and @contest == old @contest
  }
  claim every method {
    @temper == old @temper and @contest?.goal == (old @contest)?.goal
  }

// There's an earlier race for each step of the player's turn, and each is one step behind the next.
spec fn are_steps_before(earlier: [Game], race: Game) -> Bool {
  earlier.size == (if race.turn == :you { 3 - race.steps_left } else { 0 })
    and every i in 1..earlier.size { earlier[i].is_step_from(earlier[i - 1]) }
    and if earlier.last() is some(before) { race.is_step_from(before) }
}

pub fn App.new(garden: u64, temper: Temper, contest: Match? = none) -> App {
  claim terminates
  claim never panics
  claim result.garden == garden and result.temper == temper and result.contest == contest
  claim identical(result.race, Game.new(garden, goes_first(contest)))

  App { garden, temper, contest, race: Game.new(garden, goes_first(contest)) }
}

fn goes_first(contest: Match?) -> Side {
  claim (result == :rival) == (contest is some(current) and current.race_number() % 2 == 0)

  contest?.goes_first() else :you
}

pub fn App.progress(self) -> Progress {
  Progress { garden: @garden, temper: @temper, contest: @contest, moves: @history.moves }
}

// Plays the moves again. Returns none if one of them isn't allowed.
pub fn App.resume(progress: Progress) -> App? {
  claim terminates
  claim never panics
  claim (result is none)
    == (replay.outcome(progress.garden, goes_first(progress.contest), progress.moves) is none)
  claim if result is some(app) { app.progress() == progress and not app.is_reading_rules }

  // Aiming isn't kept, so there's a cursor only if the player has no steps left.
  claim if result is some(app) and app.aim is some(aim) {
    app.race.turn == :you and app.race.steps_left == 0 and aim == first_aim(app.race)
  }

  Progress { garden, temper, contest, moves } = progress
  first = goes_first(contest)
  var race = Game.new(garden, first), history = History.with_room_for(moves.size)
  for done, move in moves {
    invariant history.moves == moves[..done]
    invariant replay.leads_to(garden, first, moves[..done], race, history.earlier, history.regrown)
    invariant are_steps_before(history.earlier, race)

    proof if replay.outcome(garden, first, moves[..=done]) is none {
      replay.stays_forbidden(garden, first, moves, done + 1)
    }

    if not history.make_move(edit race, move) { return none }
  }

  App { garden, temper, contest, race, history, aim: aim_if_out_of_steps(race) }
}

// Whenever play stops, all of it comes back, apart from the cursor, a refusal and the open rules.
pub proof fn resuming_changes_nothing(app: App) {
  claim App.resume(app.progress()) is some(resumed)
    and resumed.garden == app.garden
    and resumed.temper == app.temper
    and resumed.contest == app.contest
    and identical(resumed.race, app.race)
    and resumed.history.moves == app.history.moves
    and identical(resumed.history.earlier, app.history.earlier)
    and resumed.history.regrown == app.history.regrown
}

pub fn App.phase(self) -> Phase {
  claim (result == :over) == (@race.winner() is not none)
  claim (result == :watching) == (@race.winner() is none and @race.turn == :rival)

  if @race.winner() is not none { return :over }
  if @race.turn == :rival { return :watching }
  if @aim is none { :walking } else { :aiming }
}

pub fn App.preview(self) -> Preview? {
  claim never panics
  claim if @phase() != :watching { (result is not none) == (@phase() == :aiming) }

  Preview.of(@race, try @aim?.hedge)
}

// Whether the cut that `shown` previewed has just been made, with the distances that it gave.
spec fn App.has_made(self, shown: Preview) -> Bool {
  @race.maze.passages == shown.maze.passages
    and @race.maze.passages.last() == shown.hedge
    and @race.maze.is_hedge(shown.closes)
    and @history.regrown == shown.closes
    and preview.distance(@race.maze, @race.you) == shown.your_distance
    and preview.distance(@race.maze, @race.rival) == shown.rival_distance
}

// Takes a step, or moves the cursor.
pub fn App.go(edit self, direction: Direction) {
  claim never panics
  claim if (old self).phase() == :walking
      and grid.neighbor(old @race.you.square, direction) is some(to)
      and @race.maze.connects(old @race.you.square, to) {
    @race.is_step_from(old @race) and @race.you.square == to
  } else {
    identical(@race, old @race)
  }

  @refusal = none
  if @phase() == :aiming {
    @aim = @aim.map(aim => aim.moved(@race.maze, direction))
  } else if @phase() == :walking {
    if grid.neighbor(@race.you.square, direction) is some(to) {
      @walk(to)
    } else {
      @refusal = :blocked
    }
  }
}

// Takes a step toward the nearest statue.
pub fn App.follow_way(edit self) {
  claim never panics
  claim if (old self).phase() == :walking {
    @race.is_step_from(old @race)
  } else {
    identical(@race, old @race)
  }

  @refusal = none
  if @phase() == :walking { @walk(preview.way_to_statue(@race.maze, @race.you)[1]) }
}

fn App.walk(edit self, to: Square) {
  proved require @phase() == :walking

  if @history.make_move(edit @race, :step(to)) {
    @aim = aim_if_out_of_steps(@race)
  } else {
    @refusal = :blocked
  }
}

// The cursor opens by itself after the player's third step, unless that step won.
fn aim_if_out_of_steps(race: Game) -> Aim? {
  has_to_cut = race.turn == :you and race.steps_left == 0 and race.winner() is none
  if has_to_cut { first_aim(race) } else { none }
}

fn first_aim(race: Game) -> Aim { Aim.nearest(race.maze, grid.block_of(race.you.square)) }

pub fn App.aim_at_next_that_matters(edit self) {
  claim never panics
  claim identical(@race, old @race)

  // The cursor lands on a cut that changes a distance. If there's none, the player is told so.
  claim if (old self).phase() == :aiming {
    if any hedge: Edge { matters(@race, hedge) } {
      @aim is some(next) and matters(@race, next.hedge)
    } else {
      @aim == old @aim and @refusal == :no_cut_matters
    }
  }

  if @phase() == :aiming and @aim is some(aim) {
    if aim.next_that_matters(@race) is some(next) {
      @aim = next
      @refusal = none
    } else {
      @refusal = :no_cut_matters
    }
  }
}

// Ends the walk early, or makes the cut that's being previewed.
pub fn App.confirm(edit self) {
  claim never panics
  claim if (old self).phase() == :aiming {
    (old self).preview() is some(shown) and @has_made(shown) and @phase() == :watching
  } else {
    identical(@race, old @race)
  }

  claim if (old self).phase() == :walking { @phase() == :aiming }

  @refusal = none
  match @phase() {
    :walking => @aim = first_aim(@race)
    :aiming => @make_cut()
    :watching | :over => {}
  }
}

// Takes back the last step, or the choice to stop walking. A cut can't be taken back.
pub fn App.take_back(edit self) {
  claim never panics

  // It never undoes a cut, moves the rival or brings a finished race back.
  claim identical(@race.maze, old @race.maze) and @race.turn == old @race.turn
  claim @race.rival == old @race.rival and @race.winner() == (old @race).winner()

  // The only way to get a step back is to return to the race as it was before that step.
  claim if (old self).has_step_to_take_back() {
    (old @history.earlier).last() is some(before)
      and identical(@race, before)
      and (old @race).is_step_from(@race)
  } else {
    identical(@race, old @race)
  }

  claim if (old self).phase() is :walking | :aiming { @phase() == :walking }

  @refusal = none
  if @phase() is :watching | :over { return }
  stopped_early = @aim is not none and @race.steps_left > 0
  @aim = none
  if not stopped_early { @history.take_back_step(edit @race) }
}

// A player who is aiming with steps left chose to stop, and takes that choice back first.
spec fn App.has_step_to_take_back(self) -> Bool {
  (@phase() == :walking and @race.steps_left < 3) or (@phase() == :aiming and @race.steps_left == 0)
}

fn App.make_cut(edit self) {
  aim = @aim.take() else panic("a cut is previewed first")
  if not @history.make_move(edit @race, :cut(aim.hedge)) { panic("the cursor is on a hedge") }
}

// Plays one beat of the rival's turn: a step, then a look at its cut, and then the cut itself.
pub fn App.advance_rival(edit self) {
  claim never panics
  claim if (old self).phase() != :watching { identical(self, old self) }
  claim if (old self).phase() == :watching and (old self).preview() is some(shown) {
    @has_made(shown) and @phase() == :walking
  } else {
    identical(@race.maze, old @race.maze)
  }

  if @phase() != :watching { return }
  @refusal = none
  if @aim is not none { return @make_cut() }
  match rival.next_move(@race, @temper) {
    :step(to) => {
      if not @history.make_move(edit @race, :step(to)) { panic("the rival follows a route") }
    }
    :cut(hedge) => @aim = Aim.at(hedge)
  }
}

pub fn App.start_next_race(edit self) {
  claim never panics

  // A race that's still on can't be lost this way.
  claim if (old self).phase() != :over { identical(self, old self) }
  claim if (old self).phase() == :over {
    @garden == old @garden +% 1 and identical(@race, Game.new(@garden, goes_first(@contest)))
  }

  // The finished race counts once, for its winner, and the other gardener goes first. If it won the
  // match, a new one starts with the player.
  claim if (old @race).winner() is some(winner) and old @contest is some(was) {
    yours = was.your_wins + Int(winner == :you)
    theirs = was.rival_wins + Int(winner == :rival)
    @contest is some(now)
      and if max(yours, theirs) < was.goal {
        now.your_wins == yours and now.rival_wins == theirs and @race.turn != was.goes_first()
      } else {
        now.your_wins == 0 and now.rival_wins == 0 and @race.turn == :you
      }
  }

  // The score that's shown doesn't jump, unless the match is over.
  claim if old @contest is some(was) and was.winner(old @race) is none {
    every side: Side { @contest?.wins(side, @race) == was.wins(side, old @race) }
  }

  if @phase() != :over { return }
  self = App.new(@garden +% 1, @temper, @contest?.after(@race))
}

// In a match, every race is played to its end, so only steps that could be taken back may be
// undone.
pub fn App.can_start_again(self) -> Bool {
  @contest is none or (not @history.has_a_cut() and @phase() is :walking | :aiming)
}

// Puts the race back as it began.
pub fn App.start_again(edit self) {
  claim never panics

  // It works in any single race, and in a match while the player takes the race's first turn. Then
  // nothing is left of the earlier try. Otherwise it says why not, and nothing else changes.
  claim if @contest is none
      or (old @history.regrown is none and (old self).phase() is :walking | :aiming) {
    identical(self, App.new(old @garden, old @temper, old @contest))
  } else {
    identical(self, App { ..old self, refusal: :race_stands })
  }

  // It's no way out of a match's race. It never undoes a cut or a win, or touches the rival or its
  // turn, and the most that it does is to take back the steps of this turn.
  claim if @contest is not none {
    identical(@race.maze, old @race.maze)
      and @race.winner() == (old @race).winner()
      and @race.rival == old @race.rival
      and (identical(@race, old @race) or identical(@race, (old @history.earlier + [old @race])[0]))
  }

  proof replay.before_any_cut(@garden, goes_first(@contest), @history.moves)
  if @can_start_again() {
    self = App.new(@garden, @temper, @contest)
  } else {
    @refusal = :race_stands
  }
}
