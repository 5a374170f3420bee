// What's remembered of a race's moves. Every move is made or taken back here, whether it's the
// player's, the rival's or one that's being resumed, so the history keeps in step with the race.
import ./game { Game, Move }
import ./grid { Edge }

pub type History {
  // Both gardeners' moves, without the steps that were taken back.
  pub readonly moves: List<Move> = [],
  // The race before each step of the player's turn, for taking steps back.
  pub readonly earlier: List<Game> = [],
  // The hedge that grew last.
  pub readonly regrown: Edge? = none,
}

pub fn History.new() -> History { History {} }

// Resuming a long race is quicker if the list of its moves never has to grow.
pub fn History.with_room_for(move_count: Size) -> History {
  var history = History.new()
  history.moves.reserve(move_count)
  history
}

// Whether either gardener has cut yet. Every cut makes a hedge grow.
pub fn History.has_a_cut(self) -> Bool { @regrown is not none }

// Returns false, and changes nothing, if the move isn't allowed.
pub fn History.make_move(edit self, edit race: Game, move: Move) -> Bool {
  match move {
    // Only the player's steps can be taken back.
    :step(to) if race.turn == :you => {
      before = race
      if not race.step(to) { return false }
      @earlier.push(before)
    }
    :step(to) => if not race.step(to) { return false }
    :cut(hedge) => {
      @regrown = race.cut(hedge) else return false
      @earlier.clear()
    }
  }

  @moves.push(move)
  true
}

// Does nothing unless the player has taken a step this turn.
pub fn History.take_back_step(edit self, edit race: Game) {
  race = @earlier.pop() else return
  _ = @moves.pop()
}
