// How far each gardener has to go, and what a cut would do to that.
import ./game { Game, Gardener }
import ./grid { Edge, Square }
import ./maze { Maze }

// Returns the route to the gardener's nearest statue, or to the first listed if there's a tie. With
// no statues left, it's just the square that they're on.
pub fn way_to_statue(maze: Maze, gardener: Gardener) -> List<Square> {
  claim result.size > 0
  claim gardener.statues.is_empty()
    or any statue in gardener.statues { maze.is_route(result, gardener.square, statue) }
  claim every statue in gardener.statues { result.size <= maze.route(gardener.square, statue).size }

  nearest = gardener.statues.min_by(statue => maze.route(gardener.square, statue).size)
  maze.route(gardener.square, nearest else gardener.square)
}

// The steps to the gardener's nearest statue.
pub fn distance(maze: Maze, gardener: Gardener) -> Size {
  claim gardener.statues.is_empty()
    or any statue in gardener.statues { result == maze.route(gardener.square, statue).size - 1 }
  claim every statue in gardener.statues { result <= maze.route(gardener.square, statue).size - 1 }

  way_to_statue(maze, gardener).size - 1
}

pub data Preview {
  hedge: Edge,
  ring: List<Square>,  // the loop that the cut makes, from one side of the hedge to the other
  closes: Edge,
  maze: Maze,  // as the cut leaves it
  your_distance: Size,
  rival_distance: Size,
}

// Returns none if the cut isn't allowed.
pub fn Preview.of(game: Game, hedge: Edge) -> Preview? {
  claim (result is not none) == (game.winner() is none and game.maze.is_hedge(hedge))
  claim if result is some(shown) {
    shown.hedge == hedge and game.maze.is_route(shown.ring, hedge.low, hedge.high)
  }

  // What's marked is open now, and is all that the real cut closes.
  claim if result is some(shown) {
    every passage in game.maze.passages {
      after_cut(game, hedge).maze.is_hedge(passage) == (passage == shown.closes)
    } and not game.maze.is_hedge(shown.closes)
  }

  // The maze and the distances are those that the real cut gives.
  claim if result is some(shown) {
    real = after_cut(game, hedge)
    shown.maze.passages == real.maze.passages
      and shown.your_distance == distance(real.maze, real.you)
      and shown.rival_distance == distance(real.maze, real.rival)
  }

  var trial = copy game
  closes = try trial.cut(hedge)
  Preview {
    hedge,
    ring: game.maze.route(hedge.low, hedge.high),
    closes,
    maze: trial.maze,
    your_distance: distance(trial.maze, trial.you),
    rival_distance: distance(trial.maze, trial.rival),
  }
}

// The real cut, in a form that claims can call.
fn after_cut(game: Game, hedge: Edge) -> Game {
  var next = copy game
  _ = next.cut(hedge)
  next
}
