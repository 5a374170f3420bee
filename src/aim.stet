// The cursor that chooses a hedge. It hops from hedge to hedge, so there's always a cut to preview.
import ./game { Game }
import ./grid { Block, Direction, Edge }
import ./maze { Maze }
import ./preview { Preview }

pub type Column = Int where 0 <= it <= 2 * grid.width

// `column` is the one that the cursor keeps close to as it goes up or down, as in a text editor.
pub data Aim { hedge: Edge, column: Column }

pub fn Aim.at(hedge: Edge) -> Aim { Aim { hedge, column: hedge.block().column } }

pub fn Aim.nearest(maze: Maze, to: Block) -> Aim {
  claim maze.is_hedge(result.hedge)

  hedge = maze.hedges().min_by(each => {
    (each.block().column - to.column).abs() + (each.block().row - to.row).abs()
  })

  Aim.at(hedge else panic("a maze always has hedges"))
}

// Left and right go along a row, and up and down go to the next row that has a hedge, so every
// hedge can be reached. The cursor stays put if there's no hedge that way.
pub fn Aim.moved(self, maze: Maze, direction: Direction) -> Aim {
  claim if maze.is_hedge(@hedge) { maze.is_hedge(result.hedge) }

  from = @hedge.block()
  if direction is :left | :right {
    ahead = maze.hedges().filter(hedge => {
      hedge.block().row == from.row and (hedge.block().column - from.column) * direction.columns > 0
    })

    next = ahead.min_by(hedge => (hedge.block().column - from.column).abs()) else return self
    return Aim.at(next)
  }

  ahead = maze.hedges().filter(hedge => (hedge.block().row - from.row) * direction.rows > 0)
  next = ahead.min_by(hedge => {
    ((hedge.block().row - from.row).abs(), (hedge.block().column - @column).abs())
  })

  Aim { hedge: next else @hedge, column: @column }
}

// Whether cutting there is allowed, and would change either gardener's distance.
pub spec fn matters(race: Game, hedge: Edge) -> Bool {
  shown = Preview.of(race, hedge) else return false
  shown.your_distance != preview.distance(race.maze, race.you)
    or shown.rival_distance != preview.distance(race.maze, race.rival)
}

// Goes on, in reading order and around again, to a cut that changes either gardener's distance.
// Returns none if there isn't one.
pub fn Aim.next_that_matters(self, race: Game) -> Aim? {
  require race.winner() is none
  claim if result is some(next) { race.maze.is_hedge(next.hedge) and matters(race, next.hedge) }
  claim if result is none {
    every hedge: Edge { not matters(race, hedge) }
  }

  hedges = race.maze.hedges()
  start = hedges.find(@hedge) else panic("the cursor is on a hedge")
  now = (preview.distance(race.maze, race.you), preview.distance(race.maze, race.rival))
  for hedge in hedges[start + 1..] + hedges[..=start] {
    shown = Preview.of(race, hedge) else panic("any hedge can be cut")
    if (shown.your_distance, shown.rival_distance) != now { return Aim.at(hedge) }
  }

  none
}
