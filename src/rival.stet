// The program's gardener. It only proposes moves, and the Game decides whether they're allowed.
import ./game { Game, Gardener, Move }
import ./grid { Edge, Square }
import ./maze { Maze }
import ./preview { Preview }

part rival_proofs

// `spite` is how much a step added to the other gardener's way counts, beside one saved on its own.
// A temper that `stops_wins` makes a safe cut whenever there is one, whatever that costs.
pub table Temper | spite: Int | stops_wins: Bool {
  gentle         | 0          | false
  cunning        | 1          | true
}

// Whether `walk` leads from the gardener past all of their statues, in three steps or fewer. Unlike
// a route, it may turn back.
pub spec fn is_winning_walk(maze: Maze, gardener: Gardener, walk: [Square]) -> Bool {
  1 <= walk.size <= 4
    and walk[0] == gardener.square
    and every i in 1..walk.size { maze.connects(walk[i - 1], walk[i]) }
    and every statue in gardener.statues { walk.has(statue) }
}

// Whether the cut is allowed, and leaves the other gardener no way to win on their next turn.
pub spec fn is_safe(race: Game, hedge: Edge) -> Bool {
  shown = Preview.of(race, hedge) else return false
  every walk: List<Square> {
    not is_winning_walk(shown.maze, race.gardener(race.turn.other), walk)
  }
}

// Whether the cut leaves a win that another cut would have stopped.
pub spec fn throws_race_away(race: Game, hedge: Edge) -> Bool {
  not is_safe(race, hedge) and any other: Edge { is_safe(race, other) }
}

// Returns a move for whoever's turn it is: a step toward their nearest statue while they have any
// steps left, and then the cut that suits them best.
pub fn next_move(race: Game, temper: Temper) -> Move {
  require race.winner() is none
  claim match result {
    :step(to) => race.steps_left > 0 and race.maze.connects(race.gardener(race.turn).square, to)
    :cut(hedge) => race.steps_left == 0 and race.maze.is_hedge(hedge)
  }

  claim if temper == :cunning and result is :cut(hedge) { not throws_race_away(race, hedge) }

  // It passes over the cheapest cut only if it's cunning, and that cut would throw the race away.
  claim if result is :cut(hedge)
      and race.maze.hedges().min_by(each => cost_of_cut(race, each, temper)) is some(cheapest) {
    hedge == cheapest or (temper == :cunning and throws_race_away(race, cheapest))
  }

  // Of the safe cuts, none is cheaper than the one that it makes.
  claim if result is :cut(hedge) {
    every other in race.maze.hedges() {
      if is_safe(race, other) {
        cost_of_cut(race, hedge, temper) <= cost_of_cut(race, other, temper)
      }
    }
  }

  if race.steps_left > 0 {
    return :step(preview.way_to_statue(race.maze, race.gardener(race.turn))[1])
  }

  best = race.maze.hedges().min_by(hedge => {
    (temper.stops_wins and leaves_a_win(race, hedge), cost_of_cut(race, hedge, temper))
  })

  chosen = best else panic("a maze always has hedges")
  prove every other: Edge {
    if temper == :cunning and is_safe(race, other) { is_safe(race, chosen) }
  } by {
    prove race.maze.hedges().has(other)
  }

  :cut(chosen)
}

// Whether the other gardener could collect all of their statues on the turn after this cut.
fn leaves_a_win(race: Game, hedge: Edge) -> Bool {
  claim result == not is_safe(race, hedge)

  shown = Preview.of(race, hedge) else panic("any hedge can be cut")
  tour_steps(shown.maze, race.gardener(race.turn.other)) <= game.steps_per_turn
}

fn cost_of_cut(race: Game, hedge: Edge, temper: Temper) -> Int {
  shown = Preview.of(race, hedge) else panic("any hedge can be cut")
  effort(shown.maze, race.gardener(race.turn))
    - temper.spite * effort(shown.maze, race.gardener(race.turn.other))
}

// The nearest statue counts for more than the rest, since the maze will have changed before the
// gardener sets out for those.
fn effort(maze: Maze, gardener: Gardener) -> Int {
  2 * preview.distance(maze, gardener) + tour_steps(maze, gardener)
}

// The fewest steps that collect every statue, if the maze stayed as it is. Each passage that leads
// to a statue is walked there and back, apart from those on the way to the farthest one.
fn tour_steps(maze: Maze, gardener: Gardener) -> Int {
  claim (result <= 3) == any walk: List<Square> { is_winning_walk(maze, gardener, walk) }

  var visited = Set<Square>(), farthest = 0
  spec var ways: List<List<Square>> = []
  for done, statue in gardener.statues {
    invariant are_ways(ways, maze, gardener.square, gardener.statues[..done])
    invariant is_summary(ways, visited, farthest)

    route = maze.route(gardener.square, statue)
    spec ways = ways + [route]
    visited.extend(route[1..])
    farthest = max(farthest, route.size - 1)
  }

  proof short_tours_are_wins(maze, gardener, ways, visited, farthest)
  2 * visited.size - farthest
}
