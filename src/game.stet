// The race. Both gardeners change it through `step` and `cut` alone, so they play by the same
// rules.
import random
import ./grid { Edge, Square, opposite }
import ./maze { Maze, is_on }
import ./planting
import ./signposts { has_no_repeats }

pub const steps_per_turn = 3

pub table Side | other: Side {
  you          | :rival
  rival        | :you
}

// `statues` are the ones that are still to be collected.
pub data Gardener { square: Square, statues: List<Square> }

pub type Move = step(Square) | cut(Edge)

pub type Game {
  pub readonly maze: Maze,
  pub readonly you: Gardener,
  pub readonly rival: Gardener,
  pub readonly turn: Side,
  pub readonly steps_left: Size = steps_per_turn,
}
  claim @steps_left <= 3
  // Nobody stands on a statue of their own without having collected it.
  claim not @you.statues.has(@you.square) and not @rival.statues.has(@rival.square)
  claim every method {
    identical(self, old self) or @is_step_from(old self) or @is_cut_from(old self)
  }

// Whether this is the race after one step from `before`, by the gardener whose turn it is.
pub spec fn Game.is_step_from(self, before: Game) -> Bool {
  walker = @gardener(@turn)
  was = before.gardener(@turn)
  before.winner() is none
    and @turn == before.turn
    and @steps_left == before.steps_left - 1
    and identical(@maze, before.maze)
    and @maze.connects(was.square, walker.square)
    and walker.statues == was.statues.filter(statue => statue != walker.square)
    and if @turn == :you { @rival == before.rival } else { @you == before.you }
}

// Whether this is the race after one cut from `before`. What was cut is now the youngest passage.
pub spec fn Game.is_cut_from(self, before: Game) -> Bool {
  hedge = @maze.passages.last() else return false
  around = before.maze.route(hedge.low, hedge.high)
  closed = before.maze.passages.first_where(passage => is_on(passage, around)) else return false
  before.winner() is none
    and before.maze.is_hedge(hedge)
    and @maze.passages == before.maze.passages.filter(passage => passage != closed) + [hedge]
    and @turn != before.turn
    and @steps_left == 3
    and @you == before.you
    and @rival == before.rival
}

// You start at the top left, and your rival at the bottom right.
pub fn Game.new(garden: u64, first: Side = :you) -> Game {
  claim result.turn == first and result.steps_left == 3

  // Your rival's half of the garden is yours, turned around.
  claim result.you.square == 0 and result.rival.square == opposite(0)
  claim result.rival.statues == result.you.statues.map(statue => opposite(statue))
  claim result.maze.is_symmetric() and planting.is_in_opposite_pairs(result.maze.passages)

  // So neither of you has farther to go.
  claim every statue in result.you.statues {
    every way: List<Square> {
      if result.maze.is_route(way, result.you.square, statue) {
        result.maze.is_route(
          way.map(square => opposite(square)),
          result.rival.square,
          opposite(statue),
        )
      }
    }
  }

  // You have five statues each, and no two things start on one square.
  claim result.you.statues.size == 5 and has_no_repeats(result.you.statues)
  claim every statue in result.you.statues {
    statue != result.you.square
      and statue != result.rival.square
      and not result.rival.statues.has(statue)
  }

  var rng = random.new(garden)
  maze = Maze.from_plan(planting.plan_passages(edit rng))
  statues = planting.place_statues(edit rng, 0)
  proof planting.pairs_are_symmetric(maze)
  Game.on(
    maze,
    Gardener { square: 0, statues },
    Gardener { square: opposite(0), statues: statues.map(statue => opposite(statue)) },
    first,
  )
}

pub fn Game.on(
  take maze: Maze,
  take you: Gardener,
  take rival: Gardener,
  turn: Side = :you,
) -> Game {
  require not you.statues.has(you.square) and not rival.statues.has(rival.square)

  Game { maze, you, rival, turn }
}

pub fn Game.gardener(self, side: Side) -> read Gardener {
  claim result == if side == :you { @you } else { @rival }

  match side {
    :you => @you
    :rival => @rival
  }
}

pub fn Game.winner(self) -> Side? {
  claim (result is none) == (@you.statues.size > 0 and @rival.statues.size > 0)
  claim if result is some(side) { @gardener(side).statues.is_empty() }

  if @you.statues.is_empty() { :you } else if @rival.statues.is_empty() { :rival } else { none }
}

// Moves the gardener whose turn it is by one square. Returns false if that isn't allowed.
pub fn Game.step(edit self, to: Square) -> Bool {
  // A step goes through a passage, and there are only so many in a turn.
  claim result
    == ((old self).winner() is none
      and old @steps_left > 0
      and @maze.connects((old self).gardener(@turn).square, to))
  claim if result {
    @gardener(@turn).square == to and @steps_left == old @steps_left - 1
  }

  claim if not result { identical(self, old self) }

  // It collects the gardener's own statue there, and no other.
  claim if result {
    @gardener(@turn).statues == (old self).gardener(@turn).statues.filter(statue => statue != to)
  }

  claim @turn == old @turn and identical(@maze, old @maze)
  claim every side: Side {
    side == @turn or @gardener(side) == (old self).gardener(side)
  }

  if @winner() is not none or @steps_left == 0 { return false }
  edit walker = if @turn == :you { @you } else { @rival }
  if not @maze.passages.any(passage => passage.joins(walker.square, to)) { return false }
  walker.square = to
  walker.statues.retain(statue => statue != to)
  @steps_left -= 1
  true
}

// Cuts a hedge, which ends the turn. Returns the passage that closed, or none if there's no hedge
// there or the race is over.
pub fn Game.cut(edit self, hedge: Edge) -> Edge? {
  claim (result is not none) == ((old self).winner() is none and (old @maze).is_hedge(hedge))
  claim if result is none { identical(self, old self) }
  claim if result is some(closed) {
    (old @maze).passages.first_where(
      passage => is_on(passage, (old @maze).route(hedge.low, hedge.high))
    ) == closed
      and @maze.passages == (old @maze).passages.filter(passage => passage != closed) + [hedge]
  }

  claim if result is not none { @turn != old @turn and @steps_left == 3 }

  // A cut moves nobody, and no statue.
  claim @you == old @you and @rival == old @rival

  if @winner() is not none or not @maze.is_hedge(hedge) { return none }
  @turn = @turn.other
  @steps_left = steps_per_turn
  @maze.cut(hedge)
}
