// The maze: which edges are passages, how old they are, and the route between two squares.
import ./grid { Edge, Square, square_count }
import ./signposts { Signposts, has_no_repeats }

// `passages` runs from the oldest to the youngest, so no two are the same age. Every other edge is
// a hedge.
pub type Maze { pub readonly passages: List<Edge>, posts: Signposts }
  claim every j in 0..@passages.size {
    every i in 0..j { @passages[i] != @passages[j] }
  }
  // The passages are exactly the signposts' links.
  claim every passage in @passages { @posts.links(passage.low, passage.high) }
  claim every square in 0..square_count {
    square == @posts.goal or any passage in @passages { passage.joins(square, @posts.next[square]) }
  }

// Whether you can step straight from one square to the other.
pub spec fn Maze.connects(self, a: Square, b: Square) -> Bool {
  any passage in @passages { passage.joins(a, b) }
}

// A route goes through passages only, and visits no square twice.
pub spec fn Maze.is_route(self, squares: [Square], from: Square, to: Square) -> Bool {
  squares.size > 0
    and squares[0] == from
    and squares[squares.size - 1] == to
    and has_no_repeats(squares)
    and every i in 1..squares.size { @connects(squares[i - 1], squares[i]) }
}

// The simplest maze: each row is one corridor, and they're joined down the left side.
pub fn Maze.comb() -> Maze {
  posts = Signposts.comb()
  var passages = List<Edge>()
  for square in 1..square_count {
    invariant passages.size == square - 1
    invariant every i, passage in passages {
      passage.high == i + 1 and passage.low == posts.next[i + 1]
    }

    passages.push(Edge { low: posts.next[square], high: square })
  }

  prove every square in 1..square_count { passages[square - 1].joins(square, posts.next[square]) }
  Maze { passages, posts }
}

pub fn Maze.is_hedge(self, edge: Edge) -> Bool { not @passages.has(edge) }

// Returns the squares on the way, including both ends.
pub fn Maze.route(self, from: Square, to: Square) -> List<Square> {
  // There's a route between any two squares, and there's no other.
  claim terminates
  claim never panics
  claim @is_route(result, from, to)
  claim every other: List<Square> {
    if @is_route(other, from, to) { other == result }
  }

  var posts = copy @posts
  posts.lead_to(to)
  trail = posts.follow(from)
  prove every a: Square, b: Square { @connects(a, b) == posts.links(a, b) }
  prove every other: List<Square> {
    if @is_route(other, from, to) { other == trail }
  } by {
    signposts.walk_is_trail(posts, other)
    signposts.trails_agree(posts, other, trail)
  }

  trail
}
