// The maze: which edges are passages, how old they are, and the route between two squares.
import ./grid { Edge, Square, opposite, square_count }
import ./signposts { Signposts, has_no_repeats }

// `passages` runs from the oldest to the youngest, so no two are the same age. Every other edge is
// a hedge.
pub type Maze { pub readonly passages: List<Edge>, posts: Signposts }
  claim @passages.size == square_count - 1
  claim every j in 0..@passages.size {
    every i in 0..j { @passages[i] != @passages[j] }
  }
  // The passages are exactly the signposts' links.
  claim every passage in @passages { @posts.links(passage.low, passage.high) }
  claim every a: Square, b: Square {
    if @posts.links(a, b) {
      any passage in @passages { passage.joins(a, b) }
    }
  }

// Whether you can step straight from one square to the other.
pub spec fn Maze.connects(self, a: Square, b: Square) -> Bool {
  any passage in @passages { passage.joins(a, b) }
}

// A route goes through passages only, and visits no square twice.
pub spec fn Maze.is_route(self, squares: [Square], from: Square, to: Square) -> Bool {
  squares.size > 0
    and squares[0] == from
    and squares[squares.size - 1] == to
    and has_no_repeats(squares)
    and every i in 1..squares.size { @connects(squares[i - 1], squares[i]) }
}

// The simplest maze: each row is one corridor, and they're joined down the left side.
pub fn Maze.comb() -> Maze {
  posts = Signposts.comb()
  var passages = List<Edge>()
  for square in 1..square_count {
    passages.push(Edge { low: posts.next[square], high: square })
  }

  prove every square in 1..square_count { passages[square - 1].joins(square, posts.next[square]) }
  Maze { passages, posts }
}

pub spec fn has_link(plan: [Edge], a: Square, b: Square) -> Bool {
  any edge in plan { edge.joins(a, b) }
}

// Whether the plan's edges lead through each square of `ring` and back to the first.
pub spec fn is_loop(plan: [Edge], ring: [Square]) -> Bool {
  ring.size > 2
    and has_no_repeats(ring)
    and has_link(plan, ring[0], ring[ring.size - 1])
    and every i in 1..ring.size { has_link(plan, ring[i - 1], ring[i]) }
}

pub spec fn has_no_loop(plan: [Edge]) -> Bool {
  every ring: List<Square> { not is_loop(plan, ring) }
}

pub spec fn is_whole_maze(plan: [Edge]) -> Bool {
  plan.size == square_count - 1 and plan.all_distinct(edge => edge) and has_no_loop(plan)
}

// Opens each edge of `plan` in turn. If the plan is a whole maze, its passages push out all of the
// comb's, which are older. Any other plan still makes a maze, with some of the comb left in it.
pub fn Maze.from_plan(plan: [Edge]) -> Maze {
  claim if is_whole_maze(plan) { result.passages == plan }

  var maze = Maze.comb()
  for done, edge in plan {
    // What's been planted so far is the youngest part of the maze.
    invariant if is_whole_maze(plan) {
      every i in 0..done { maze.passages[plan.size - done + i] == plan[i] }
    }

    if maze.passages.find(edge) is some(position) {
      maze.renew(position)
    } else {
      spec before = maze
      closed = maze.cut(edge)
      proof if is_whole_maze(plan) { cut_spares_planted(before, plan, done, closed) }
    }
  }

  maze
}

// The plan has no loop of its own, so the loop that a cut makes has some of the comb on it.
proof fn cut_spares_planted(maze: Maze, plan: [Edge], done: Int, closed: Edge) {
  require is_whole_maze(plan) and 0 <= done < plan.size and maze.is_hedge(plan[done])
  require every i in 0..done { maze.passages[plan.size - done + i] == plan[i] }
  require maze.passages.first_where(
    passage => is_on(passage, maze.route(plan[done].low, plan[done].high))
  ) == closed
  claim every i in 0..done {
    maze.passages.filter(passage => passage != closed).get(plan.size - done + i - 1) == plan[i]
  }

  around = maze.route(plan[done].low, plan[done].high)
  position = maze.passages.find_where(passage => is_on(passage, around)) else return
  prove maze.connects(around[0], around[1]) and around.size > 2
  if position >= plan.size - done {
    prove every j in position..plan.size { maze.passages[j] == plan[j + done - plan.size] }
    prove every passage in maze.passages {
      if is_on(passage, around) { plan.has(passage) }
    }

    prove is_loop(plan, around)
  }

  prove position < plan.size - done
  removes_one(maze.passages, position)
}

// Makes a passage the youngest.
fn Maze.renew(edit self, position: Size) {
  require position < @passages.size

  passage = @passages.remove(position)
  @passages.push(passage)
  prove every a: Square, b: Square {
    if @posts.links(a, b) {
      any each in @passages { each.joins(a, b) }
    }
  }
}

pub fn Maze.is_hedge(self, edge: Edge) -> Bool { not @passages.has(edge) }

// In reading order.
pub fn Maze.hedges(self) -> List<Edge> {
  claim every edge: Edge { result.has(edge) == @is_hedge(edge) }

  // There's always a cut to end a turn with.
  claim not result.is_empty()

  prove every edge: Edge { grid.edges.has(edge) } by { grid.is_listed(edge) }
  proof if grid.edges.all(edge => @passages.has(edge)) {
    pigeonhole(grid.edges, edge => edge, @passages)
  }

  grid.edges.filter(edge => @is_hedge(edge))
}

// Returns the squares on the way, including both ends.
pub fn Maze.route(self, from: Square, to: Square) -> List<Square> {
  // There's a route between any two squares, and there's no other.
  claim terminates
  claim never panics
  claim @is_route(result, from, to)
  claim every other: List<Square> {
    if @is_route(other, from, to) { other == result }
  }

  var posts = copy @posts
  posts.lead_to(to)
  trail = posts.follow(from)
  prove every a: Square, b: Square { @connects(a, b) == posts.links(a, b) }
  prove every other: List<Square> {
    if @is_route(other, from, to) { other == trail }
  } by {
    signposts.walk_is_trail(posts, other)
    signposts.trails_agree(posts, other, trail)
  }

  trail
}

// Whether the maze is the same after half a turn.
pub spec fn Maze.is_symmetric(self) -> Bool {
  every a: Square, b: Square { @connects(a, b) == @connects(opposite(a), opposite(b)) }
}

// Whether a walk along `squares` goes through the passage.
pub spec fn is_on(passage: Edge, squares: [Square]) -> Bool {
  any i in 1..squares.size { passage.joins(squares[i - 1], squares[i]) }
}

// Returns how many steps along `squares` come before the one through the passage.
fn steps_before(passage: Edge, squares: [Square]) -> Size? {
  claim (result is not none) == is_on(passage, squares)
  claim if result is some(i) {
    i + 1 < squares.size and passage.joins(squares[i], squares[i + 1])
  }

  for i in 1..squares.size {
    if passage.joins(squares[i - 1], squares[i]) { return i - 1 }
  }

  none
}

// Opens a hedge, which makes a loop with the route between its two sides. The oldest passage on
// that loop grows shut, and is returned.
pub fn Maze.cut(edit self, hedge: Edge) -> Edge {
  proved require @is_hedge(hedge)
  claim terminates
  claim never panics

  // The passage that closes is the oldest on the loop.
  claim (old @passages).first_where(
    passage => is_on(passage, (old self).route(hedge.low, hedge.high))
  ) == result

  // The new passage is the youngest, and the others stay open, in the same order.
  claim @passages == (old @passages).filter(passage => passage != result) + [hedge]

  // The gap that was just cut is never the one that closes.
  claim not @is_hedge(hedge) and @is_hedge(result) and @passages.size == old @passages.size

  around = @route(hedge.low, hedge.high)

  // The route has to go around the hedge, so there's a real loop, with a passage to close.
  prove @connects(around[0], around[1]) and around.size > 2
  position = @passages.find_where(passage => steps_before(passage, around) is not none)
    else panic("a loop has passages")
  oldest = @passages[position]
  last = steps_before(oldest, around) else panic("the oldest passage is on the loop")

  @posts.lead_to(hedge.high)
  proof signposts.walk_is_trail(@posts, around)
  @posts.relink(around, last)
  _ = @passages.remove(position)
  proof removes_one(old @passages, position)
  @passages.push(hedge)
  prove every a: Square, b: Square {
    if @posts.links(a, b) {
      any passage in @passages { passage.joins(a, b) }
    }
  }

  oldest
}

proof fn removes_one(passages: [Edge], position: Size) {
  require position < passages.size
  require every j in 0..passages.size {
    every i in 0..j { passages[i] != passages[j] }
  }

  claim passages.without(position) == passages.filter(passage => passage != passages[position])
}
