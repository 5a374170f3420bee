// A signpost on every square, each pointing to the next square on the way to one goal.
//
// Signposts that never lead in a circle describe a tree, and moving the goal is the only way to
// change them. That's why a maze that follows them always has one route between any two squares.
import ./grid { Square, square_count, width }

// A proof's evidence that the signposts have no circle: following one always leads downhill.
spec data Slope { heights: List<Int> }

pub type Signposts {
  pub readonly next: [Square; square_count],
  pub readonly goal: Square,
  slope: ProofOnly<Slope>,
}
  claim @next[@goal] == @goal
  claim @slope.heights.size == square_count
  claim every square in 0..square_count {
    square == @goal
      or @slope.heights[@goal] <= @slope.heights[@next[square]] < @slope.heights[square]
  }

// Whether a signpost on either square points to the other.
pub spec fn Signposts.links(self, a: Square, b: Square) -> Bool {
  a != b and (@next[a] == b or @next[b] == a)
}

pub spec fn has_no_repeats(squares: [Square]) -> Bool {
  every j in 0..squares.size {
    every i in 0..j { squares[i] != squares[j] }
  }
}

// Whether `squares` is what you get by following the signposts to the goal.
pub spec fn Signposts.is_trail(self, squares: [Square]) -> Bool {
  squares.size > 0 and squares[squares.size - 1] == @goal and every i in 1..squares.size {
    squares[i - 1] != @goal and squares[i] == @next[squares[i - 1]]
  }
}

// Signposts that lead left along each row, and then up to the first square.
pub fn Signposts.comb() -> Signposts {
  claim result.goal == 0
  claim every square in 1..square_count { result.next[square] == comb_next(square) }

  var next: [Square; square_count] = [0; square_count]
  for square in 1..square_count { next[square] = comb_next(square) }
  Signposts { next, goal: 0, slope: proof_only(Slope { heights: range_list(0, square_count) }) }
}

pub fn comb_next(square: Square) -> Square {
  require square > 0

  if square % width == 0 { square - width } else { square - 1 }
}

// Points the old goal at `square`, and takes down that square's own signpost.
pub fn Signposts.move_goal(edit self, square: Square) {
  proved require square != @goal
  claim @goal == square
  claim every other in 0..square_count {
    @next[other] == if other == square or other == old @goal { square } else { (old @next)[other] }
  }

  @slope =
    proof_only(Slope { heights: @slope.heights.with_item_at(square, @slope.heights[@goal] - 1) })
  @next[@goal] = square
  @next[square] = square
  @goal = square
}

// Returns the squares from `start` to the goal, including both.
pub fn Signposts.follow(self, start: Square) -> List<Square> {
  claim terminates
  claim @is_trail(result) and result[0] == start and has_no_repeats(result)

  var trail: List<Square> = [start], square = start
  while square != @goal {
    invariant trail.size > 0 and trail[0] == start and trail[trail.size - 1] == square

    // The trail only goes downhill, so it can't come back to a square.
    invariant every passed in trail { @slope.heights[passed] >= @slope.heights[square] }
    decreases @slope.heights[square] - @slope.heights[@goal]

    square = @next[square]
    trail.push(square)
  }

  trail
}

// Turns signposts around so that they lead to `goal`, along the same links as before.
pub fn Signposts.lead_to(edit self, goal: Square) {
  claim terminates
  claim @goal == goal
  claim every a: Square, b: Square { @links(a, b) == (old self).links(a, b) }

  trail = @follow(goal)
  for i in reverse 0..trail.size - 1 {
    invariant @goal == trail[i]
    invariant every j in 0..i { @next[trail[j]] == trail[j + 1] }

    @move_goal(trail[i])
  }
}

// Links the start of a trail to its end, and breaks the circle that this makes after `trail[last]`.
// Each move of the goal mends the link that the move before it broke.
pub fn Signposts.relink(edit self, trail: [Square], last: Size) {
  proved require @is_trail(trail) and has_no_repeats(trail) and trail.size > 2
  proved require last < trail.size - 1
  claim every a: Square, b: Square {
    @links(a, b)
      == (is_pair(a, b, trail[0], trail[trail.size - 1])
        or ((old self).links(a, b) and not is_pair(a, b, trail[last], trail[last + 1])))
  }

  @move_goal(trail[0])
  for i in 1..last + 1 {
    invariant @goal == trail[i - 1]
    invariant every j in i..trail.size - 1 { @next[trail[j]] == trail[j + 1] }
    invariant every a: Square, b: Square {
      @links(a, b)
        == (is_pair(a, b, trail[0], trail[trail.size - 1])
          or ((old self).links(a, b) and not is_pair(a, b, trail[i - 1], trail[i])))
    }

    @move_goal(trail[i])
  }
}

pub spec fn is_pair(a: Square, b: Square, c: Square, d: Square) -> Bool {
  (a == c and b == d) or (a == d and b == c)
}

// Any walk along links that ends at the goal, and visits no square twice, follows the signposts.
pub proof fn walk_is_trail(posts: Signposts, walk: [Square]) {
  require walk.size > 0 and walk[walk.size - 1] == posts.goal and has_no_repeats(walk)
  require every i in 1..walk.size { posts.links(walk[i - 1], walk[i]) }
  claim posts.is_trail(walk)

  if walk.size > 1 { walk_is_trail(posts, walk[1..]) }
}

// There's only one trail from a square.
pub proof fn trails_agree(posts: Signposts, a: [Square], b: [Square]) {
  require posts.is_trail(a) and posts.is_trail(b) and a[0] == b[0]
  claim a == b

  if a.size > 1 and b.size > 1 { trails_agree(posts, a[1..], b[1..]) }
}
