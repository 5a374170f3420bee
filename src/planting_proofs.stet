// Why digging always makes a whole maze: each passage leads to a square that wasn't dug yet, so
// there's no loop, and it only stops when no dug square has a neighbor left to dig.
part of planting

spec fn is_symmetric(is_dug: [Bool]) -> Bool {
  is_dug.size == square_count
    and every square in 0..square_count { is_dug[square] == is_dug[opposite(square)] }
}

// Whether the edges join dug squares only, with no loop, and are as many as it takes to join them
// all.
spec fn is_tree_on(edges: [Edge], is_dug: [Bool]) -> Bool {
  is_dug.size == square_count
    and edges.size == is_dug.count(each => each) - 1
    and edges.all_distinct(edge => edge)
    and has_no_loop(edges)
    and every edge in edges { is_dug[edge.low] and is_dug[edge.high] }
}

spec fn is_both_halves(both: [Edge], half: [Edge]) -> Bool {
  both.size == 2 * half.size and every edge: Edge {
    both.has(edge) == (half.has(edge) or half.has(edge.opposite()))
  }
}

spec fn is_surrounded(square: Square, is_dug: [Bool]) -> Bool {
  is_dug.size == square_count
    and (square % width == 0 or is_dug[square - 1])
    and (square % width == width - 1 or is_dug[square + 1])
    and (square < width or is_dug[square - width])
    and (square >= square_count - width or is_dug[square + width])
}

// Whether every dug square with a neighbor left to dig is an end, or is opposite one.
spec fn covers_frontier(ends: [Square], is_dug: [Bool]) -> Bool {
  is_dug.size == square_count and every square in 0..square_count {
    not is_dug[square]
      or is_surrounded(square, is_dug)
      or ends.has(square)
      or ends.has(opposite(square))
  }
}

proof fn dig(edges: [Edge], is_dug: [Bool], edge: Edge, from: Square, to: Square) {
  require is_tree_on(edges, is_dug) and edge.joins(from, to) and is_dug[from] and not is_dug[to]
  claim is_tree_on(edges + [edge], is_dug.with_item_at(to, true))

  prove every ring: List<Square> { not is_loop(edges + [edge], ring) } by {
    dead_end_is_on_no_loop(edges, edge, from, to, ring)
  }
}

// A loop has two ways out of each of its squares, and `to` has only one.
proof fn dead_end_is_on_no_loop(
  edges: [Edge],
  edge: Edge,
  from: Square,
  to: Square,
  ring: [Square],
) {
  require edge.joins(from, to) and not is_loop(edges, ring)
  require every other in edges { other.low != to and other.high != to }
  claim not is_loop(edges + [edge], ring)

  if not is_loop(edges + [edge], ring) { return }
  if ring.find(to) is some(at) {
    behind = if at == 0 { ring.size - 1 } else { at - 1 }
    ahead = if at == ring.size - 1 { 0 } else { at + 1 }
    prove has_link(edges + [edge], ring[behind], to) and has_link(edges + [edge], to, ring[ahead])
    prove ring[behind] == from and ring[ahead] == from
  } else {
    prove is_loop(edges, ring)
  }
}

proof fn no_way_on(is_dug: [Bool], from: Square) {
  require is_dug.size == square_count
  require every direction in Direction.all {
    if grid.neighbor(from, direction) is some(next) { is_dug[next] }
  }

  claim is_surrounded(from, is_dug)

  prove if grid.neighbor(from, :up) is some(next) { is_dug[next] }
  prove if grid.neighbor(from, :down) is some(next) { is_dug[next] }
  prove if grid.neighbor(from, :left) is some(next) { is_dug[next] }
  prove if grid.neighbor(from, :right) is some(next) { is_dug[next] }
}

proof fn end_can_go(ends: [Square], is_dug: [Bool], position: Int) {
  require is_symmetric(is_dug) and covers_frontier(ends, is_dug)
  require 0 <= position < ends.size and is_surrounded(ends[position], is_dug)
  claim covers_frontier(ends.without(position), is_dug)

  prove is_surrounded(opposite(ends[position]), is_dug)
  prove every end in ends { end == ends[position] or ends.without(position).has(end) }
}

proof fn frontier_moves(ends: [Square], is_dug: [Bool], to: Square) {
  require covers_frontier(ends, is_dug)
  claim covers_frontier(ends + [to], is_dug.with_item_at(to, true).with_item_at(opposite(to), true))
}

proof fn all_is_dug(is_dug: [Bool]) {
  require covers_frontier([], is_dug) and is_dug[middle]
  claim is_dug.count(each => each) == square_count

  prove every square in 0..square_count { is_dug[square] == is_dug[0] } by {
    matches_corner(is_dug, square)
  }

  prove every each in is_dug { each }
}

// With no frontier, neighbors are alike, all the way to the top left corner.
proof fn matches_corner(is_dug: [Bool], square: Square) {
  require covers_frontier([], is_dug)
  claim is_dug[square] == is_dug[0]
  decreases square

  if square > 0 {
    matches_corner(is_dug, if square < width { square - 1 } else { square - width })
  }
}

proof fn pairs_are_both_halves(plan: [Edge], half: [Edge]) {
  require plan.size == 2 * half.size
  require every i in 0..half.size {
    plan[2 * i] == half[i] and plan[2 * i + 1] == half[i].opposite()
  }

  claim is_both_halves(plan, half)

  prove every i in 0..plan.size { plan[i] == half[i / 2] or plan[i].opposite() == half[i / 2] }
}

proof fn order_is_free(plan: [Edge], shuffled: [Edge]) {
  require is_whole_maze(plan) and shuffled.size == plan.size
  require every edge: Edge { shuffled.has(edge) == plan.has(edge) }
  claim is_whole_maze(shuffled)

  pigeonhole(plan, edge => edge, shuffled)
  prove every a: Square, b: Square { has_link(shuffled, a, b) == has_link(plan, a, b) }
  prove every ring: List<Square> { is_loop(shuffled, ring) == is_loop(plan, ring) }
}

pub proof fn pairs_are_symmetric(maze: Maze) {
  require is_in_opposite_pairs(maze.passages)
  claim maze.is_symmetric()

  prove every i in 0..maze.passages.size {
    maze.passages[if i % 2 == 0 { i + 1 } else { i - 1 }] == maze.passages[i].opposite()
  } by {
    prove maze.passages[2 * (i / 2) + 1] == maze.passages[2 * (i / 2)].opposite()
  }

  prove every passage in maze.passages { maze.passages.has(passage.opposite()) }
}

// The square opposite a statue, and those within two steps of it. Some may be outside the garden.
spec fn ruled_out_by(statue: Int) -> [Int] {
  [
    square_count - 1 - statue,
    statue - 2 * width,
    statue - width - 1,
    statue - width,
    statue - width + 1,
    statue - 2,
    statue - 1,
    statue,
    statue + 1,
    statue + 2,
    statue + width - 1,
    statue + width,
    statue + width + 1,
    statue + 2 * width,
  ]
}

proof fn rules_out(square: Square) {
  claim every statue: Square {
    if statue == opposite(square) or grid.open_distance(square, statue) < statue_spacing {
      ruled_out_by(statue).has(square)
    }
  }
}
