// Why digging always makes a whole maze: each passage leads to a square that wasn't dug yet, so
// there's no loop, and it only stops when no dug square has a neighbor left to dig.
//
// The lemmas for the level start, and for there being room for every statue, are at the end.
part of planting

spec fn is_symmetric(is_dug: [Bool]) -> Bool {
  is_dug.size == square_count
    and every square in 0..square_count { is_dug[square] == is_dug[opposite(square)] }
}

// Whether the edges join dug squares only, with no loop, and are as many as it takes to join them
// all.
spec fn is_tree_on(edges: [Edge], is_dug: [Bool]) -> Bool {
  is_dug.size == square_count
    and edges.size == is_dug.count(each => each) - 1
    and edges.all_distinct(edge => edge)
    and has_no_loop(edges)
    and every edge in edges { is_dug[edge.low] and is_dug[edge.high] }
}

spec fn is_both_halves(both: [Edge], half: [Edge]) -> Bool {
  both.size == 2 * half.size and every edge: Edge {
    both.has(edge) == (half.has(edge) or half.has(edge.opposite()))
  }
}

spec fn is_surrounded(square: Square, is_dug: [Bool]) -> Bool {
  is_dug.size == square_count
    and (square % width == 0 or is_dug[square - 1])
    and (square % width == width - 1 or is_dug[square + 1])
    and (square < width or is_dug[square - width])
    and (square >= square_count - width or is_dug[square + width])
}

// Whether every dug square with a neighbor left to dig is an end, or is opposite one.
spec fn covers_frontier(ends: [Square], is_dug: [Bool]) -> Bool {
  is_dug.size == square_count and every square in 0..square_count {
    not is_dug[square]
      or is_surrounded(square, is_dug)
      or ends.has(square)
      or ends.has(opposite(square))
  }
}

proof fn dig(edges: [Edge], is_dug: [Bool], edge: Edge, from: Square, to: Square) {
  require is_tree_on(edges, is_dug) and edge.joins(from, to) and is_dug[from] and not is_dug[to]
  claim is_tree_on(edges + [edge], is_dug.with_item_at(to, true))

  // A loop has two ways out of each of its squares, and `to` has only one.
  prove every ring: List<Square> { not is_loop(edges + [edge], ring) }
}

proof fn no_way_on(is_dug: [Bool], from: Square) {
  require is_dug.size == square_count
  require every direction in Direction.all {
    if grid.neighbor(from, direction) is some(next) { is_dug[next] }
  }

  claim is_surrounded(from, is_dug)
}

proof fn all_is_dug(is_dug: [Bool]) {
  require covers_frontier([], is_dug) and is_dug[middle]
  claim is_dug.count(each => each) == square_count

  // With no frontier, neighbors are alike, all the way to the top left corner.
  prove every square in 0..square_count { is_dug[square] == is_dug[0] }
}

proof fn pairs_are_both_halves(plan: [Edge], half: [Edge]) {
  require plan.size == 2 * half.size
  require every i in 0..half.size {
    plan[2 * i] == half[i] and plan[2 * i + 1] == half[i].opposite()
  }

  claim is_both_halves(plan, half)
}

proof fn order_is_free(plan: [Edge], shuffled: [Edge]) {
  require is_whole_maze(plan) and shuffled.size == plan.size
  require every edge: Edge { shuffled.has(edge) == plan.has(edge) }
  claim is_whole_maze(shuffled)

  pigeonhole(plan, edge => edge, shuffled)
  prove every a: Square, b: Square { has_link(shuffled, a, b) == has_link(plan, a, b) }
}

pub proof fn pairs_are_symmetric(maze: Maze) {
  require is_in_opposite_pairs(maze.passages)
  claim maze.is_symmetric()
}

// The square opposite a statue, and those within two steps of it. Some may be outside the garden.
spec fn ruled_out_by(statue: Int) -> [Int] {
  [
    square_count - 1 - statue,
    statue - 2 * width,
    statue - width - 1,
    statue - width,
    statue - width + 1,
    statue - 2,
    statue - 1,
    statue,
    statue + 1,
    statue + 2,
    statue + width - 1,
    statue + width,
    statue + width + 1,
    statue + 2 * width,
  ]
}

proof fn rules_out(square: Square) {
  claim every statue: Square {
    if statue == opposite(square) or grid.open_distance(square, statue) < statue_spacing {
      ruled_out_by(statue).has(square)
    }
  }
}
