// Lays out a new garden. It looks the same after half a turn, so that neither gardener has the
// better side.
import random { Rng }
import ./grid { Direction, Edge, Square, opposite, square_count, width }
import ./maze { Maze, has_link, has_no_loop, is_loop, is_whole_maze }
import ./signposts { has_no_repeats }

part planting_proofs

const middle: Square = square_count / 2

// How often a corridor carries on from its end, and doesn't branch off somewhere else. Long
// corridors make long detours, which are what make a cut worth thinking about.
const carry_on_chance = 0.8

pub const statue_count = 5

// The fewest steps, ignoring hedges, from a statue to its gardener's start or other statues.
const statue_spacing = 3

// Whether the passages come in pairs, in which the second is the first turned around.
pub spec fn is_in_opposite_pairs(passages: [Edge]) -> Bool {
  passages.size % 2 == 0 and every pair in 0..passages.size / 2 {
    passages[2 * pair + 1] == passages[2 * pair].opposite()
  }
}

// Returns a whole maze's passages, oldest first.
pub fn plan_passages(edit rng: Rng) -> List<Edge> {
  claim terminates
  claim is_whole_maze(result) and is_in_opposite_pairs(result)

  var is_dug = [false; square_count], ends: List<Square> = [middle], half = List<Edge>()
  is_dug[middle] = true
  spec var both: List<Edge> = []  // `half` and its opposites
  while not ends.is_empty() {
    invariant is_dug[middle] and is_symmetric(is_dug) and is_tree_on(both, is_dug)
    invariant is_both_halves(both, half)
    invariant every end in ends { is_dug[end] }
    invariant covers_frontier(ends, is_dug)

    // Each time around, it digs a square or gives up an end.
    decreases (square_count - both.size, ends.size)

    position = if rng.chance(carry_on_chance) { ends.size - 1 } else { rng.below(ends.size) }
    from = ends[position]
    choices = Direction.all
      .filter_map(direction => grid.neighbor(from, direction))
      .filter(square => not is_dug[square])
    to = rng.choice(choices) else {
      proof no_way_on(is_dug, from)
      _ = ends.remove(position)
      continue
    }

    edge = Edge.between(from, to) else panic("neighbors share an edge")
    proof dig(both, is_dug, edge, from, to)
    proof dig(
      both + [edge],
      is_dug.with_item_at(to, true),
      edge.opposite(),
      opposite(from),
      opposite(to),
    )
    spec both = both + [edge] + [edge.opposite()]
    half.push(edge)
    is_dug[to] = true
    is_dug[opposite(to)] = true
    ends.push(to)
  }

  proof all_is_dug(is_dug)
  rng.shuffle(edit half)
  var plan = List<Edge>()
  for done, edge in half {
    invariant plan.size == 2 * done
    invariant every i in 0..done {
      plan[2 * i] == half[i] and plan[2 * i + 1] == half[i].opposite()
    }

    plan.extend([edge, edge.opposite()])
  }

  proof pairs_are_both_halves(plan, half)
  proof order_is_free(both, plan)
  plan
}

// Returns the statues of the gardener who starts at `start`. The opposite squares are left free for
// the other gardener's.
pub fn place_statues(edit rng: Rng, start: Square) -> List<Square> {
  claim result.size == 5 and has_no_repeats(result)
  claim every statue in result {
    statue != start and statue != opposite(start) and not result.has(opposite(statue))
  }

  var squares = List<Square>(), taken: List<Square> = [start]
  for square in 0..square_count {
    invariant squares.size == if square > middle { square - 1 } else { square }
    invariant every i in 0..squares.size {
      squares[i] == if i < middle { i } else { i + 1 }
    }

    if square != middle { squares.push(square) }
  }

  spec in_order = squares
  prove in_order.size == square_count - 1 and in_order.all_distinct(square => Int(square))
  rng.shuffle(edit squares)
  spec var ruled_out = ruled_out_by(start)
  for done, square in squares {
    invariant ruled_out.size == 14 * taken.size
    invariant every other in taken {
      every near in ruled_out_by(other) { ruled_out.has(near) }
    }

    invariant every i in 0..done { ruled_out.has(squares[i]) }
    invariant taken.size > 0 and taken[0] == start and has_no_repeats(taken)
    invariant every j in 1..taken.size {
      every i in 0..=j { taken[i] != opposite(taken[j]) }
    }

    is_spaced = taken.all(other => grid.open_distance(square, other) >= statue_spacing)
    proof rules_out(square)
    if is_spaced and not taken.has(opposite(square)) {
      taken.push(square)
      spec ruled_out = ruled_out + ruled_out_by(square)
    }
  }

  // Each square that's taken rules out 14 at most, so there are always enough.
  proof pigeonhole(in_order, square => Int(square), ruled_out)
  copy taken[1..=statue_count]
}
