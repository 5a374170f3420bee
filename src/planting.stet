// Lays out a new garden. It looks the same after half a turn, so that neither gardener has the
// better side.
import random { Rng }
import ./grid { Direction, Edge, Square, opposite, square_count }

const middle: Square = square_count / 2

// How often a corridor carries on from its end, and doesn't branch off somewhere else. Long
// corridors make long detours, which are what make a cut worth thinking about.
const carry_on_chance = 0.8

pub const statue_count = 5

// The fewest steps, ignoring hedges, from a statue to its gardener's start or other statues.
const statue_spacing = 3

// Returns a whole maze's passages, oldest first. Each is followed by its opposite.
pub fn plan_passages(edit rng: Rng) -> List<Edge> {
  var is_dug = [false; square_count], ends: List<Square> = [middle], half = List<Edge>()
  is_dug[middle] = true
  while not ends.is_empty() {
    position = if rng.chance(carry_on_chance) { ends.size - 1 } else { rng.below(ends.size) }
    from = ends[position]
    choices = Direction.all
      .filter_map(direction => grid.neighbor(from, direction))
      .filter(square => not is_dug[square])
    to = rng.choice(choices) else {
      _ = ends.remove(position)
      continue
    }

    half.push(Edge.between(from, to) else panic("neighbors share an edge"))
    is_dug[to] = true
    is_dug[opposite(to)] = true
    ends.push(to)
  }

  rng.shuffle(edit half)
  var plan = List<Edge>()
  for edge in half { plan.extend([edge, edge.opposite()]) }
  plan
}

// Returns the statues of the gardener who starts at `start`. The opposite squares are left free for
// the other gardener's.
pub fn place_statues(edit rng: Rng, start: Square) -> List<Square> {
  var squares = List<Square>(), taken: List<Square> = [start]
  for square in 0..square_count {
    if square != middle { squares.push(square) }
  }

  rng.shuffle(edit squares)
  for square in squares {
    is_spaced = taken.all(other => grid.open_distance(square, other) >= statue_spacing)
    if is_spaced and not taken.has(opposite(square)) { taken.push(square) }
  }

  // Each square that's taken rules out 14 at most, so there are always enough.
  copy taken[1..=statue_count]
}
