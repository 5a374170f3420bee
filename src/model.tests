// A slow, plain maze, written from the spec's words, for tests to compare the real one with. It's
// just a list of passages, oldest first.
import ./game { Gardener }
import ./grid { Edge, Square, square_count }

// Returns the fewest steps from `start` to each square, or none for one that's sealed off.
pub fn distances(passages: [Edge], start: Square) -> List<Int?> {
  var found: List<Int?> = List.filled(square_count, none), has_grown = true
  found[start] = 0
  while has_grown {
    has_grown = false
    for passage in passages {
      for (from, to) in [(passage.low, passage.high), (passage.high, passage.low)] {
        if found[from] is some(steps) and steps + 1 < (found[to] else square_count) {
          found[to] = steps + 1
          has_grown = true
        }
      }
    }
  }

  found
}

pub const squares: List<Square> = List.filled_by(square_count, square => square)

// Returns the squares on the way from one to the other, including both, in reading order.
pub fn squares_between(passages: [Edge], a: Square, b: Square) -> List<Square> {
  from_a = distances(passages, a)
  from_b = distances(passages, b)
  squares.filter(square => {
    from_a[square] is some(there) and from_b[square] is some(rest) and there + rest == from_a[b]
  })
}

pub fn steps_to_statue(passages: [Edge], gardener: Gardener) -> Int {
  if gardener.statues.is_empty() { return 0 }
  steps = distances(passages, gardener.square)
  gardener.statues.filter_map(statue => steps[statue]).min() else panic("no statue can be reached")
}

// Tries every walk of up to that many steps, including those that turn back.
pub fn can_collect_all(passages: [Edge], gardener: Gardener, steps: Size) -> Bool {
  statues = gardener.statues.filter(statue => statue != gardener.square)
  if statues.is_empty() { return true }
  if steps == 0 { return false }
  for passage in passages {
    for (from, to) in [(passage.low, passage.high), (passage.high, passage.low)] {
      if from != gardener.square { continue }
      if can_collect_all(passages, Gardener { square: to, statues }, steps - 1) { return true }
    }
  }

  false
}

// Joining every square with one passage fewer than there are squares leaves no room for a loop.
pub fn has_one_route_everywhere(passages: [Edge]) -> Bool {
  passages.size == square_count - 1 and distances(passages, 0).all(steps => steps is not none)
}

// A passage is on the new loop if closing it seals nobody in.
pub fn after_cut(passages: [Edge], hedge: Edge) -> List<Edge> {
  for oldest in passages {
    rest = passages.filter(passage => passage != oldest) + [hedge]
    if has_one_route_everywhere(rest) { return rest }
  }

  panic("the cut made no loop")
}
