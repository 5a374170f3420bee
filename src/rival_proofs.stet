// Why a tour takes three steps or fewer just when some walk wins. Either way, the statues are all
// on one short route, or else on two of the squares beside the gardener.
part of rival

// Whether `ways` has the one route to each statue.
spec fn are_ways(ways: [List<Square>], maze: Maze, start: Square, statues: [Square]) -> Bool {
  ways.size == statues.size
    and every i in 0..ways.size { is_only_route(maze, ways[i], start, statues[i]) }
}

spec fn is_only_route(maze: Maze, way: [Square], from: Square, to: Square) -> Bool {
  maze.is_route(way, from, to) and every other: List<Square> {
    if maze.is_route(other, from, to) { other == way }
  }
}

// Whether `visited` is the squares that the ways step onto, and `farthest` the steps in the
// longest.
spec fn is_summary(ways: [List<Square>], visited: Set<Square>, farthest: Int) -> Bool {
  every square: Square {
    visited.has(square) == any way in ways {
      any j in 1..way.size { way[j] == square }
    }
  }
    and farthest >= 0
    and (farthest == 0 or any way in ways { way.size - 1 == farthest })
    and every way in ways { way.size - 1 <= farthest }
}

proof fn short_tours_are_wins(
  maze: Maze,
  gardener: Gardener,
  ways: [List<Square>],
  visited: Set<Square>,
  farthest: Int,
) {
  require are_ways(ways, maze, gardener.square, gardener.statues)
  require is_summary(ways, visited, farthest)
  claim (2 * visited.size - farthest <= 3)
    == any walk: List<Square> { is_winning_walk(maze, gardener, walk) }

  if 2 * visited.size - farthest <= 3 { short_tour_wins(maze, gardener, ways, visited, farthest) }
  prove every walk: List<Square> {
    if is_winning_walk(maze, gardener, walk) { 2 * visited.size - farthest <= 3 }
  } by {
    win_is_short_tour(maze, gardener, ways, visited, farthest, walk)
  }
}

proof fn short_tour_wins(
  maze: Maze,
  gardener: Gardener,
  ways: [List<Square>],
  visited: Set<Square>,
  farthest: Int,
) {
  require are_ways(ways, maze, gardener.square, gardener.statues)
  require is_summary(ways, visited, farthest) and 2 * visited.size - farthest <= 3
  claim any walk: List<Square> { is_winning_walk(maze, gardener, walk) }

  start = gardener.square
  longest: List<Square> = ways.first_where(way => way.size - 1 == farthest) else [start]
  prove longest.size - 1 == farthest and maze.is_route(longest, start, longest[farthest])
  prove every j in 1..longest.size { visited.has(longest[j]) }
  pigeonhole(longest[1..], square => square, visited.keys())
  position = gardener.statues.find_where(statue => not longest.has(statue)) else {
    prove is_winning_walk(maze, gardener, longest)
    return
  }

  // A statue off the longest way adds two steps, so that way has only one.
  aside = gardener.statues[position]
  prove every i in 0..ways.size {
    if gardener.statues[i] != start { visited.has(gardener.statues[i]) }
  } by {
    prove ways[i][ways[i].size - 1] == gardener.statues[i]
  }

  prove aside != start and ways[position].size > 1 and farthest >= 1
  pigeonhole(longest[1..] + [aside], square => square, visited.keys())
  prove farthest == 1 and visited.size == 2
  prove ways[position].size == 2
    and maze.connects(start, aside)
    and maze.connects(start, longest[1])
  prove every statue in gardener.statues {
    statue == start or statue == aside or statue == longest[1]
  }

  walk: List<Square> = [start, aside, start, longest[1]]
  prove is_winning_walk(maze, gardener, walk)
}

proof fn win_is_short_tour(
  maze: Maze,
  gardener: Gardener,
  ways: [List<Square>],
  visited: Set<Square>,
  farthest: Int,
  walk: [Square],
) {
  require are_ways(ways, maze, gardener.square, gardener.statues)
  require is_summary(ways, visited, farthest) and is_winning_walk(maze, gardener, walk)
  claim 2 * visited.size - farthest <= 3

  // A walk that goes there, back and on only reaches two squares, each one step away.
  start = gardener.square
  if walk.size == 4 and walk[2] == start {
    prove maze.is_route([start, walk[1]], start, walk[1])
    prove maze.is_route([start, walk[3]], start, walk[3])
    pigeonhole(visited.keys(), square => square, [walk[1], walk[3]])
    return
  }

  // Any other walk is a route, once a last step that reaches nothing new is left off.
  last = walk.size - 1
  along = if walk[..last].has(walk[last]) { walk[..last] } else { walk }
  prove every statue in gardener.statues { along.has(statue) }
  prove every i in 0..ways.size { ways[i].is_prefix_of(along) } by {
    route_is_prefix(maze, ways[i], gardener.statues[i], along)
  }

  pigeonhole(visited.keys(), square => square, along[1..=farthest])
}

proof fn route_is_prefix(maze: Maze, way: [Square], statue: Square, along: [Square]) {
  require 1 <= along.size <= 4 and maze.is_route(along, along[0], along[along.size - 1])
  require along.has(statue) and is_only_route(maze, way, along[0], statue)
  claim way.is_prefix_of(along)

  steps = along.find(statue) else return
  prove maze.is_route(along[..=steps], along[0], statue)
}
