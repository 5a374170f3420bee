// The garden's squares, and the edges between them.

// Both are odd, so that the garden has a middle square to turn around.
pub const width = 11
pub const height = 9
pub const square_count = width * height

// Squares are numbered in reading order.
pub type Square = Int where 0 <= it < square_count

pub fn column_of(square: Square) -> Int { square % width }
pub fn row_of(square: Square) -> Int { square / width }

// Returns where a square ends up if the garden is given half a turn.
pub fn opposite(square: Square) -> Square {
  claim column_of(result) == width - 1 - column_of(square)
  claim row_of(result) == height - 1 - row_of(square)

  square_count - 1 - square
}

pub table Direction | columns: Int | rows: Int {
  up                | 0            | -1
  down              | 0            | 1
  left              | -1           | 0
  right             | 1            | 0
}

// Returns none at the garden's wall.
pub fn neighbor(square: Square, direction: Direction) -> Square? {
  claim (result is none) == match direction {
    :up => row_of(square) == 0
    :down => row_of(square) == height - 1
    :left => column_of(square) == 0
    :right => column_of(square) == width - 1
  }

  claim if result is some(next) {
    next - square == match direction {
      :up => -width
      :down => width
      :left => -1
      :right => 1
    }
  }

  column = column_of(square) + direction.columns
  row = row_of(square) + direction.rows
  if 0 <= column < width and 0 <= row < height { row * width + column } else { none }
}

// The side that two squares share. In a maze, it's either a hedge or a passage.
pub data Edge { low: Square, high: Square }
  where high == low + width or (high == low + 1 and high % width != 0)

// Returns none unless the squares are side by side.
pub fn Edge.between(a: Square, b: Square) -> Edge? {
  claim (result is not none)
    == ((column_of(a) - column_of(b)).abs() + (row_of(a) - row_of(b)).abs() == 1)
  claim if result is some(edge) { edge.joins(a, b) }

  low = min(a, b)
  high = max(a, b)
  if high == low + width or (high == low + 1 and high % width != 0) {
    Edge { low, high }
  } else {
    none
  }
}

pub fn Edge.joins(self, a: Square, b: Square) -> Bool {
  (@low == a and @high == b) or (@low == b and @high == a)
}

pub fn Edge.opposite(self) -> Edge {
  claim result.joins(opposite(@low), opposite(@high))

  Edge { low: opposite(@high), high: opposite(@low) }
}

// Every edge inside the garden, in reading order.
pub const edges: List<Edge> = list_edges()

fn list_edges() -> List<Edge> {
  var found = List<Edge>()
  for row in 0..height {
    first = row * width
    for low in first..first + width - 1 { found.push(Edge { low, high: low + 1 }) }
    if row == height - 1 { break }
    for low in first..first + width { found.push(Edge { low, high: low + width }) }
  }

  found
}

pub proof fn is_listed(edge: Edge) {
  claim edges.has(edge)

  // Each row's edges to the right come first, and then its edges down.
  before_row = row_of(edge.low) * (2 * width - 1)
  before_kind = if edge.high == edge.low + 1 { 0 } else { width - 1 }
  prove edges[before_row + before_kind + column_of(edge.low)] == edge by { cases edge.low }
}

// The steps between two squares if there were no hedges.
pub fn open_distance(a: Square, b: Square) -> Int {
  (column_of(a) - column_of(b)).abs() + (row_of(a) - row_of(b)).abs()
}

// A place in a picture of the garden, in which squares, edges and corners each take one block. The
// wall's top left corner is at (0, 0).
pub data Block { column: Int, row: Int }

pub fn block_of(square: Square) -> Block {
  Block { column: 2 * column_of(square) + 1, row: 2 * row_of(square) + 1 }
}

pub fn Edge.block(self) -> Block {
  Block { column: column_of(@low) + column_of(@high) + 1, row: row_of(@low) + row_of(@high) + 1 }
}
