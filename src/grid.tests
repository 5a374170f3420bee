test "a step stops at the garden's wall, and doesn't wrap to another row" {
  expect neighbor(0, :up) is none and neighbor(0, :left) is none
  expect neighbor(10, :right) is none and neighbor(11, :left) is none
  expect neighbor(98, :down) is none
  expect Direction.all.filter_map(direction => neighbor(12, direction)) == [1, 23, 11, 13]
}

test "every edge is listed once" {
  for a in 0..square_count {
    for b in 0..square_count {
      is_beside = Direction.all.any(direction => neighbor(a, direction) == b)
      expect edges.count(edge => edge.joins(a, b)) == Int(is_beside)
    }
  }
}

test "half a turn swaps the corners, and two of them change nothing" {
  expect Edge { low: 0, high: 1 }.opposite() == Edge { low: 97, high: 98 }
  expect edges.all(edge => edge.opposite().opposite() == edge)
}
