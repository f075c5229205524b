test "== tells vectors apart by their size, their background or any one value" {
  vector = Vector.from_list([1, 2, 1], 1)
  expect vector == Vector.new(3, 1, [(2, 1), (1, 2)])
  expect vector != Vector.from_list([1, 2, 1], 2)  // The same values, on another background.
  expect vector != Vector.new(3, 0, [(1, 2)])      // The same entries, on another background.
  expect vector != Vector.new(4, 1, [(1, 2)])
  expect vector != Vector.new(3, 1, [(1, 3)])
  expect vector != Vector.new(3, 1, [(0, 2)])
  expect vector != Vector.new(3, 1, [(1, 2), (2, 2)])
}

test "== compares backgrounds that no position holds" {
  expect Vector.new(0, 1) != Vector.new(0, 2)
  expect Vector.from_list([5, 6], 1) != Vector.from_list([5, 6], 2)
}

test "== agrees with comparing the lists and the backgrounds" {
  short_lists: List<List<Int>> = [[], [0], [1], [0, 0], [0, 1], [1, 0], [1, 1], [1, 2]]
  left = (each(short_lists), each(0..=2))
  right = (each(short_lists), each(0..=2))
  expect (Vector.from_list(left.0, left.1) == Vector.from_list(right.0, right.1)) == (left == right)
}
