// Its values are 5, 9, 5, 5, 2, 5.
fn mostly_fives() -> Vector<Int> { Vector.from_list([5, 9, 5, 5, 2, 5], 5) }

test "set adds, replaces and removes an entry, and leaves a copy alone" {
  var vector = mostly_fives()
  kept = vector
  vector.set(3, 7)
  vector.set(1, 5)
  expect vector.pairs() == [(3, 7), (4, 2)]
  expect vector == Vector.new(6, 5, [(3, 7), (4, 2)])

  vector.set(4, 8)
  vector.set(0, 5)
  expect_holds(vector, [5, 5, 5, 7, 8, 5], 5)
  expect kept.pairs() == [(1, 9), (4, 2)]
}

test "set refuses a position outside the vector" {
  var vector = mostly_fives()
  position = each(6, -1, Int.max_value(), Int.min_value())
  expect vector.set(position, each(5, 7)) fails :out_of_range(position, 6)
  expect vector == mostly_fives()
}
