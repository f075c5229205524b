import ./helpers { Sample, expect_holds }

test "every slice agrees with the list's, and any other range is refused" (sample: Sample) {
  values = sample.values().first_items(12)
  vector = Vector.from_list(values, Int(sample.background))
  for start in -1..=values.size + 1 {
    for end in -1..=values.size + 1 {
      if 0 <= start <= end <= values.size {
        expect_holds(vector.slice(start, end), values[start..end], sample.background)
      } else {
        expect vector.slice(start, end) fails Problem.bad_range(start, end, values.size)
      }
    }
  }
}

test "gathering agrees with indexing the list" (sample: Sample, picks: List<u8>) {
  values = sample.values()
  positions: List<Int> = if values.is_empty() { [] } else { picks.map(n => Int(n) % values.size) }
  expect_holds(sample.vector().gather(positions), positions.map(p => values[p]), sample.background)
}

test "gathering refuses a position outside the vector" {
  vector = Vector.new(3, 0, [(1, 5)])
  expect vector.gather([1, 3]) fails :out_of_range(3, 3)
  expect vector.gather([-1]) fails :out_of_range(-1, 3)
  expect vector.gather([0, 7, -4, 2]) fails :out_of_range(7, 3)
}

test "the far end of the longest vector can be sliced and gathered" {
  size = Int.max_value()
  vector = Vector.new(size, 1, [(0, 8), (size - 2, 9)])
  expect_holds(vector.slice(size - 3, size), [1, 9, 1], 1)
  expect_holds(vector.gather([size - 2, 5, 0, size - 2]), [9, 1, 8, 9], 1)
  expect vector.slice(1, size).pairs() == [(size - 3, 9)]
  expect vector.slice(Int.min_value(), size) fails :bad_range(Int.min_value(), size, size)
}

test "concat joins the lists, and keeps the commoner background" (left: Sample, right: Sample) {
  values = left.values() + right.values()
  ours = values.count(value => value == left.background)
  theirs = values.count(value => value == right.background)
  background = if ours >= theirs { left.background } else { right.background }
  expect_holds(left.vector().concat(right.vector()), values, background)
}

test "joining keeps the commoner background, or the first on a tie" {
  ones = Vector.from_list([1, 1, 2], 1)
  twos = Vector.from_list([2, 2, 1], 2)
  expect ones.concat(twos).background == 1 and ones.concat(twos).pairs() == [(2, 2), (3, 2), (4, 2)]
  expect twos.concat(ones).background == 2 and twos.concat(ones).pairs() == [(2, 1), (3, 1), (4, 1)]

  sevens = Vector.from_list([7, 7], 0).concat(Vector.from_list([7], 1))
  expect sevens.background == 0 and sevens.pairs() == [(0, 7), (1, 7), (2, 7)]
}

test "a short vector doesn't force a long one to be written out" {
  long = Vector.new(1 << 60, 0)
  short = Vector.new(2, 1)
  expect short.concat(long).pairs() == [(0, 1), (1, 1)]
  expect long.concat(short).pairs() == [(1 << 60, 1), ((1 << 60) + 1, 1)]
  expect long.concat(long) == Vector.new(1 << 61, 0)
}

test "concat refuses only a size that doesn't fit" {
  almost = Vector.new(Int.max_value() - 1, 0)
  expect almost.concat(Vector.new(1, 0)).size == Int.max_value()
  expect almost.concat(Vector.new(2, 0)) fails :too_long
}
