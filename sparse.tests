// The tests that cross several parts.
import ./helpers { Sample, as_cell }

test "vectors of other values behave as vectors of Ints do" (left: Sample, right: Sample) {
  numbers = left.vector().concat(right.vector())
  cells = left.cells().concat(right.cells())
  half = numbers.size / 2
  backwards = List.filled_by(numbers.size, p => numbers.size - 1 - p)

  expect cells == numbers.map(as_cell)
  expect cells.to_list() == (left.values() + right.values()).map(as_cell)
  expect cells == Vector.new(cells.size, cells.background, cells.pairs().reversed())
  expect cells.rebase() == numbers.rebase().map(as_cell)
  expect cells.slice(half, cells.size) == numbers.slice(half, numbers.size).map(as_cell)
  expect cells.combine_absorbing(cells.gather(backwards), :empty, (_, b) => b)
    == numbers.combine_absorbing(numbers.gather(backwards), 0, (_, b) => b).map(as_cell)
}

// Reading the background once for each entry would take far more than a test's time.
test "a large background doesn't slow down small entries" {
  stored = 20_000
  page = "x".repeat(5_000_000)
  evens = Vector.new(2 * stored, page, List.filled_by(stored, i => (2 * i, "{i}")))
  odds = Vector.new(2 * stored, page, List.filled_by(stored, i => (2 * i + 1, "{i}")))
  expect evens.concat(odds).stored_count() == 2 * stored
  expect evens.rebase().stored_count() == stored
  expect evens.gather(List.filled(stored, 1)).stored_count() == 0
  expect evens.combine_absorbing(odds, page, (a, _) => a).stored_count() == 0
}

test "a row is stored unless both its values and its background match the usual row's" {
  var rows = Vector.new(3, Vector.from_list([0, 0], 0))
  rows.set(0, Vector.from_list([0, 0], 1))
  rows.set(1, Vector.from_list([0, 5], 0))
  rows.set(2, Vector.from_list([0, 0], 0))
  expect rows.pairs().map(pair => pair.0) == [0, 1]

  totals = rows.map(row => row.total())
  expect totals.background == 0 and totals.pairs() == [(1, 5)]
}
