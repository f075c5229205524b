// With only three values, backgrounds, entries and counts often coincide.
type Digit = Int where 0 <= it <= 2

// A full list, and the background to store it with.
type Sample { digits: List<Digit>, background: Digit }

fn Sample.values(self) -> List<Int> { @digits.map(digit => Int(digit)) }
fn Sample.vector(self) -> Vector<Int> { Vector<Int>.from_list(@values(), @background) }

// The numbers from 1 to size, all of them stored.
fn counting(size: Int) -> Vector<Int> { Vector.from_list(List.filled_by(size, i => i + 1), 0) }

// Its values are 5, 9, 5, 5, 2, 5.
fn mostly_fives() -> Vector<Int> { Vector.from_list([5, 9, 5, 5, 2, 5], 5) }

// Checks everything that a caller can read from a vector against a full list.
fn expect_holds(vector: Vector<Int>, values: [Int], background: Int) {
  expect vector.size == values.size and vector.background == background
  expect vector.to_list() == values
  for position in -1..=values.size { expect vector.get(position) == values.get(position) }

  for value in -1..=3 {
    expect vector.count(value) == values.count(held => held == value)
  }

  var pairs = List<(Int, Int)>()
  for position, value in values {
    if value != background { pairs.push((position, value)) }
  }

  expect vector.pairs() == pairs and vector.stored_count() == pairs.size
}

data Rejected { input: Int }

fn share_of(total: Int, parts: Int) -> Int {
  total.checked_div(parts) else fail Rejected { input: parts }
}

// Any function of two digits. It fails for two pairs at most, so that long lists often succeed.
type Operator { answers: [Digit; 9], rejected: (Digit, Digit)?, also_rejected: (Digit, Digit)? }

fn Operator.apply(self, a: Int, b: Int) -> Int {
  input = 3 * a + b
  for refusal in [@rejected, @also_rejected] {
    if refusal is some((x, y)) and x == a and y == b { fail Rejected { input } }
  }

  @answers[input]
}

// A value that owns memory, which the code has to copy and compare in full.
type Cell = empty | label(Text) | path(List<Int>)

fn as_cell(digit: Int) -> Cell {
  match digit {
    0 => :empty
    1 => :label("a label that's too long to be kept in place")
    else => :path([digit, digit])
  }
}

fn Sample.cells(self) -> Vector<Cell> {
  Vector.from_list(@values().map(as_cell), as_cell(@background))
}

test "vectors of other values behave as vectors of Ints do" (left: Sample, right: Sample) {
  numbers = left.vector().concat(right.vector())
  cells = left.cells().concat(right.cells())
  half = numbers.size / 2
  backwards = List.filled_by(numbers.size, p => numbers.size - 1 - p)

  expect cells == numbers.map(as_cell)
  expect cells.to_list() == (left.values() + right.values()).map(as_cell)
  expect cells == Vector.new(cells.size, cells.background, cells.pairs().reversed())
  expect cells.rebase() == numbers.rebase().map(as_cell)
  expect cells.slice(half, cells.size) == numbers.slice(half, numbers.size).map(as_cell)
  expect cells.combine_absorbing(cells.gather(backwards), :empty, (_, b) => b)
    == numbers.combine_absorbing(numbers.gather(backwards), 0, (_, b) => b).map(as_cell)
}

// Reading the background once for each entry would take far more than a test's time.
test "a large background doesn't slow down small entries" {
  stored = 20_000
  page = "x".repeat(5_000_000)
  evens = Vector.new(2 * stored, page, List.filled_by(stored, i => (2 * i, "{i}")))
  odds = Vector.new(2 * stored, page, List.filled_by(stored, i => (2 * i + 1, "{i}")))
  expect evens.concat(odds).stored_count() == 2 * stored
  expect evens.rebase().stored_count() == stored
  expect evens.gather(List.filled(stored, 1)).stored_count() == 0
  expect evens.combine_absorbing(odds, page, (a, _) => a).stored_count() == 0
}

test "a row is stored unless both its values and its background match the usual row's" {
  var rows = Vector.new(3, Vector.from_list([0, 0], 0))
  rows.set(0, Vector.from_list([0, 0], 1))
  rows.set(1, Vector.from_list([0, 5], 0))
  rows.set(2, Vector.from_list([0, 0], 0))
  expect rows.pairs().map(pair => pair.0) == [0, 1]

  totals = rows.map(row => row.total())
  expect totals.background == 0 and totals.pairs() == [(1, 5)]
}
