// With only three values, backgrounds, entries and counts often coincide.
type Digit = Int where 0 <= it <= 2

// A full list, and the background to store it with.
type Sample { digits: List<Digit>, background: Digit }

fn Sample.values(self) -> List<Int> { @digits.map(digit => Int(digit)) }
fn Sample.vector(self) -> Vector<Int> { Vector<Int>.from_list(@values(), @background) }

// The numbers from 1 to size, all of them stored.
fn counting(size: Int) -> Vector<Int> { Vector.from_list(List.filled_by(size, i => i + 1), 0) }

// Its values are 5, 9, 5, 5, 2, 5.
fn mostly_fives() -> Vector<Int> { Vector.from_list([5, 9, 5, 5, 2, 5], 5) }

// Checks everything that a caller can read from a vector against a full list.
fn expect_holds(vector: Vector<Int>, values: [Int], background: Int) {
  expect vector.size == values.size and vector.background == background
  expect vector.to_list() == values
  for position in -1..=values.size { expect vector.get(position) == values.get(position) }

  for value in -1..=3 {
    expect vector.count(value) == values.count(held => held == value)
  }

  var pairs = List<(Int, Int)>()
  for position, value in values {
    if value != background { pairs.push((position, value)) }
  }

  expect vector.pairs() == pairs and vector.stored_count() == pairs.size
}

data Rejected { input: Int }

fn share_of(total: Int, parts: Int) -> Int {
  total.checked_div(parts) else fail Rejected { input: parts }
}

// Any function of two digits. It fails for two pairs at most, so that long lists often succeed.
type Operator { answers: [Digit; 9], rejected: (Digit, Digit)?, also_rejected: (Digit, Digit)? }

fn Operator.apply(self, a: Int, b: Int) -> Int {
  input = 3 * a + b
  for refusal in [@rejected, @also_rejected] {
    if refusal is some((x, y)) and x == a and y == b { fail Rejected { input } }
  }

  @answers[input]
}

// A value that owns memory, which the code has to copy and compare in full.
type Cell = empty | label(Text) | path(List<Int>)

fn as_cell(digit: Int) -> Cell {
  match digit {
    0 => :empty
    1 => :label("a label that's too long to be kept in place")
    else => :path([digit, digit])
  }
}

fn Sample.cells(self) -> Vector<Cell> {
  Vector.from_list(@values().map(as_cell), as_cell(@background))
}

test "a background of NaN isn't stored" {
  readings = Vector.from_list([F64.nan(), 2.5, F64.nan()].map(Real.new), Real(F64.nan()))
  expect readings.pairs() == [(1, Real(2.5))]
  expect readings.map(x => Real(x.value() * 2.0)).pairs() == [(1, Real(5.0))]
}

test "a negative zero keeps its sign beside a background of zero" {
  inverses = Vector.new(2, Real(0.0), [(1, Real(-0.0))]).map(x => Real(1.0 / x.value()))
  expect inverses.to_list() == [Real(F64.infinity()), Real(-F64.infinity())]
}

test "negating floats gives a background that prints as -0, and subtracting from 0 doesn't" {
  vector = Vector.new(4, Real(0.0), [(3, Real(1.5))])
  negated = vector.map(x => Real(-x.value()))
  expect "{negated.to_list()}" == "[-0, -0, -0, -1.5]"

  joined = vector.concat(negated)
  expect "{joined.background} {joined.pairs()}"
    == "0 [(3, 1.5), (4, -0), (5, -0), (6, -0), (7, -1.5)]"

  subtracted = vector.map(x => Real(0.0 - x.value()))
  expect "{vector.concat(subtracted).pairs()}" == "[(3, 1.5), (7, -1.5)]"
}

fn product(a: Real, b: Real) -> Real { Real(a.value() * b.value()) }

test "a float zero that's declared absorbing replaces what multiplying would give" {
  zeros = Vector.new(3, Real(0.0))
  factors = Vector.from_list([F64.nan(), F64.infinity(), -2.0].map(Real.new), Real(1.0))
  expect zeros.combine(factors, product).to_list() == [F64.nan(), F64.nan(), -0.0].map(Real.new)
  expect zeros.combine_absorbing(factors, Real(0.0), product) == zeros
}

test "rebasing counts all NaNs as one value, and the two zeros as two" {
  values = [0.0, F64.nan(), -0.0, -F64.nan(), 1.0].map(Real.new)
  rebased = Vector.from_list(values, Real(1.0)).rebase()
  expect rebased.background == Real(F64.nan()) and rebased.stored_count() == 3
  expect rebased.to_list() == values
}

test "vectors of other values behave as vectors of Ints do" (left: Sample, right: Sample) {
  numbers = left.vector().concat(right.vector())
  cells = left.cells().concat(right.cells())
  half = numbers.size / 2
  backwards = List.filled_by(numbers.size, p => numbers.size - 1 - p)

  expect cells == numbers.map(as_cell)
  expect cells.to_list() == (left.values() + right.values()).map(as_cell)
  expect cells == Vector.new(cells.size, cells.background, cells.pairs().reversed())
  expect cells.rebase() == numbers.rebase().map(as_cell)
  expect cells.slice(half, cells.size) == numbers.slice(half, numbers.size).map(as_cell)
  expect cells.combine_absorbing(cells.gather(backwards), :empty, (_, b) => b)
    == numbers.combine_absorbing(numbers.gather(backwards), 0, (_, b) => b).map(as_cell)
}

// Reading the background once for each entry would take far more than a test's time.
test "a large background doesn't slow down small entries" {
  stored = 20_000
  page = "x".repeat(5_000_000)
  evens = Vector.new(2 * stored, page, List.filled_by(stored, i => (2 * i, "{i}")))
  odds = Vector.new(2 * stored, page, List.filled_by(stored, i => (2 * i + 1, "{i}")))
  expect evens.concat(odds).stored_count() == 2 * stored
  expect evens.rebase().stored_count() == stored
  expect evens.gather(List.filled(stored, 1)).stored_count() == 0
  expect evens.combine_absorbing(odds, page, (a, _) => a).stored_count() == 0
}
