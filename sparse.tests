// With only three values, backgrounds, entries and counts often coincide.
type Digit = Int where 0 <= it <= 2

// A full list, and the background to store it with.
type Sample { digits: List<Digit>, background: Digit }

fn Sample.values(self) -> List<Int> { @digits.map(digit => Int(digit)) }
fn Sample.vector(self) -> Vector<Int> { Vector<Int>.from_list(@values(), @background) }

// The numbers from 1 to size, all of them stored.
fn counting(size: Int) -> Vector<Int> { Vector.from_list(List.filled_by(size, i => i + 1), 0) }

// Its values are 5, 9, 5, 5, 2, 5.
fn mostly_fives() -> Vector<Int> { Vector.from_list([5, 9, 5, 5, 2, 5], 5) }

// Checks everything that a caller can read from a vector against a full list.
fn expect_holds(vector: Vector<Int>, values: [Int], background: Int) {
  expect vector.size == values.size and vector.background == background
  expect vector.to_list() == values
  for position in -1..=values.size { expect vector.get(position) == values.get(position) }

  for value in -1..=3 {
    expect vector.count(value) == values.count(held => held == value)
  }

  var pairs = List<(Int, Int)>()
  for position, value in values {
    if value != background { pairs.push((position, value)) }
  }

  expect vector.pairs() == pairs and vector.stored_count() == pairs.size
}

test "== tells vectors apart by their size, their background or any one value" {
  vector = Vector.from_list([1, 2, 1], 1)
  expect vector == Vector.new(3, 1, [(2, 1), (1, 2)])
  expect vector != Vector.from_list([1, 2, 1], 2)  // The same values, on another background.
  expect vector != Vector.new(3, 0, [(1, 2)])      // The same entries, on another background.
  expect vector != Vector.new(4, 1, [(1, 2)])
  expect vector != Vector.new(3, 1, [(1, 3)])
  expect vector != Vector.new(3, 1, [(0, 2)])
  expect vector != Vector.new(3, 1, [(1, 2), (2, 2)])
}

test "== compares backgrounds that no position holds" {
  expect Vector.new(0, 1) != Vector.new(0, 2)
  expect Vector.from_list([5, 6], 1) != Vector.from_list([5, 6], 2)
}

test "== agrees with comparing the lists and the backgrounds" {
  short_lists: List<List<Int>> = [[], [0], [1], [0, 0], [0, 1], [1, 0], [1, 1], [1, 2]]
  left = (each(short_lists), each(0..=2))
  right = (each(short_lists), each(0..=2))
  expect (Vector.from_list(left.0, left.1) == Vector.from_list(right.0, right.1)) == (left == right)
}

test "problems say what was wrong" {
  expect "{Problem.negative_size(-2)}" == "a vector can't have a size of -2"
  expect "{Problem.out_of_range(5, 3)}" == "position 5 is outside a vector of size 3"
  expect "{Problem.repeated_position(4)}" == "position 4 is given more than once"
  expect "{Problem.bad_range(2, 1, 3)}" == "2..1 isn't a range in a vector of size 3"
  expect "{Problem.too_long}" == "the joined vector's size doesn't fit in an Int"
  expect "{Problem.different_sizes(2, 3)}" == "vectors of sizes 2 and 3 can't be combined"
  expect "{Problem.bad_paste(4, 3, 6)}"
    == "a vector of size 3 doesn't fit at position 4 in one of size 6"
  expect "{Problem.total_overflow}" == "the vector's total doesn't fit in an Int"
}

// Any function of a digit. It fails where it has no answer.
type Function { answers: [Digit?; 3] }
data Rejected { input: Int }

fn Function.apply(self, input: Int) -> Int { @answers[input] else fail Rejected { input } }

test "map agrees with mapping the list, and fails as it does" (sample: Sample, f: Function) {
  values = sample.values()
  vector = sample.vector()
  expected = values.map(value => f.apply(value)) catch rejected {
    expect vector.map(value => f.apply(value)) fails Rejected { input: rejected.input }
    return
  }

  background = f.apply(sample.background) catch rejected {
    expected.first() else {
      expect vector.map(value => f.apply(value)) fails Rejected { input: rejected.input }
      return
    }
  }

  expect_holds(vector.map(value => f.apply(value)), expected, background)
}

fn share_of(total: Int, parts: Int) -> Int {
  total.checked_div(parts) else fail Rejected { input: parts }
}

test "a function may fail on a background that no position holds" {
  counts = Vector.new(1 << 60, 0, [(4, 2), (9, 3)])
  expect counts.map(n => share_of(12, n)) fails Rejected { input: 0 }
  expect_holds(counts.gather([4, 9]).map(n => share_of(12, n)), [6, 4], 6)
  expect counts.gather([]).map(n => share_of(12, n)) fails Rejected { input: 0 }
}

test "map may change the type, and drops entries that become the background" {
  labels = Vector.new(1 << 60, 0, [(1, 4), (2, 7)]).map(n => "remainder {n % 2}")
  expect labels.background == "remainder 0" and labels.pairs() == [(2, "remainder 1")]
}

// Two full lists of one size, and their backgrounds.
type Samples { digits: List<(Digit, Digit)>, backgrounds: (Digit, Digit) }

fn Samples.left(self) -> Vector<Int> {
  Sample { digits: @digits.map(pair => pair.0), background: @backgrounds.0 }.vector()
}

fn Samples.right(self) -> Vector<Int> {
  Sample { digits: @digits.map(pair => pair.1), background: @backgrounds.1 }.vector()
}

// Any function of two digits. It fails for two pairs at most, so that long lists often succeed.
type Operator { answers: [Digit; 9], rejected: (Digit, Digit)?, also_rejected: (Digit, Digit)? }

fn Operator.apply(self, a: Int, b: Int) -> Int {
  input = 3 * a + b
  for refusal in [@rejected, @also_rejected] {
    if refusal is some((x, y)) and x == a and y == b { fail Rejected { input } }
  }

  @answers[input]
}

test "combine agrees with zipping the lists, and fails as that does" (
  samples: Samples,
  f: Operator,
) {
  left = samples.left()
  right = samples.right()
  expected = samples.digits.map(((a, b)) => f.apply(a, b)) catch rejected {
    expect left.combine(right, (a, b) => f.apply(a, b)) fails Rejected { input: rejected.input }
    return
  }

  background = f.apply(left.background, right.background) catch _ { expected.first() else return }
  expect_holds(left.combine(right, (a, b) => f.apply(a, b)), expected, background)
}

test "combine joins different types, and combines the backgrounds" {
  counts = Vector.new(1 << 60, 2, [(0, 1), (7, 4)])
  words = Vector<Text>.new(1 << 60, "ab", [(0, "abab"), (9, "c")])
  repeated = counts.combine(words, (count, word) => word.repeat(count))
  expect repeated.background == "abab" and repeated.pairs() == [(7, "abababab"), (9, "cc")]
}

test "a function may fail on two backgrounds that never meet" {
  totals = Vector.new(2, 12, [(0, 20)])
  expect_holds(totals.combine(Vector.new(2, 0, [(0, 4), (1, 2)]), share_of), [5, 6], 5)
  expect totals.combine(Vector.new(2, 0, [(0, 4)]), share_of) fails Rejected { input: 0 }
  expect Vector.new(0, 12).combine(Vector.new(0, 0), share_of) fails Rejected { input: 0 }
}

test "vectors of different sizes can't be combined" {
  expect Vector.new(2, 0).combine(Vector.new(3, 0), (a, b) => a + b) fails :different_sizes(2, 3)
}

test "an absorbing value wins wherever it is, for any backgrounds" (samples: Samples, f: Operator) {
  absorbing = each(0..=2)
  left = samples.left()
  right = samples.right()
  expected = samples.digits.map(((a, b)) => f.apply_absorbing(a, b, absorbing)) catch rejected {
    expect left.combine_absorbing(right, absorbing, (a, b) => f.apply(a, b)) fails Rejected {
      input: rejected.input,
    }

    return
  }

  background = f.apply_absorbing(left.background, right.background, absorbing) catch _ {
    expected.first() else return
  }

  expect_holds(
    left.combine_absorbing(right, absorbing, (a, b) => f.apply(a, b)),
    expected,
    background,
  )
}

fn Operator.apply_absorbing(self, a: Int, b: Int, absorbing: Int) -> Int {
  if [a, b].has(absorbing) { absorbing } else { @apply(a, b) }
}

fn add_unless_absorbing(a: Int, b: Int, absorbing: Int) -> Int {
  // A failure could be caught and dropped, but a panic can't.
  if a == absorbing or b == absorbing { panic("called with the absorbing value") }
  a + b
}

test "the function is never called with the absorbing value" (samples: Samples) {
  absorbing = each(0..=2)
  sums = samples.left()
    .combine_absorbing(samples.right(), absorbing, (a, b) => add_unless_absorbing(a, b, absorbing))
  expect sums.to_list() == samples.digits.map(((a, b)) => if a == absorbing or b == absorbing {
    absorbing
  } else {
    Int(a) + b
  })
}

test "an empty vector passes on a failure for its backgrounds, unless one of them absorbs" {
  twelves = Vector.new(0, 12)
  zeros = Vector.new(0, 0)
  expect twelves.combine_absorbing(zeros, 1, share_of) fails Rejected { input: 0 }
  expect twelves.combine_absorbing(zeros, 12, share_of) == twelves
}

test "declaring a value that does absorb never changes the result" (samples: Samples) {
  left = samples.left()
  right = samples.right()
  expect left.combine_absorbing(right, 0, (a, b) => a * b) == left.combine(right, (a, b) => a * b)
  expect left.combine_absorbing(right, 2, max) == left.combine(right, max)
}

test "entries are matched however many lie between them" {
  stride = each(1, 2, 3, 7, 8, 9, 64, 299)
  many = Vector.from_list(List.filled_by(300, p => if p % 5 == 0 { 0 } else { p }), 0)
  few = Vector.from_list(List.filled_by(300, p => if p % stride == 0 { 2 } else { 0 }), 0)
  expected = List.filled_by(300, p => if p % stride == 0 and p % 5 != 0 { 2 * p } else { 0 })
  expect_holds(few.combine_absorbing(many, 0, (a, b) => a * b), expected, 0)
}

// Visiting the denser side would take billions of steps, and far more than a test's time.
test "only the sparser side is visited, whichever side that is" {
  size = 100_000
  many = Vector.from_list(List.filled(size, 3), each(0, 1))
  for position in 0..size by 4 {
    few = Vector.new(size, 0, [(position, 2)])
    expect few.combine_absorbing(many, 0, (a, b) => a * b).pairs() == [(position, 6)]
    expect many.combine_absorbing(few, 0, (a, b) => a * b).pairs() == [(position, 6)]
  }
}

test "an absorbing value doesn't excuse different sizes" {
  expect Vector.new(2, 0).combine_absorbing(Vector.new(3, 0), 0, min) fails :different_sizes(2, 3)
}

test "a background of NaN isn't stored" {
  readings = Vector.from_list([F64.nan(), 2.5, F64.nan()].map(Real.new), Real(F64.nan()))
  expect readings.pairs() == [(1, Real(2.5))]
  expect readings.map(x => Real(x.value() * 2.0)).pairs() == [(1, Real(5.0))]
}

test "a negative zero keeps its sign beside a background of zero" {
  inverses = Vector.new(2, Real(0.0), [(1, Real(-0.0))]).map(x => Real(1.0 / x.value()))
  expect inverses.to_list() == [Real(F64.infinity()), Real(-F64.infinity())]
}

test "negating floats gives a background that prints as -0, and subtracting from 0 doesn't" {
  vector = Vector.new(4, Real(0.0), [(3, Real(1.5))])
  negated = vector.map(x => Real(-x.value()))
  expect "{negated.to_list()}" == "[-0, -0, -0, -1.5]"

  joined = vector.concat(negated)
  expect "{joined.background} {joined.pairs()}"
    == "0 [(3, 1.5), (4, -0), (5, -0), (6, -0), (7, -1.5)]"

  subtracted = vector.map(x => Real(0.0 - x.value()))
  expect "{vector.concat(subtracted).pairs()}" == "[(3, 1.5), (7, -1.5)]"
}

fn product(a: Real, b: Real) -> Real { Real(a.value() * b.value()) }

test "a float zero that's declared absorbing replaces what multiplying would give" {
  zeros = Vector.new(3, Real(0.0))
  factors = Vector.from_list([F64.nan(), F64.infinity(), -2.0].map(Real.new), Real(1.0))
  expect zeros.combine(factors, product).to_list() == [F64.nan(), F64.nan(), -0.0].map(Real.new)
  expect zeros.combine_absorbing(factors, Real(0.0), product) == zeros
}

test "rebasing counts all NaNs as one value, and the two zeros as two" {
  values = [0.0, F64.nan(), -0.0, -F64.nan(), 1.0].map(Real.new)
  rebased = Vector.from_list(values, Real(1.0)).rebase()
  expect rebased.background == Real(F64.nan()) and rebased.stored_count() == 3
  expect rebased.to_list() == values
}

// A value that owns memory, which the code has to copy and compare in full.
type Cell = empty | label(Text) | path(List<Int>)

fn as_cell(digit: Int) -> Cell {
  match digit {
    0 => :empty
    1 => :label("a label that's too long to be kept in place")
    else => :path([digit, digit])
  }
}

fn Sample.cells(self) -> Vector<Cell> {
  Vector.from_list(@values().map(as_cell), as_cell(@background))
}

test "vectors of other values behave as vectors of Ints do" (left: Sample, right: Sample) {
  numbers = left.vector().concat(right.vector())
  cells = left.cells().concat(right.cells())
  half = numbers.size / 2
  backwards = List.filled_by(numbers.size, p => numbers.size - 1 - p)

  expect cells == numbers.map(as_cell)
  expect cells.to_list() == (left.values() + right.values()).map(as_cell)
  expect cells == Vector.new(cells.size, cells.background, cells.pairs().reversed())
  expect cells.rebase() == numbers.rebase().map(as_cell)
  expect cells.slice(half, cells.size) == numbers.slice(half, numbers.size).map(as_cell)
  expect cells.combine_absorbing(cells.gather(backwards), :empty, (_, b) => b)
    == numbers.combine_absorbing(numbers.gather(backwards), 0, (_, b) => b).map(as_cell)
}

// Reading the background once for each entry would take far more than a test's time.
test "a large background doesn't slow down small entries" {
  stored = 20_000
  page = "x".repeat(5_000_000)
  evens = Vector.new(2 * stored, page, List.filled_by(stored, i => (2 * i, "{i}")))
  odds = Vector.new(2 * stored, page, List.filled_by(stored, i => (2 * i + 1, "{i}")))
  expect evens.concat(odds).stored_count() == 2 * stored
  expect evens.rebase().stored_count() == stored
  expect evens.gather(List.filled(stored, 1)).stored_count() == 0
  expect evens.combine_absorbing(odds, page, (a, _) => a).stored_count() == 0
}
