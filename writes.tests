import ./helpers { Digit, Operator, Sample, as_cell, expect_holds, mostly_fives }
import ./support/write_kinds { WriteKind }

test "set adds, replaces and removes an entry, and leaves a copy alone" {
  var vector = mostly_fives()
  kept = vector
  vector.set(3, 7)
  vector.set(1, 5)
  expect vector.pairs() == [(3, 7), (4, 2)]
  expect vector == Vector.new(6, 5, [(3, 7), (4, 2)])

  vector.set(4, 8)
  vector.set(0, 5)
  expect_holds(vector, [5, 5, 5, 7, 8, 5], 5)
  expect kept.pairs() == [(1, 9), (4, 2)]
}

test "set refuses a position outside the vector" {
  var vector = mostly_fives()
  position = each(6, -1, Int.max_value(), Int.min_value())
  expect vector.set(position, each(5, 7)) fails :out_of_range(position, 6)
  expect vector == mostly_fives()
}

test "fill keeps the background, even if its value becomes the most common" {
  var vector = mostly_fives()
  vector.fill(0, 5, 2)
  expect_holds(vector, [2, 2, 2, 2, 2, 5], 5)
  expect vector.stored_count() == 5
  expect vector.rebase() == Vector.new(6, 2, [(5, 5)])
}

test "fill refuses a range that doesn't fit" {
  var vector = mostly_fives()
  (start, end) = each((4, 3), (0, 7), (7, 7), (-1, -1), (-1, 2), (Int.min_value(), Int.max_value()))
  expect vector.fill(start, end, each(2, 5)) fails :bad_range(start, end, 6)
  expect vector == mostly_fives()
}

test "paste writes the other vector's background too" {
  var vector = mostly_fives()
  vector.paste(3, Vector.new(3, 0, [(1, 5)]))
  expect_holds(vector, [5, 9, 5, 0, 5, 0], 5)
  expect vector.pairs() == [(1, 9), (3, 0), (5, 0)]
}

test "paste refuses a vector that doesn't lie wholly inside" {
  var vector = mostly_fives()
  start = each(4, -1, Int.max_value(), Int.min_value())
  expect vector.paste(start, Vector.new(3, 0, [(1, 5)])) fails :bad_paste(start, 3, 6)
  expect vector.paste(start, Vector.new(Int.max_value(), 0)) fails :bad_paste(
    start,
    Int.max_value(),
    6,
  )
  expect vector.paste(7, Vector.new(0, 5)) fails :bad_paste(7, 0, 6)
  expect vector.paste(-1, Vector.new(0, 5)) fails :bad_paste(-1, 0, 6)
  expect vector == mostly_fives()
}

test "an empty fill or paste may start anywhere up to the size, and changes nothing" {
  var vector = mostly_fives()
  start = each(0..=6)
  vector.fill(start, start, 2)
  vector.paste(start, Vector.new(0, 2))
  expect vector == mostly_fives()
}

test "a vector may be pasted over itself" {
  var vector = mostly_fives()
  vector.paste(0, vector)
  vector.paste(1, vector.slice(0, 5))
  expect_holds(vector, [5, 5, 9, 5, 5, 2], 5)
}

test "writing the background over a long range doesn't step through it" {
  size = each(1_000_000_000_000_000_000, Int.max_value())
  long = Vector.new(size, 0, [(0, 1), (7, 2), (size - 1, 3)])
  var filled = copy long, pasted = copy long
  filled.fill(1, size - 1, 0)
  expect filled.pairs() == [(0, 1), (size - 1, 3)]

  pasted.paste(1, Vector.new(size - 2, 0, [(4, 6)]))
  expect pasted.pairs() == [(0, 1), (5, 6), (size - 1, 3)]
}

test "the last pair that's scattered to a position wins" {
  var vector = mostly_fives()
  vector.scatter([])
  expect vector == mostly_fives()

  vector.scatter([(4, 8), (0, 1), (4, 5), (0, 3), (2, 5)])
  expect vector.pairs() == [(0, 3), (1, 9)]
}

test "scatter refuses the first position that's outside, and writes none of the others" {
  var vector = mostly_fives()
  expect vector.scatter([(0, 1), (9, 1), (-1, 1)]) fails :out_of_range(9, 6)
  expect vector.get(0) == 5 and vector == mostly_fives()
}

test "a repeated position accumulates in the list's order" {
  var vector = mostly_fives()
  vector.accumulate([(2, 4), (1, 13), (2, 7), (2, 1)], (value, amount) => 2 * value - amount)
  expect vector.pairs() == [(2, 9), (4, 2)]
}

test "amounts may be of another type, even one that a vector can't hold" {
  var texts = Vector<Text>.new(3, "x")
  texts.accumulate([(2, 1), (0, 7), (2, 3)], (text, number) => "{text}{number}")
  expect texts.to_list() == ["x7", "x", "x13"]

  var prices = Vector.new(2, Real(8.0))
  prices.accumulate([(1, 1.5), (0, 0.5), (0, 2.0)], (price, factor) => Real(price.value() * factor))
  expect prices.pairs() == [(1, Real(12.0))]
}

data Overdrawn { balance: Int, amount: Int }

fn withdraw(balance: Int, amount: Int) -> Int {
  if amount > balance { fail Overdrawn { balance, amount } }
  balance - amount
}

test "accumulate fails as its earliest failing pair does, and changes nothing" {
  var vector = mostly_fives()
  expect vector.accumulate([(1, 4), (4, 3), (1, 6)], withdraw) fails Overdrawn {
    balance: 2,
    amount: 3,
  }

  expect vector.get(1) == 9 and vector == mostly_fives()

  expect vector.accumulate([(1, 4), (4, 3), (1, 6), (6, 1)], withdraw) fails Problem.out_of_range(
    6,
    6,
  )
  expect vector == mostly_fives()
}

// A failure could be caught and dropped, but a panic can't.
fn withdraw_only(allowed: [(Int, Int)], balance: Int, amount: Int) -> Int {
  if not allowed.has((balance, amount)) { panic("a loop wouldn't have made this call") }
  withdraw(balance, amount)
}

test "accumulate only makes the calls that a loop would, and stops at the first failure" {
  var vector = mostly_fives()
  calls = [(2, 1), (9, 4), (1, 3)]
  pairs = [(4, 1), (1, 4), (4, 3), (0, 1), (1, 1)]
  expect vector.accumulate(pairs, (a, b) => withdraw_only(calls, a, b)) fails Overdrawn {
    balance: 1,
    amount: 3,
  }
}

test "accumulate makes no call for a list that's empty or refused" {
  var vector = mostly_fives()
  vector.accumulate(List<(Int, Int)>(), (a, b) => withdraw_only([], a, b))
  pairs = [(0, 1), (9, 1), (-1, 1)]
  expect vector.accumulate(pairs, (a, b) => withdraw_only([], a, b)) fails Problem.out_of_range(
    9,
    6,
  )
  expect vector == mostly_fives()
}

data Negative { amount: Int }

fn appended(list: List<Int>, amount: Int) -> List<Int> {
  if amount < 0 { fail Negative { amount } }
  list + [amount]
}

test "appending alters neither the background nor a copy, and a failure undoes it" {
  var vector = Vector<List<Int>>.new(3, [1], [(1, [7])])
  kept = vector
  expect vector.accumulate([(1, 8), (0, 5), (1, -1), (0, -2)], appended) fails Negative {
    amount: -1,
  }

  expect vector.to_list() == [[1], [7], [1]]

  vector.accumulate([(1, 8), (0, 5), (2, 6), (0, 4)], appended)
  expect vector.to_list() == [[1, 5, 4], [7, 8], [1, 6]] and vector.background == [1]
  expect kept.pairs() == [(1, [7])]
}

test "a value may grow to the background, and on past it" {
  var vector = Vector<Text>.new(2, "ab", [(0, "a"), (1, "a")])
  vector.accumulate([(0, "b"), (1, "b"), (1, "c")], (text, more) => text + more)
  expect vector.pairs() == [(1, "abc")]
}

data TooLong { sum: Int }

// A list grows, shrinks or, once it's long, fails. So it often passes through the background.
fn grown_or_cut(take list: List<Int>, amount: Digit) -> List<Int> {
  if list.size > 4 { fail TooLong { sum: list.sum() } }
  if amount == 0 { list.pop() } else { list.push(amount) }
  list
}

test "accumulating into lists gives a plain loop's values, or its failure and no change" (
  lengths: [Digit; 3],
  background: Digit,
  given: List<(Digit, Digit)>,
) {
  before = lengths.map(length => List.filled(length, 1))
  usual = List.filled(background, 1)
  pairs = given.map(((position, amount)) => (Int(position), amount))
  var vector = Vector.from_list(before, usual), values = copy before
  kept = vector

  for (position, amount) in pairs {
    values[position] = grown_or_cut(values[position], amount) catch problem {
      expect vector.accumulate(pairs, grown_or_cut) fails TooLong { sum: problem.sum }
      expect vector == Vector.from_list(before, usual)
      return
    }
  }

  vector.accumulate(pairs, grown_or_cut)
  expect vector == Vector.from_list(values, usual) and kept == Vector.from_list(before, usual)
}

// Most of these are inside a vector of size 8.
type Place = Int where -1 <= it <= 9

// One of a series of writes. Each kind uses the arguments that it needs, and a set goes to start.
data Step {
  kind: WriteKind,
  start: Place,
  end: Place,
  value: Digit,
  pairs: List<(Place, Digit)>,
  f: Operator,
  other: Sample,
}

// A long list or vector would nearly always be refused.
fn Step.few_pairs(self) -> List<(Int, Int)> {
  @pairs.first_items(5).map(((position, value)) => (Int(position), Int(value)))
}

fn Step.short_other(self) -> Sample { Sample { ..@other, digits: @other.digits.first_items(4) } }

fn check_inside(values: [Int], position: Int) {
  if values.get(position) is none { fail Problem.out_of_range(position, values.size) }
}

// What a write makes of a full list.
fn Step.on_list(self, take values: List<Int>) -> List<Int> {
  match @kind {
    :set => {
      check_inside(values, @start)
      values[@start] = @value
    }
    :drafted => for (position, value) in @pairs {
      if 0 <= position < values.size { values[position] = value }
    }
    :scatter => for (position, value) in @few_pairs() {
      check_inside(values, position)
      values[position] = value
    }
    :accumulate => {
      for (position, _) in @few_pairs() { check_inside(values, position) }
      for (position, amount) in @few_pairs() {
        values[position] = @f.apply(values[position], amount)
      }
    }
    :fill => {
      if @start < 0 or @end < @start or @end > values.size {
        fail Problem.bad_range(@start, @end, values.size)
      }

      for position in @start..@end { values[position] = @value }
    }
    :paste => {
      pasted = @short_other().values()
      if @start < 0 or @start + pasted.size > values.size {
        fail Problem.bad_paste(@start, pasted.size, values.size)
      }

      for i, value in pasted { values[@start + i] = value }
    }
  }

  values
}

fn Step.on_vector(self, edit vector: Vector<Int>) {
  match @kind {
    :set => vector.set(@start, @value)
    :drafted => vector = drafted(vector, @pairs)
    :scatter => vector.scatter(@few_pairs())
    :accumulate => vector.accumulate(@few_pairs(), (a, b) => @f.apply(a, b))
    :fill => vector.fill(@start, @end, @value)
    :paste => vector.paste(@start, @short_other().vector())
  }
}

// Makes a run of sets, carrying on past any that are refused, and reads everything after each.
fn drafted(vector: Vector<Int>, sets: [(Place, Digit)]) -> Vector<Int> {
  var draft = vector.draft(), values = vector.to_list()
  for (position, value) in sets {
    if 0 <= position < values.size {
      draft.set(position, value)
      values[position] = value
    } else {
      expect draft.set(position, value) fails Problem.out_of_range(position, values.size)
    }

    for p in -1..=values.size { expect draft.get(p) == values.get(p) }
  }

  draft.finish()
}

test "any series of writes agrees with a full list, and fails as it does" (
  digits: [Digit; 8],
  background: Digit,
  steps: List<Step>,
) {
  sample = Sample { digits: digits.first_items(each(0, 3, 8)), background }
  var vector = sample.vector(), values = sample.values()

  // A step is large, so a generated list has fewer of them. Going back through it makes up for
  // that.
  for step in steps + steps.reversed() {
    var expected = "done", actual = "done"
    values = step.on_list(values) catch problem {
      expected = "{problem}"
      values
    }

    step.on_vector(edit vector) catch problem { actual = "{problem}" }
    expect actual == expected
    expect_holds(vector, values, background)

    built = Vector<Int>.from_list(values, background)
    expect vector == built and vector.rebase() == built.rebase()
  }
}

test "writes of values that own memory behave as writes of Ints do" (
  sample: Sample,
  given: List<(Digit, Digit)>,
) {
  pairs = given.map(((position, value)) => (Int(position), Int(value)))
  var numbers = Vector.new(sample.digits.size + 3, 1)
  var cells = numbers.map(as_cell)
  numbers.paste(2, sample.vector())
  cells.paste(2, sample.cells())
  numbers.scatter(pairs)
  cells.scatter(pairs.map(((position, value)) => (position, as_cell(value))))
  expect cells == numbers.map(as_cell)

  for (position, value) in pairs {
    numbers.set(position, value)
    cells.set(position, as_cell(value))
    numbers.fill(value, 2, position)
    cells.fill(value, 2, as_cell(position))
    expect cells == numbers.map(as_cell)
  }
}
