import ./helpers { Digit, Operator, Rejected, Sample, expect_holds, share_of }

// Any function of a digit. It fails where it has no answer.
type Function { answers: [Digit?; 3] }

fn Function.apply(self, input: Int) -> Int { @answers[input] else fail Rejected { input } }

test "map agrees with mapping the list, and fails as it does" (sample: Sample, f: Function) {
  values = sample.values()
  vector = sample.vector()
  expected = values.map(value => f.apply(value)) catch rejected {
    expect vector.map(value => f.apply(value)) fails Rejected { input: rejected.input }
    return
  }

  background = f.apply(sample.background) catch rejected {
    expected.first() else {
      expect vector.map(value => f.apply(value)) fails Rejected { input: rejected.input }
      return
    }
  }

  expect_holds(vector.map(value => f.apply(value)), expected, background)
}

test "a function may fail on a background that no position holds" {
  counts = Vector.new(1 << 60, 0, [(4, 2), (9, 3)])
  expect counts.map(n => share_of(12, n)) fails Rejected { input: 0 }
  expect_holds(counts.gather([4, 9]).map(n => share_of(12, n)), [6, 4], 6)
  expect counts.gather([]).map(n => share_of(12, n)) fails Rejected { input: 0 }
}

test "map may change the type, and drops entries that become the background" {
  labels = Vector.new(1 << 60, 0, [(1, 4), (2, 7)]).map(n => "remainder {n % 2}")
  expect labels.background == "remainder 0" and labels.pairs() == [(2, "remainder 1")]
}

// Two full lists of one size, and their backgrounds.
type Samples { digits: List<(Digit, Digit)>, backgrounds: (Digit, Digit) }

fn Samples.left(self) -> Vector<Int> {
  Sample { digits: @digits.map(pair => pair.0), background: @backgrounds.0 }.vector()
}

fn Samples.right(self) -> Vector<Int> {
  Sample { digits: @digits.map(pair => pair.1), background: @backgrounds.1 }.vector()
}

test "combine agrees with zipping the lists, and fails as that does" (
  samples: Samples,
  f: Operator,
) {
  left = samples.left()
  right = samples.right()
  expected = samples.digits.map(((a, b)) => f.apply(a, b)) catch rejected {
    expect left.combine(right, (a, b) => f.apply(a, b)) fails Rejected { input: rejected.input }
    return
  }

  background = f.apply(left.background, right.background) catch _ { expected.first() else return }
  expect_holds(left.combine(right, (a, b) => f.apply(a, b)), expected, background)
}

test "combine joins different types, and combines the backgrounds" {
  counts = Vector.new(1 << 60, 2, [(0, 1), (7, 4)])
  words = Vector<Text>.new(1 << 60, "ab", [(0, "abab"), (9, "c")])
  repeated = counts.combine(words, (count, word) => word.repeat(count))
  expect repeated.background == "abab" and repeated.pairs() == [(7, "abababab"), (9, "cc")]
}

test "a function may fail on two backgrounds that never meet" {
  totals = Vector.new(2, 12, [(0, 20)])
  expect_holds(totals.combine(Vector.new(2, 0, [(0, 4), (1, 2)]), share_of), [5, 6], 5)
  expect totals.combine(Vector.new(2, 0, [(0, 4)]), share_of) fails Rejected { input: 0 }
  expect Vector.new(0, 12).combine(Vector.new(0, 0), share_of) fails Rejected { input: 0 }
}

test "vectors of different sizes can't be combined" {
  expect Vector.new(2, 0).combine(Vector.new(3, 0), (a, b) => a + b) fails :different_sizes(2, 3)
}

test "an absorbing value wins wherever it is, for any backgrounds" (samples: Samples, f: Operator) {
  absorbing = each(0..=2)
  left = samples.left()
  right = samples.right()
  expected = samples.digits.map(((a, b)) => f.apply_absorbing(a, b, absorbing)) catch rejected {
    expect left.combine_absorbing(right, absorbing, (a, b) => f.apply(a, b)) fails Rejected {
      input: rejected.input,
    }

    return
  }

  background = f.apply_absorbing(left.background, right.background, absorbing) catch _ {
    expected.first() else return
  }

  expect_holds(
    left.combine_absorbing(right, absorbing, (a, b) => f.apply(a, b)),
    expected,
    background,
  )
}

fn Operator.apply_absorbing(self, a: Int, b: Int, absorbing: Int) -> Int {
  if [a, b].has(absorbing) { absorbing } else { @apply(a, b) }
}

fn add_unless_absorbing(a: Int, b: Int, absorbing: Int) -> Int {
  // A failure could be caught and dropped, but a panic can't.
  if a == absorbing or b == absorbing { panic("called with the absorbing value") }
  a + b
}

test "the function is never called with the absorbing value" (samples: Samples) {
  absorbing = each(0..=2)
  sums = samples.left()
    .combine_absorbing(samples.right(), absorbing, (a, b) => add_unless_absorbing(a, b, absorbing))
  expect sums.to_list() == samples.digits.map(((a, b)) => if a == absorbing or b == absorbing {
    absorbing
  } else {
    Int(a) + b
  })
}

test "an empty vector passes on a failure for its backgrounds, unless one of them absorbs" {
  twelves = Vector.new(0, 12)
  zeros = Vector.new(0, 0)
  expect twelves.combine_absorbing(zeros, 1, share_of) fails Rejected { input: 0 }
  expect twelves.combine_absorbing(zeros, 12, share_of) == twelves
}

test "declaring a value that does absorb never changes the result" (samples: Samples) {
  left = samples.left()
  right = samples.right()
  expect left.combine_absorbing(right, 0, (a, b) => a * b) == left.combine(right, (a, b) => a * b)
  expect left.combine_absorbing(right, 2, max) == left.combine(right, max)
}

test "the arguments keep their order when only the denser side's background absorbs" {
  sparser = Vector.from_list([2, 0, 2, 2], 2)
  denser = Vector.from_list([3, 4, 0, 5], 0)
  combined = sparser.combine_absorbing(denser, 0, (a, b) => a * a * b)
  expect combined.background == 0 and combined.pairs() == [(0, 12), (3, 20)]

  swapped = denser.combine_absorbing(sparser, 0, (a, b) => a * a * b)
  expect swapped.background == 0 and swapped.pairs() == [(0, 18), (3, 50)]
}

data ZeroDivisor { dividend: Int }

fn divide(dividend: Int, divisor: Int) -> Int {
  dividend.checked_div(divisor) else fail ZeroDivisor { dividend }
}

test "declaring 0 absorbing skips a division that a plain combine fails on" {
  dividends = Vector.from_list([0, 6, 5], 0)
  divisors = Vector.from_list([2, 3, 0], 0)
  quotients = dividends.combine_absorbing(divisors, 0, divide)
  expect quotients.background == 0 and quotients.pairs() == [(1, 2)]
  expect dividends.combine(divisors, divide) fails ZeroDivisor { dividend: 5 }
}

test "entries are matched however many lie between them" {
  stride = each(1, 2, 3, 7, 8, 9, 64, 299)
  many = Vector.from_list(List.filled_by(300, p => if p % 5 == 0 { 0 } else { p }), 0)
  few = Vector.from_list(List.filled_by(300, p => if p % stride == 0 { 2 } else { 0 }), 0)
  expected = List.filled_by(300, p => if p % stride == 0 and p % 5 != 0 { 2 * p } else { 0 })
  expect_holds(few.combine_absorbing(many, 0, (a, b) => a * b), expected, 0)
}

// Visiting the denser side would take billions of steps, and far more than a test's time.
test "only the sparser side is visited, whichever side that is" {
  size = 100_000
  many = Vector.from_list(List.filled(size, 3), each(0, 1))
  for position in 0..size by 4 {
    few = Vector.new(size, 0, [(position, 2)])
    expect few.combine_absorbing(many, 0, (a, b) => a * b).pairs() == [(position, 6)]
    expect many.combine_absorbing(few, 0, (a, b) => a * b).pairs() == [(position, 6)]
  }
}

test "an absorbing value doesn't excuse different sizes" {
  expect Vector.new(2, 0).combine_absorbing(Vector.new(3, 0), 0, min) fails :different_sizes(2, 3)
}
