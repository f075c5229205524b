// Worked cases that each cross several calls. They see only what an importer would.
import sparse { Integer, Real, Vector }

test "joining keeps the commoner background, or the first on a tie" {
  ones = Vector.from_list([1, 1, 2], 1)
  twos = Vector.from_list([2, 2, 1], 2)
  expect ones.concat(twos).background == 1 and ones.concat(twos).pairs() == [(2, 2), (3, 2), (4, 2)]
  expect twos.concat(ones).background == 2 and twos.concat(ones).pairs() == [(2, 1), (3, 1), (4, 1)]

  sevens = Vector.from_list([7, 7], 0).concat(Vector.from_list([7], 1))
  expect sevens.background == 0 and sevens.pairs() == [(0, 7), (1, 7), (2, 7)]
}

test "the arguments keep their order when only the denser side's background absorbs" {
  sparser = Vector.from_list([2, 0, 2, 2], 2)
  denser = Vector.from_list([3, 4, 0, 5], 0)
  combined = sparser.combine_absorbing(denser, 0, (a, b) => a * a * b)
  expect combined.background == 0 and combined.pairs() == [(0, 12), (3, 20)]

  swapped = denser.combine_absorbing(sparser, 0, (a, b) => a * a * b)
  expect swapped.background == 0 and swapped.pairs() == [(0, 18), (3, 50)]
}

data ZeroDivisor { dividend: Int }

fn divide(dividend: Int, divisor: Int) -> Int {
  dividend.checked_div(divisor) else fail ZeroDivisor { dividend }
}

test "declaring 0 absorbing skips a division that a plain combine fails on" {
  dividends = Vector.from_list([0, 6, 5], 0)
  divisors = Vector.from_list([2, 3, 0], 0)
  quotients = dividends.combine_absorbing(divisors, 0, divide)
  expect quotients.background == 0 and quotients.pairs() == [(1, 2)]
  expect dividends.combine(divisors, divide) fails ZeroDivisor { dividend: 5 }
}

type Price = Decimal(2)

Price is Integer {
  fn as_integer(self) -> i128 { @units }
}

test "prices that have been filled have a total, a lowest and a highest" {
  var prices = Vector<Price>.new(4, 4.99, [(2, 0.50)])
  prices.fill(0, 2, 12.50)
  expect prices.total() == 3049
  expect prices.lowest() == (2, 0.50) and prices.highest() == (0, 12.50)
}

test "setting -0 on a background of 0 stores it, and setting 0 removes it" {
  var floats = Vector.new(3, Real(0.0))
  floats.set(1, Real(-0.0))
  expect "{floats.pairs()}" == "[(1, -0)]"

  floats.set(1, Real(0.0))
  expect floats.pairs() == []
}

test "a NaN that accumulating makes isn't stored on a background of NaN" {
  var floats = Vector.new(3, Real(F64.nan()), [(1, Real(2.5))])
  floats.accumulate([(1, F64.infinity()), (1, 0.0)], (held, factor) => Real(held.value() * factor))
  expect floats.pairs() == []
}

test "the answers stay right as the entries fall below 43 and come back" {
  original = Vector.new(100, 0, List.filled_by(44, p => (p, p + 1)))
  var vector = copy original
  vector.set(0, 0)
  vector.set(20, 0)
  expect vector.stored_count() == 42 and vector.total() == 968
  expect vector.lowest() == (0, 0) and vector.highest() == (43, 44)

  vector.set(20, 21)
  vector.set(0, 1)
  expect vector == original and vector.lowest() == (44, 0)
}

test "a row is stored unless both its values and its background match the usual row's" {
  var rows = Vector.new(3, Vector.from_list([0, 0], 0))
  rows.set(0, Vector.from_list([0, 0], 1))
  rows.set(1, Vector.from_list([0, 5], 0))
  rows.set(2, Vector.from_list([0, 0], 0))
  expect rows.pairs().map(pair => pair.0) == [0, 1]

  totals = rows.map(row => row.total())
  expect totals.background == 0 and totals.pairs() == [(1, 5)]
}
