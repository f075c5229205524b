// These see only what an importer would.
import sparse { Integer, Vector }

type Cents = distinct Int
type Price = Decimal(2)

Cents is Integer {
  fn as_integer(self) -> i128 { Int(self) }
}

Price is Integer {
  fn as_integer(self) -> i128 { @units }
}

fn doubled_total<T: Integer>(vector: Vector<T>) -> Int { 2 * vector.total() }

test "a caller's own integer type has a total" {
  expect Vector.new(3, Cents(5)).total() == 15
  expect Vector.new(3, Cents(Int.max_value())).total() fails :total_overflow
}

test "a decimal is totaled in its smallest units" {
  expect Vector<Price>.new(3, 4.99, [(1, 12.50)]).total() == 2248
}

test "prices that have been filled have a total, a lowest and a highest" {
  var prices = Vector<Price>.new(4, 4.99, [(2, 0.50)])
  prices.fill(0, 2, 12.50)
  expect prices.total() == 3049
  expect prices.lowest() == (2, 0.50) and prices.highest() == (0, 12.50)
}

test "a caller's generic function can ask for a total" {
  expect doubled_total(Vector.new(3, Cents(5))) == 30 and doubled_total(Vector.new(3, 5)) == 30
}

type Weight = distinct u64
type Level = distinct i8
type Tiny = Decimal(18)
type Tip = Price where 0 <= it <= 100

Weight is Integer {
  fn as_integer(self) -> i128 { u64(self) }
}

Level is Integer {
  fn as_integer(self) -> i128 { i8(self) }
}

Tiny is Integer {
  fn as_integer(self) -> i128 { @units }
}

fn expect_total<T: Integer>(values: [T], background: T, exact: i128) {
  vector = Vector.from_list(values, background)
  match Int.of(exact) {
    some(total) => expect vector.total() == total
    none => expect vector.total() fails :total_overflow
  }
}

test "any kind of integer has the full list's exact total, if that fits" (
  signed: List<Int>,
  unsigned: List<u64>,
  narrow: List<i8>,
  tips: List<Tip>,
) {
  usual = signed.first() else 0
  exact = signed.sum(n => i128(n))
  expect_total(signed.map(n => Cents(n)), Cents(usual), exact)
  expect_total(signed.map(n => Price.units(n)), Price.units(usual), exact)
  expect_total(signed.map(n => Tiny.units(n)), Tiny.units(usual), exact)
  expect_total(unsigned.map(n => Weight(n)), Weight(u64.max_value()), unsigned.sum(n => i128(n)))
  expect_total(narrow.map(n => Level(n)), Level(-128), narrow.sum(n => i128(n)))
  expect_total<Tip>(tips, 0, tips.sum(tip => i128(tip.units)))
}
