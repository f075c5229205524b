// These see only what an importer would.
import sparse { Integer, Vector }

type Cents = distinct Int
type Price = Decimal(2)

Cents is Integer {
  fn as_integer(self) -> i128 { Int(self) }
}

Price is Integer {
  fn as_integer(self) -> i128 { @units }
}

fn doubled_total<T: Integer>(vector: Vector<T>) -> Int { 2 * vector.total() }

test "a caller's own integer type has a total" {
  expect Vector.new(3, Cents(5)).total() == 15
  expect Vector.new(3, Cents(Int.max_value())).total() fails :total_overflow
}

test "a decimal is totaled in its smallest units" {
  expect Vector<Price>.new(3, 4.99, [(1, 12.50)]).total() == 2248
}

test "a caller's generic function can ask for a total" {
  expect doubled_total(Vector.new(3, Cents(5))) == 30 and doubled_total(Vector.new(3, 5)) == 30
}
