const largest = Int.max_value()
const smallest = Int.min_value()

// Its values are 0, 7, -3, 7, -3.
fn with_ties() -> Vector<Int> { Vector.new(5, 0, [(1, 7), (2, -3), (3, 7), (4, -3)]) }

test "the total counts the background once for each position that holds it" {
  expect mostly_fives().total() == 31
  expect with_ties().total() == 8
  expect Vector.from_list([1, 2], 100).total() == 3
  expect Vector.new(0, 100).total() == 0
}

test "a total is refused as soon as it doesn't fit" {
  expect Vector.new(3, 0, [(0, largest), (2, 1)]).total() fails :total_overflow
  expect Vector.new(3, 0, [(0, largest), (2, -1)]).total() == largest - 1
  expect Vector.new(3, 0, [(0, largest)]).total() == largest
  expect Vector.new(3, 0, [(0, smallest)]).total() == smallest
  expect Vector.new(3, 0, [(0, smallest), (2, -1)]).total() fails :total_overflow
}

test "a total that fits is given even if a part of it doesn't" {
  expect Vector.from_list([largest, 1, -1], 0).total() == largest
  expect Vector.new(4, largest, [(2, smallest), (3, smallest)]).total() == -2
}

test "the longest vector is totaled without stepping through it" {
  expect Vector.new(largest, 1).total() == largest
  expect Vector.new(largest, 2, [(7, smallest)]).total() == largest - 3
  expect Vector.new(largest, each(2, -2, largest, smallest)).total() fails :total_overflow
}

test "the total agrees with adding up the list exactly" {
  choices = [smallest, smallest + 1, -1, 0, 1, largest]
  values = List.filled_by(each(0..=3), _ => each(choices))
  vector = Vector.from_list(values, each(choices))
  exact = values.sum(value => i128(value))
  if smallest <= exact <= largest {
    expect vector.total() == exact
  } else {
    expect vector.total() fails :total_overflow
  }
}

test "other integer types have a total too, which is an Int" {
  expect Vector<u8>.new(3, 255, [(1, 1)]).total() == 511
  expect Vector<u16>.new(2, 65_535).total() == 131_070
  expect Vector<u32>.new(2, 1 << 31).total() == 1 << 32
  expect Vector<u64>.new(2, 0, [(1, u64(largest))]).total() == largest
  expect Vector<i8>.new(3, -128, [(1, 127)]).total() == -129
  expect Vector<i16>.new(2, -32_768).total() == -65_536
  expect Vector<i32>.new(2, -(1 << 31)).total() == -(1 << 32)
  expect Vector<Digit>.new(3, 2, [(0, 1)]).total() == 5
  expect Vector.new(each(1, largest), u64.max_value()).total() fails :total_overflow
}
