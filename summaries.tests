import ./helpers { Digit, Sample, mostly_fives }

const largest = Int.max_value()
const smallest = Int.min_value()

// Its values are 0, 7, -3, 7, -3.
fn with_ties() -> Vector<Int> { Vector.new(5, 0, [(1, 7), (2, -3), (3, 7), (4, -3)]) }

test "the total counts the background once for each position that holds it" {
  expect mostly_fives().total() == 31
  expect with_ties().total() == 8
  expect Vector.from_list([1, 2], 100).total() == 3
  expect Vector.new(0, 100).total() == 0
}

test "a total is refused as soon as it doesn't fit" {
  expect Vector.new(3, 0, [(0, largest), (2, 1)]).total() fails :total_overflow
  expect Vector.new(3, 0, [(0, largest), (2, -1)]).total() == largest - 1
  expect Vector.new(3, 0, [(0, largest)]).total() == largest
  expect Vector.new(3, 0, [(0, smallest)]).total() == smallest
  expect Vector.new(3, 0, [(0, smallest), (2, -1)]).total() fails :total_overflow
}

test "a total that fits is given even if a part of it doesn't" {
  expect Vector.from_list([largest, 1, -1], 0).total() == largest
  expect Vector.new(4, largest, [(2, smallest), (3, smallest)]).total() == -2
}

test "the longest vector is totaled without stepping through it" {
  expect Vector.new(largest, 1).total() == largest
  expect Vector.new(largest, 2, [(7, smallest)]).total() == largest - 3
  expect Vector.new(largest, each(2, -2, largest, smallest)).total() fails :total_overflow
}

test "the total agrees with adding up the list exactly" {
  choices = [smallest, smallest + 1, -1, 0, 1, largest]
  values = List.filled_by(each(0..=3), _ => each(choices))
  vector = Vector.from_list(values, each(choices))
  exact = values.sum(value => i128(value))
  if smallest <= exact <= largest {
    expect vector.total() == exact
  } else {
    expect vector.total() fails :total_overflow
  }
}

test "other integer types have a total too, which is an Int" {
  expect Vector<u8>.new(3, 255, [(1, 1)]).total() == 511
  expect Vector<u16>.new(2, 65_535).total() == 131_070
  expect Vector<u32>.new(2, 1 << 31).total() == 1 << 32
  expect Vector<u64>.new(2, 0, [(1, u64(largest))]).total() == largest
  expect Vector<i8>.new(3, -128, [(1, 127)]).total() == -129
  expect Vector<i16>.new(2, -32_768).total() == -65_536
  expect Vector<i32>.new(2, -(1 << 31)).total() == -(1 << 32)
  expect Vector<Digit>.new(3, 2, [(0, 1)]).total() == 5
  expect Vector.new(each(1, largest), u64.max_value()).total() fails :total_overflow
}

test "the lowest and the highest come with their positions, and the vector stays as it was" {
  vector = mostly_fives()
  expect vector.lowest() == (4, 2) and vector.highest() == (1, 9) and vector.total() == 31
  expect vector == mostly_fives()
}

test "a tie goes to the first position" {
  expect with_ties().lowest() == (2, -3) and with_ties().highest() == (1, 7)
  expect Vector.new(3, 4).lowest() == (0, 4) and Vector.new(3, 4).highest() == (0, 4)
  expect Vector.from_list([9, 8, 5, 7, 5], 5).lowest() == (2, 5)
}

test "a background that no position holds is neither the lowest nor the highest" {
  full = Vector.from_list([3, 1, 2], each(0, 9))
  expect full.lowest() == (1, 1) and full.highest() == (0, 3)
  expect Vector.new(0, 5).lowest() is none and Vector.new(0, 5).highest() is none
}

test "the answers follow a set" {
  var vector = mostly_fives()
  vector.set(4, 11)
  expect vector.total() == 40 and vector.lowest() == (0, 5) and vector.highest() == (4, 11)
}

test "a slice answers with its own positions" {
  piece = mostly_fives().slice(3, 6)
  expect piece.total() == 12 and piece.lowest() == (1, 2)
}

test "text has a lowest and a highest" {
  letters = Vector<Text>.new(4, "m", [(0, "z"), (3, "b")])
  expect letters.lowest() == (3, "b") and letters.highest() == (0, "z")
}

test "counted visits have a total and a busiest page" {
  var visits = Vector.new(1000, 0)
  visits.accumulate([(42, 1), (7, 1), (42, 3), (900, 1), (7, 2)], (count, more) => count + more)
  expect visits.total() == 8 and visits.highest() == (42, 4)
}

test "the longest vector is searched without stepping through it" {
  vector = Vector.new(largest, smallest, [(0, 1), (1, 2), (largest - 1, largest)])
  expect vector.lowest() == (2, smallest) and vector.highest() == (largest - 1, largest)
}

// Where a full list first has a value, if there is one.
fn first_pair<T: Equal + Copy + Owned>(values: [T], wanted: T?) -> (Int, T)? {
  value = try wanted
  (try values.find(value), value)
}

fn expect_extremes<T: Key + Copy + Owned + Ordered>(values: [T], background: T) {
  vector = Vector.from_list(values, background)
  expect vector.lowest() == first_pair(values, values.min())
  expect vector.highest() == first_pair(values, values.max())
}

test "all three answers agree with the full list's" (sample: Sample) {
  values = sample.values().first_items(each(2, 4, largest))
  background = Int(sample.background)
  expect Vector.from_list(values, background).total() == values.sum()
  expect_extremes(values, background)
  expect_extremes(values.map(n => "x".repeat(n)), "x".repeat(background))
  expect_extremes(values.map(n => (n % 2, -n)), (background % 2, -background))
}
