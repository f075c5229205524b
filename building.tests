import ./helpers { Digit, Sample, expect_holds }

test "a vector made from a list holds that list" (sample: Sample) {
  expect_holds(sample.vector(), sample.values(), sample.background)
}

test "exceptions may come in any order, and may equal the background" {
  expect_holds(Vector.new(5, 7, [(4, 1), (2, 7), (0, 3)]), [3, 7, 7, 7, 1], 7)
  expect_holds(Vector.new(2, 7), [7, 7], 7)
  expect_holds(Vector.new(0, 7), [], 7)
}

test "a bad size or exception is refused" {
  expect Vector.new(-1, 0) fails :negative_size(-1)
  expect Vector.new(3, 0, [(3, 1)]) fails :out_of_range(3, 3)
  expect Vector.new(3, 0, [(-1, 0)]) fails :out_of_range(-1, 3)
  expect Vector.new(3, 0, [(1, 0), (2, 5), (1, each(0, 4))]) fails :repeated_position(1)
  expect Vector.new(3, 0, [(1, 4), (1, 4), (9, 4)]) fails :out_of_range(9, 3)
}

// Some of these are outside a small vector, and they often repeat.
type Nearby = Int where -1 <= it <= 5

test "exceptions are refused as a plain check would refuse them" (
  size: Nearby,
  given: List<(Nearby, Digit)>,
  background: Digit,
) {
  exceptions = given.first_items(each(2, 4, 8)).map(((p, value)) => (Int(p), Int(value)))
  positions = exceptions.map(pair => pair.0)
  repeated = positions.filter(p => positions.count(other => other == p) > 1)
  if size < 0 {
    expect Vector<Int>.new(size, background, exceptions) fails :negative_size(size)
  } else if positions.first_where(p => p < 0 or p >= size) is some(outside) {
    expect Vector<Int>.new(size, background, exceptions) fails :out_of_range(outside, size)
  } else if repeated.min() is some(lowest) {
    expect Vector<Int>.new(size, background, exceptions) fails :repeated_position(lowest)
  } else {
    var values = List<Int>.filled(size, background)
    for (position, value) in exceptions { values[position] = value }
    expect_holds(Vector<Int>.new(size, background, exceptions), values, background)
  }
}

test "a vector may be as long as the largest Int" {
  last = Int.max_value() - 1
  vector = Vector<Text>.new(last + 1, "off", [(last, "on")])
  expect vector.get(last) == "on" and vector.get(last - 1) == "off"
  expect vector.get(last + 1) is none and vector.get(Int.min_value()) is none
}
