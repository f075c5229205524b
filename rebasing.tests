import ./helpers { Sample, counting, expect_holds }

test "rebase picks the most common value, and changes none" (sample: Sample) {
  values = sample.values()
  var best: Int = sample.background
  for candidate in values {
    if values.count(value => value == candidate) > values.count(value => value == best) {
      best = candidate
    }
  }

  expect_holds(sample.vector().rebase(), values, best)
}

fn rebased_background(values: [Int], background: Int) -> Int {
  Vector.from_list(values, background).rebase().background
}

test rebased_background {
  [5, 5, 0], 0       => 5
  [5, 5, 0, 0], 0    => 0
  [5, 5, 0, 0, 7], 0 => 0
  [7, 5, 5, 7, 0], 0 => 7
  [3, 2, 1], 9       => 3
  [], 9              => 9
}

test "rebasing a long vector doesn't step through it" {
  vector = Vector.new(Int.max_value(), 0, [(3, 1), (4, 1)])
  expect vector.rebase() == vector
}

test "among many values that tie, rebase takes the one that appears first" {
  expect counting(5000).rebase().background == 1
  expect counting(5000).map(n => n * 7919 % 5003).rebase().background == 7919 % 5003
}
