import ./sparse { Vector }

test "a float comes back as it went in" (value: F64) {
  expect Real(value).value().bits() == value.bits()
}

test "the zeros differ, and the NaNs don't" {
  expect Real(0.0) != Real(-0.0)
  expect Real(F64.nan()) == Real(-F64.nan()) and Real(F64.nan()) == Real(F64.infinity() * 0.0)
}

expect "{Real(1.5)}" == "1.5"
expect "{Real(-0.0)}" == "-0"

// Generated floats seldom include these.
fn odd_float() -> F64 {
  each(0.0, F64.from_bits(1), 0.5, 1.0, F64.max_value(), F64.infinity(), F64.nan())
}

test "two Reals print alike only if they're equal" (drawn: F64, other: F64) {
  value = if each(false, true) { drawn } else { odd_float() }
  neighbor = each(other, -value, F64.from_bits(value.bits() ^ 1))
  expect ("{Real(value)}" == "{Real(neighbor)}") == (Real(value) == Real(neighbor))
}

test "any Real but a negative zero prints as its float does" (drawn: F64) {
  value = if each(false, true) { drawn } else { odd_float() }
  expect "{Real(value)}" == if value.bits() == 1 << 63 { "-0" } else { "{value}" }
  if value != 0.0 { expect "{Real(-value)}" == "{-value}" }
}

test "a background of NaN isn't stored" {
  readings = Vector.from_list([F64.nan(), 2.5, F64.nan()].map(Real.new), Real(F64.nan()))
  expect readings.pairs() == [(1, Real(2.5))]
  expect readings.map(x => Real(x.value() * 2.0)).pairs() == [(1, Real(5.0))]
}

test "a negative zero keeps its sign beside a background of zero" {
  inverses = Vector.new(2, Real(0.0), [(1, Real(-0.0))]).map(x => Real(1.0 / x.value()))
  expect inverses.to_list() == [Real(F64.infinity()), Real(-F64.infinity())]
}

test "negating floats gives a background that prints as -0, and subtracting from 0 doesn't" {
  vector = Vector.new(4, Real(0.0), [(3, Real(1.5))])
  negated = vector.map(x => Real(-x.value()))
  expect "{negated.to_list()}" == "[-0, -0, -0, -1.5]"

  joined = vector.concat(negated)
  expect "{joined.background} {joined.pairs()}"
    == "0 [(3, 1.5), (4, -0), (5, -0), (6, -0), (7, -1.5)]"

  subtracted = vector.map(x => Real(0.0 - x.value()))
  expect "{vector.concat(subtracted).pairs()}" == "[(3, 1.5), (7, -1.5)]"
}

fn product(a: Real, b: Real) -> Real { Real(a.value() * b.value()) }

test "a float zero that's declared absorbing replaces what multiplying would give" {
  zeros = Vector.new(3, Real(0.0))
  factors = Vector.from_list([F64.nan(), F64.infinity(), -2.0].map(Real.new), Real(1.0))
  expect zeros.combine(factors, product).to_list() == [F64.nan(), F64.nan(), -0.0].map(Real.new)
  expect zeros.combine_absorbing(factors, Real(0.0), product) == zeros
}

test "rebasing counts all NaNs as one value, and the two zeros as two" {
  values = [0.0, F64.nan(), -0.0, -F64.nan(), 1.0].map(Real.new)
  rebased = Vector.from_list(values, Real(1.0)).rebase()
  expect rebased.background == Real(F64.nan()) and rebased.stored_count() == 3
  expect rebased.to_list() == values
}

test "setting -0 on a background of 0 stores it, and setting 0 removes it" {
  var floats = Vector.new(3, Real(0.0))
  floats.set(1, Real(-0.0))
  expect "{floats.pairs()}" == "[(1, -0)]"

  floats.set(1, Real(0.0))
  expect floats.pairs() == []
}

test "a NaN that accumulating makes isn't stored on a background of NaN" {
  var floats = Vector.new(3, Real(F64.nan()), [(1, Real(2.5))])
  floats.accumulate([(1, F64.infinity()), (1, 0.0)], (held, factor) => Real(held.value() * factor))
  expect floats.pairs() == []
}
