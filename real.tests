test "a float comes back as it went in" (value: F64) {
  expect Real(value).value().bits() == value.bits()
}

test "the zeros differ, and the NaNs don't" {
  expect Real(0.0) != Real(-0.0)
  expect Real(F64.nan()) == Real(-F64.nan()) and Real(F64.nan()) == Real(F64.infinity() * 0.0)
}

expect "{Real(1.5)}" == "1.5"
expect "{Real(-0.0)}" == "-0"

// Generated floats seldom include these.
fn odd_float() -> F64 {
  each(0.0, F64.from_bits(1), 0.5, 1.0, F64.max_value(), F64.infinity(), F64.nan())
}

test "two Reals print alike only if they're equal" (drawn: F64, other: F64) {
  value = if each(false, true) { drawn } else { odd_float() }
  neighbor = each(other, -value, F64.from_bits(value.bits() ^ 1))
  expect ("{Real(value)}" == "{Real(neighbor)}") == (Real(value) == Real(neighbor))
}

test "any Real but a negative zero prints as its float does" (drawn: F64) {
  value = if each(false, true) { drawn } else { odd_float() }
  expect "{Real(value)}" == if value.bits() == 1 << 63 { "-0" } else { "{value}" }
  if value != 0.0 { expect "{Real(-value)}" == "{-value}" }
}
