test "a float comes back as it went in" (value: F64) {
  expect Real(value).value().bits() == value.bits()
}

test "the zeros differ, and the NaNs don't" {
  expect Real(0.0) != Real(-0.0)
  expect Real(F64.nan()) == Real(-F64.nan()) and Real(F64.nan()) == Real(F64.infinity() * 0.0)
}

expect "{Real(1.5)}" == "1.5"
expect "{Real(-0.0)}" == "-0"
