// A float that a vector can hold.
//
// An F64's `==` can't decide what to store: it takes -0 for 0, which would lose the sign, and no
// NaN equals a background of NaN. A Real compares bits, so -0 and 0 differ, and all NaNs are one
// value.
pub type Real { bits: u64 }

Real is Equal

// An F64 prints -0 as 0, which would hide why a vector stores it.
Real is Shown {
  fn text(self) -> Text {
    if self == Real(-0.0) { "-0" } else { "{@value()}" }
  }
}

pub fn Real.new(value: F64) -> Real {
  claim identical(result.value(), value)

  Real { bits: value.bits() }
}

pub fn Real.value(self) -> F64 { F64.from_bits(@bits) }

// Two Reals are equal only if their floats have the same bits, or are both NaN.
pub proof fn equality_is_exact(a: F64, b: F64) { claim (Real(a) == Real(b)) == identical(a, b) }
