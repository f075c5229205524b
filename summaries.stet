// The calls that sum up a whole vector in one answer.

part of sparse

// The values that have a total: integers of up to 64 bits, and ranges of them such as Size.
trait Integer { widened(self) -> i128 uses nothing }

pub Int is Integer {
  fn widened(self) -> i128 { self }
}

pub i32 is Integer {
  fn widened(self) -> i128 { self }
}

pub i16 is Integer {
  fn widened(self) -> i128 { self }
}

pub i8 is Integer {
  fn widened(self) -> i128 { self }
}

pub u64 is Integer {
  fn widened(self) -> i128 { self }
}

pub u32 is Integer {
  fn widened(self) -> i128 { self }
}

pub u16 is Integer {
  fn widened(self) -> i128 { self }
}

pub u8 is Integer {
  fn widened(self) -> i128 { self }
}

// Returns the sum of all the values. Only the answer has to fit in an Int, and not the sums along
// the way.
pub fn Vector.total<T: Key + Copy + Owned + Integer>(self) -> Int fails Problem {
  // There are fewer than 2^63 values, and none reaches 2^64, so an i128 holds any sum of them.
  var sum = @background.widened() * (@size - @entries.size)
  for entry in @entries { sum += entry.value.widened() }

  Int.of(sum) else fail :total_overflow
}
