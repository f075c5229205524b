// The calls that sum up a whole vector in one answer.

part of sparse

// The values that have a total: integers of up to 64 bits, and ranges of them such as Size.
trait Integer { widened(self) -> i128 uses nothing }

pub Int is Integer {
  fn widened(self) -> i128 { self }
}

pub i32 is Integer {
  fn widened(self) -> i128 { self }
}

pub i16 is Integer {
  fn widened(self) -> i128 { self }
}

pub i8 is Integer {
  fn widened(self) -> i128 { self }
}

pub u64 is Integer {
  fn widened(self) -> i128 { self }
}

pub u32 is Integer {
  fn widened(self) -> i128 { self }
}

pub u16 is Integer {
  fn widened(self) -> i128 { self }
}

pub u8 is Integer {
  fn widened(self) -> i128 { self }
}

// Returns the sum of all the values. Only the answer has to fit in an Int, and not the sums along
// the way.
pub fn Vector.total<T: Key + Copy + Owned + Integer>(self) -> Int fails Problem {
  // There are fewer than 2^63 values, and none reaches 2^64, so an i128 holds any sum of them.
  var sum = @background.widened() * (@size - @entries.size)
  for entry in @entries { sum += entry.value.widened() }

  Int.of(sum) else fail :total_overflow
}

// Returns the first position that holds the lowest value, and that value, or none if the vector is
// empty.
pub fn Vector.lowest<T: Key + Copy + Owned + Ordered>(self) -> (Int, T)? {
  @first_best((a, b) => a < b)
}

// Returns the first position that holds the highest value, and that value, or none if the vector is
// empty.
pub fn Vector.highest<T: Key + Copy + Owned + Ordered>(self) -> (Int, T)? {
  @first_best((a, b) => a > b)
}

// Finds the first position whose value no other beats.
fn Vector.first_best(self, beats: pure fn(T, T) -> Bool) -> (Int, T)? {
  if @size == 0 { return none }
  if @entries.is_empty() { return (0, @background) }

  var best = 0
  for i in 1..@entries.size {
    if beats(@entries[i].value, @entries[best].value) { best = i }
  }

  // The background only counts if some position holds it. No entry equals it, so they can't tie.
  entry = @entries[best]
  if @entries.size < @size and beats(@background, entry.value) {
    (@first_gap(), @background)
  } else {
    (entry.position, entry.value)
  }
}

// Returns the first position that isn't stored, or the size if they all are.
fn Vector.first_gap(self) -> Int {
  for i, entry in @entries {
    if entry.position != i { return i }
  }

  @entries.size
}
