// The calls that sum up a whole vector in one answer.

part of sparse

// The values that have a total: integers of up to 64 bits, and ranges of them such as Size. A type
// of your own joins them with a line like those below, which says what integer a value counts as.
pub trait Integer: Key + Copy + Owned {
  as_integer(self) -> i128 uses nothing
    claim Int.min_value() <= result <= u64.max_value()
}

pub Int is Integer {
  fn as_integer(self) -> i128 { self }
}

pub i32 is Integer {
  fn as_integer(self) -> i128 { self }
}

pub i16 is Integer {
  fn as_integer(self) -> i128 { self }
}

pub i8 is Integer {
  fn as_integer(self) -> i128 { self }
}

pub u64 is Integer {
  fn as_integer(self) -> i128 { self }
}

pub u32 is Integer {
  fn as_integer(self) -> i128 { self }
}

pub u16 is Integer {
  fn as_integer(self) -> i128 { self }
}

pub u8 is Integer {
  fn as_integer(self) -> i128 { self }
}

// Returns the sum of all the values. Only the answer has to fit in an Int, and not the sums along
// the way.
pub fn Vector.total<T: Integer>(self) -> Int fails Problem {
  spec exact = range_list(0, @size).sum(p => @at(p).as_integer())
  claim if Int.min_value() <= exact <= Int.max_value() {
    succeeds and result == exact
  } else {
    fails :total_overflow
  }

  // There are fewer than 2^63 values, and none reaches 2^64, so an i128 holds any sum of them.
  gaps = @count(@background)
  proof mul_monotonic(-u64.max_value(), @background.as_integer(), gaps)
  proof mul_monotonic(@background.as_integer(), u64.max_value(), gaps)

  var sum = @background.as_integer() * gaps
  for i, entry in @entries {
    invariant sum
      == @background.as_integer() * gaps + @entries[..i].sum(seen => seen.value.as_integer())
    invariant -(gaps + i) * u64.max_value() <= sum <= (gaps + i) * u64.max_value()

    sum += entry.value.as_integer()
  }

  proof total_below(self, @size)
  Int.of(sum) else fail :total_overflow
}

// Returns the first position that holds the lowest value, and that value, or none if the vector is
// empty.
pub fn Vector.lowest<T: Key + Copy + Owned + Ordered>(self) -> (Int, T)? {
  claim (result is none) == (@size == 0)
  claim if result is some((position, value)) {
    0 <= position < @size
      and value == @at(position)
      and (every p in 0..@size { value <= @at(p) })
      and every p in 0..position { @at(p) != value }
  }

  @first_best(:lowest)
}

// Returns the first position that holds the highest value, and that value, or none if the vector is
// empty.
pub fn Vector.highest<T: Key + Copy + Owned + Ordered>(self) -> (Int, T)? {
  claim (result is none) == (@size == 0)
  claim if result is some((position, value)) {
    0 <= position < @size
      and value == @at(position)
      and (every p in 0..@size { value >= @at(p) })
      and every p in 0..position { @at(p) != value }
  }

  @first_best(:highest)
}

type Goal = lowest | highest

fn Goal.prefers<T: Ordered>(self, a: T, b: T) -> Bool {
  if self is :lowest { a < b } else { a > b }
}

fn Vector.first_best<T: Key + Copy + Owned + Ordered>(self, goal: Goal) -> (Int, T)? {
  if @size == 0 { return none }
  if @entries.is_empty() { return (0, @background) }

  var best = 0
  for i in 1..@entries.size {
    invariant every j in 0..i { not goal.prefers(@entries[j].value, @entries[best].value) }

    // Every earlier entry is strictly worse, which is why a tie goes to the first.
    invariant every j in 0..best { goal.prefers(@entries[best].value, @entries[j].value) }

    if goal.prefers(@entries[i].value, @entries[best].value) { best = i }
  }

  // The background only counts if some position holds it. No entry equals it, so they can't tie.
  entry = @entries[best]
  gap = @first_gap()
  if gap < @size and goal.prefers(@background, entry.value) {
    (gap, @background)
  } else {
    (entry.position, entry.value)
  }
}

// Returns the first position that isn't stored, or the size if they all are.
fn Vector.first_gap(self) -> Int {
  claim 0 <= result <= @entries.size and @at(result) == @background
  claim every p in 0..result { @at(p) != @background }

  for i, entry in @entries {
    if entry.position != i { return i }
  }

  @entries.size
}

// Adding up the entries and the gaps gives the same answer as adding up the full list, up to any
// position.
proof fn total_below<T: Integer>(vector: Vector<T>, end: Int) {
  require 0 <= end <= vector.size

  spec below = vector.entries.find_where(entry => entry.position >= end) else vector.entries.size
  claim range_list(0, end).sum(p => vector.at(p).as_integer())
    == vector.background.as_integer() * (end - below)
      + vector.entries[..below].sum(entry => entry.value.as_integer())

  decreases end

  if end > 0 { total_below(vector, end - 1) }
}
