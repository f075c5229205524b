// Long vectors that store only the positions whose values differ from a background value.
//
// Every operation gives the values that it would give on full lists. Positions count from 0.

pub module

must only panic explicitly

import ./real

part building, elementwise, reading, rebasing, searching, slicing, summaries, writes

pub type Real = real.Real

// Values have to be keys, because their `==` is exact: a value that equals the background can be
// dropped with nothing lost. A float's isn't, so put floats in a Real.
pub type Vector<T: Key + Copy + Owned> {
  pub readonly size: Int,
  pub readonly background: T,
  entries: List<Entry<T>>,
}
  claim @size >= 0
  claim every entry in @entries { 0 <= entry.position < @size and entry.value != @background }
  claim is_ascending(@entries)

// Two vectors are equal if they have the same values and the same background.
Vector is Equal

// `==` compares what's stored, which is right because there's only one way to store a list with a
// given background.
pub proof fn equality_goes_by_values<T: Key + Copy + Owned>(a: Vector<T>, b: Vector<T>) {
  claim (a == b) == (a.background == b.background and a.has_same_values(b))

  if a.background == b.background and a.has_same_values(b) {
    entries_match_below(a, b, a.entries.size)
    entries_match_below(b, a, b.entries.size)
  }
}

data Entry<T: Key + Copy + Owned> { position: Int, value: T }

pub type Problem =
  | negative_size(Int)
  | out_of_range(position: Int, size: Int)
  | repeated_position(Int)
  | bad_range(start: Int, end: Int, size: Int)
  | too_long
  | different_sizes(left: Int, right: Int)
  | bad_paste(start: Int, length: Int, size: Int)  // Its end may not fit in an Int.
  | total_overflow

Problem is Shown {
  fn text(self) -> Text {
    match self {
      :negative_size(size) => "a vector can't have a size of {size}"
      :out_of_range(position, size) => "position {position} is outside a vector of size {size}"
      :repeated_position(position) => "position {position} is given more than once"
      :bad_range(start, end, size) => "{start}..{end} isn't a range in a vector of size {size}"
      :too_long => "the joined vector's size doesn't fit in an Int"
      :different_sizes(left, right) => "vectors of sizes {left} and {right} can't be combined"
      :bad_paste(start, length, size) =>
        "a vector of size {length} doesn't fit at position {start} in one of size {size}"
      :total_overflow => "the vector's total doesn't fit in an Int"
    }
  }
}

// The claims above are written in terms of these definitions, which are never compiled.

// The value that the full list has at a position.
pub spec fn Vector.at(self, position: Int) -> T {
  index = @entries.find_where(entry => entry.position == position) else return @background
  @entries[index].value
}

// Whether the two full lists are equal.
pub spec fn Vector.has_same_values(self, other: Vector<T>) -> Bool {
  @size == other.size and every position in 0..@size { @at(position) == other.at(position) }
}

spec fn is_ascending<T: Key + Copy + Owned>(entries: [Entry<T>]) -> Bool {
  every i in 0..entries.size {
    every j in 0..i { entries[j].position < entries[i].position }
  }
}

// Two vectors with the same values and background store the same entries, up to any index.
proof fn entries_match_below<T: Key + Copy + Owned>(a: Vector<T>, b: Vector<T>, end: Int) {
  require a.background == b.background and a.has_same_values(b) and 0 <= end <= a.entries.size
  claim end <= b.entries.size and every i in 0..end { a.entries[i] == b.entries[i] }
  decreases end

  if end > 0 {
    entries_match_below(a, b, end - 1)
    prove a.at(a.position_of(end - 1)) == a.entries[end - 1].value
    prove b.at(b.position_of(end - 1)) == b.entries[end - 1].value
  }
}
