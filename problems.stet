// The reasons that a call is refused, and the checks that several calls share. Those are inline
// because they run in loops, where a plain call costs a few percent.

part of sparse

pub type Problem =
  | negative_size(Int)
  | out_of_range(position: Int, size: Int)
  | repeated_position(Int)
  | bad_range(start: Int, end: Int, size: Int)
  | too_long
  | different_sizes(left: Int, right: Int)
  | bad_paste(start: Int, length: Int, size: Int)  // Its end may not fit in an Int.
  | total_overflow

Problem is Shown {
  fn text(self) -> Text {
    match self {
      :negative_size(size) => "a vector can't have a size of {size}"
      :out_of_range(position, size) => "position {position} is outside a vector of size {size}"
      :repeated_position(position) => "position {position} is given more than once"
      :bad_range(start, end, size) => "{start}..{end} isn't a range in a vector of size {size}"
      :too_long => "the joined vector's size doesn't fit in an Int"
      :different_sizes(left, right) => "vectors of sizes {left} and {right} can't be combined"
      :bad_paste(start, length, size) =>
        "a vector of size {length} doesn't fit at position {start} in one of size {size}"
      :total_overflow => "the vector's total doesn't fit in an Int"
    }
  }
}

inline fn check_position(position: Int, size: Int) fails Problem {
  if not 0 <= position < size { fail :out_of_range(position, size) }
}

inline fn check_range(start: Int, end: Int, size: Int) fails Problem {
  if not 0 <= start <= end <= size { fail :bad_range(start, end, size) }
}
