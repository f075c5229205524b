// The helpers that several files of tests share. One that only a single file needs stays there.
import ./sparse { Vector }

// With only three values, backgrounds, entries and counts often coincide.
pub type Digit = Int where 0 <= it <= 2

// A full list, and the background to store it with.
pub data Sample { digits: List<Digit>, background: Digit }

pub fn Sample.values(self) -> List<Int> { @digits.map(digit => Int(digit)) }
pub fn Sample.vector(self) -> Vector<Int> { Vector<Int>.from_list(@values(), @background) }

// The numbers from 1 to size, all of them stored.
pub fn counting(size: Int) -> Vector<Int> { Vector.from_list(List.filled_by(size, i => i + 1), 0) }

// Its values are 5, 9, 5, 5, 2, 5.
pub fn mostly_fives() -> Vector<Int> { Vector.from_list([5, 9, 5, 5, 2, 5], 5) }

// Checks everything that a caller can read from a vector against a full list.
pub fn expect_holds(vector: Vector<Int>, values: [Int], background: Int) {
  expect vector.size == values.size and vector.background == background
  expect vector.to_list() == values
  for position in -1..=values.size { expect vector.get(position) == values.get(position) }

  for value in -1..=3 {
    expect vector.count(value) == values.count(held => held == value)
  }

  var pairs = List<(Int, Int)>()
  for position, value in values {
    if value != background { pairs.push((position, value)) }
  }

  expect vector.pairs() == pairs and vector.stored_count() == pairs.size
}

pub data Rejected { input: Int }

pub fn share_of(total: Int, parts: Int) -> Int {
  total.checked_div(parts) else fail Rejected { input: parts }
}

// Any function of two digits. It fails for two pairs at most, so that long lists often succeed.
pub type Operator { answers: [Digit; 9], rejected: (Digit, Digit)?, also_rejected: (Digit, Digit)? }

pub fn Operator.apply(self, a: Int, b: Int) -> Int {
  input = 3 * a + b
  for refusal in [@rejected, @also_rejected] {
    if refusal is some((x, y)) and x == a and y == b { fail Rejected { input } }
  }

  @answers[input]
}

// A value that owns memory, which the code has to copy and compare in full.
pub type Cell = empty | label(Text) | path(List<Int>)

pub fn as_cell(digit: Int) -> Cell {
  match digit {
    0 => :empty
    1 => :label("a label that's too long to be kept in place")
    else => :path([digit, digit])
  }
}

pub fn Sample.cells(self) -> Vector<Cell> {
  Vector.from_list(@values().map(as_cell), as_cell(@background))
}
