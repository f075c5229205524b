// This file is only here for its proofs, and the package's users can't import it.
//
// A function that takes a closure is proved for the closures that it's given. These ones look their
// answers up in a table, and fail where it has none. A vector has finitely many values, so for any
// function of Ints there's a table that does just the same on it.
import ./sparse { Vector }

pub data NoAnswer {}

pub fn map_by_table(vector: Vector<Int>, answers: Map<Int, Int>) -> Vector<Int> {
  vector.map(value => answers.get(value) else fail NoAnswer {})
}

pub fn combine_by_table(
  left: Vector<Int>,
  right: Vector<Int>,
  answers: Map<(Int, Int), Int>,
) -> Vector<Int> {
  left.combine(right, (a, b) => answers.get((a, b)) else fail NoAnswer {})
}

pub fn absorb_by_table(
  left: Vector<Int>,
  right: Vector<Int>,
  absorbing: Int,
  answers: Map<(Int, Int), Int>,
) -> Vector<Int> {
  left.combine_absorbing(right, absorbing, (a, b) => answers.get((a, b)) else fail NoAnswer {})
}

// Any function for which a value really is absorbing.
fn absorbing_function(a: Int, b: Int, absorbing: Int, answers: Map<(Int, Int), Int>) -> Int {
  if a == absorbing or b == absorbing { return absorbing }
  answers.get((a, b)) else absorbing
}

// Declaring a value that really is absorbing changes neither a value nor the background.
pub fn skipping_is_safe(
  left: Vector<Int>,
  right: Vector<Int>,
  absorbing: Int,
  answers: Map<(Int, Int), Int>,
  position: Int,
) -> Bool {
  require left.size == right.size
  claim succeeds and result

  skipped =
    left.combine_absorbing(right, absorbing, (a, b) => absorbing_function(a, b, absorbing, answers))
  merged = left.combine(right, (a, b) => absorbing_function(a, b, absorbing, answers))
  skipped.background == merged.background and skipped.get(position) == merged.get(position)
}
