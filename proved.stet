// This file is only here for its proofs, and the package's users can't import it.
//
// A function that takes a closure is proved for the closures that it's given. These ones look their
// answers up in a table, and fail where it has none. A vector has finitely many values, so for any
// function of Ints there's a table that does just the same on it.
import ./sparse { Vector }

pub data NoAnswer {}

pub fn map_by_table(vector: Vector<Int>, answers: Map<Int, Int>) -> Vector<Int> {
  vector.map(value => answers.get(value) else fail NoAnswer {})
}

pub fn combine_by_table(
  left: Vector<Int>,
  right: Vector<Int>,
  answers: Map<(Int, Int), Int>,
) -> Vector<Int> {
  left.combine(right, (a, b) => answers.get((a, b)) else fail NoAnswer {})
}

pub fn absorb_by_table(
  left: Vector<Int>,
  right: Vector<Int>,
  absorbing: Int,
  answers: Map<(Int, Int), Int>,
) -> Vector<Int> {
  left.combine_absorbing(right, absorbing, (a, b) => answers.get((a, b)) else fail NoAnswer {})
}
