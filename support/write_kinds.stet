// The one list of the ways to write to a vector, for the checks that have to cover them all. The
// model in writes.tests, the proof in proved.stet and `write_range` each match on it, so none of
// them compiles until it handles a new kind.
import /sparse { Vector }

pub type WriteKind = set | drafted | scatter | accumulate | fill | paste

// The order that a write takes its positions in, unless it takes them all at once.
pub type Direction = upward | downward

// Writes one value over a range, by this kind of write.
pub fn WriteKind.write_range<T: Key + Copy + Owned>(
  self,
  edit vector: Vector<T>,
  start: Int,
  end: Int,
  value: T,
  direction: Direction = :upward,
) {
  count = end - start
  (first, step) = if direction is :upward { (start, 1) } else { (end - 1, -1) }
  match self {
    :set => for i in 0..count { vector.set(first + i * step, value) }
    :drafted => {
      var draft = vector.draft()
      for i in 0..count { draft.set(first + i * step, value) }
      vector = draft.finish()
    }
    :scatter => vector.scatter(List.filled_by(count, i => (first + i * step, value)))
    :accumulate =>
      vector.accumulate(List.filled_by(count, i => (first + i * step, value)), (_, new) => new)
    :fill => vector.fill(start, end, value)
    :paste => vector.paste(start, Vector.new(count, value))
  }
}
