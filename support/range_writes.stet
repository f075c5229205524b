// A helper for the checks of memory. It's apart from write_kinds.stet because proved.stet imports
// that, which would make its guards part of the package's release.
import /sparse { Vector }
import ./write_kinds { WriteKind }

// The order that a write takes its positions in, unless it takes them all at once.
pub type Direction = upward | downward

// Writes one value over a range, by any kind of write.
pub fn write_range<T: Key + Copy + Owned>(
  edit vector: Vector<T>,
  kind: WriteKind,
  start: Int,
  end: Int,
  value: T,
  direction: Direction = :upward,
) {
  count = end - start
  (first, step) = if direction is :upward { (start, 1) } else { (end - 1, -1) }
  match kind {
    :set => for i in 0..count { vector.set(first + i * step, value) }
    :drafted => {
      var draft = vector.draft()
      for i in 0..count { draft.set(first + i * step, value) }
      vector = draft.finish()
    }
    :scatter => vector.scatter(List.filled_by(count, i => (first + i * step, value)))
    :accumulate =>
      vector.accumulate(List.filled_by(count, i => (first + i * step, value)), (_, new) => new)
    :fill => vector.fill(start, end, value)
    :paste => vector.paste(start, Vector.new(count, value))
  }
}
