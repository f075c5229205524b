// Runs every operation on vectors with a million entries, most of them 10^18 long, and prints how
// long each took. An operation that stepped through the positions would never finish.
import sparse { Vector }

const stored = 1_000_000
const size = 1_000_000_000_000_000_000
const gap = size / stored

data WrongAnswer { operation: Text, expected: Int, actual: Int }

// Times an operation, and checks how many entries its result has.
fn measure<E>(operation: Str, expected: Int, run: fn() -> Vector<Int> fails E) {
  start = Clock.monotonic()
  actual = run().stored_count()
  Console.print("{operation}: {(Clock.monotonic() - start).micros()} us")
  if actual != expected { fail WrongAnswer { operation, expected, actual } }
}

fn main() {
  // 7919 is prime, so this has each multiple of the gap once, out of order.
  positions = List.filled_by(stored, i => i * 7919 % stored * gap)
  exceptions = positions.map(position => (position, position / gap + 1))
  left = Vector.new(size, 0, exceptions)

  // Half of these entries line up with left's.
  right = Vector.new(size, 0, List.filled_by(stored, i => (i * gap + i % 2, 2)))
  few = Vector.new(size, 0, List.filled_by(10, i => (i * (size / 10), 2)))
  full = left.gather(positions)
  ones = Vector.new(stored, 1)

  measure("new", stored, () => Vector.new(size, 0, exceptions))
  measure("from_list and to_list", stored, () => Vector.from_list(full.to_list(), 0))
  measure("slice", stored - 1, () => left.slice(1, size))
  measure("gather", stored, () => left.gather(positions))
  measure("concat", 2 * stored, () => left.concat(right))
  measure("concat, two backgrounds", 2 * stored, () => ones.concat(left))
  measure("map", stored, () => left.map(n => n + 1))
  measure("combine", stored * 3 / 2, () => left.combine(right, (a, b) => a + b))
  measure("absorbing", stored / 2, () => left.combine_absorbing(right, 0, (a, b) => a * b))
  measure("absorbing, ten entries", 10, () => left.combine_absorbing(few, 0, (a, b) => a * b))
  measure("rebase, same background", stored, () => left.rebase())
  measure("rebase, all values differ", stored - 1, () => full.rebase())
}
