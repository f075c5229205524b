// Runs every operation on vectors with a million entries, most of them 10^18 long, and prints how
// long each took. An operation that stepped through the positions, or through the entries once for
// each entry, would run into the limit on its time.
import sparse { Vector }
import /support/timing { WrongValues, timed }

const stored = 1_000_000
const size = 1_000_000_000_000_000_000
const gap = size / stored

// The slowest operation takes under half a second, so this leaves room for a slow or busy machine.
const cpu_limit = 10s

data WrongAnswer { operation: Text, expected: Int, actual: Int }
data NoParts { total: Int }

// This rejects a background of 0. A script can't import the one in helpers.tests.
fn share_of(total: Int, parts: Int) -> Int { total.checked_div(parts) else fail NoParts { total } }

// Times an operation, and checks how many entries its result has.
fn measure<E: Copy>(operation: Str, expected: Int, run: fn() -> Vector<Int> fails E) {
  measure_answer(operation, expected, () => run().stored_count())
}

// Times an operation, and checks the number that it gives.
fn measure_answer<E: Copy>(operation: Str, expected: Int, run: fn() -> Int fails E) {
  actual = timed(operation, cpu_limit, run)
  if actual != expected { fail WrongAnswer { operation, expected, actual } }
}

// Adds each amount by reading and setting its position.
fn add_in_turn(vector: Vector<Int>, amounts: [(Int, Int)]) -> Vector<Int> {
  var draft = vector.draft()
  for (position, amount) in amounts {
    count = draft.get(position) else panic("every position is inside the vector")
    draft.set(position, count + amount)
  }

  draft.finish()
}

// Returns what a write makes of a copy of a vector.
fn written<E>(take vector: Vector<Int>, write: fn(edit Vector<Int>) fails E) -> Vector<Int>
    fails E {
  write(edit vector)
  vector
}

// A million events, two at each of half a million positions.
fn count_events() {
  zeros = Vector.new(size, 0)
  events = List.filled_by(stored, i => (i * 7919 % 500_000 * 1_000_000_000, 1))
  twos = Vector.new(size, 0, List.filled_by(500_000, i => (i * 1_000_000_000, 2)))
  measure("count by a draft", 500_000, () => checked(add_in_turn(zeros, events), twos))
  measure(
    "count by a list",
    500_000,
    () => checked(written(zeros, v => v.accumulate(events, (a, b) => a + b)), twos),
  )
}

fn checked(take actual: Vector<Int>, expected: Vector<Int>) -> Vector<Int> {
  if actual != expected { fail WrongValues {} }
  actual
}

fn position_in(answer: (Int, Int)?) -> Int { (answer else fail WrongValues {}).0 }

fn main() {
  // 7919 is prime, so this has each multiple of the gap once, out of order.
  positions = List.filled_by(stored, i => i * 7919 % stored * gap)
  exceptions = positions.map(position => (position, position / gap + 1))
  left = Vector.new(size, 0, exceptions)

  // Half of these entries line up with left's.
  right = Vector.new(size, 0, List.filled_by(stored, i => (i * gap + i % 2, 2)))
  few = Vector.new(size, 0, List.filled_by(10, i => (i * (size / 10), 2)))
  full = left.gather(positions)
  ones = Vector.new(stored, 1)

  measure("new", stored, () => Vector.new(size, 0, exceptions))
  measure("from_list and to_list", stored, () => Vector.from_list(full.to_list(), 0))
  measure("slice", stored - 1, () => left.slice(1, size))
  measure("gather", stored, () => left.gather(positions))
  measure("concat", 2 * stored, () => left.concat(right))
  measure("concat, two backgrounds", 2 * stored, () => ones.concat(left))
  measure("map", stored, () => left.map(n => n + 1))
  measure("combine", stored * 3 / 2, () => left.combine(right, (a, b) => a + b))
  measure("absorbing", stored / 2, () => left.combine_absorbing(right, 0, (a, b) => a * b))
  measure("absorbing, ten entries", 10, () => left.combine_absorbing(few, 0, (a, b) => a * b))
  measure("absorbing, may fail", stored / 2 - 1, () => left.combine_absorbing(right, 0, share_of))
  measure("map, background rejected", stored - 1, () => full.map(n => share_of(2 * stored, n)))
  measure("combine, backgrounds rejected", 0, () => full.combine(full, share_of))
  measure("rebase, same background", stored, () => left.rebase())
  measure("rebase, all values differ", stored - 1, () => full.rebase())
  measure_answer("total", stored * (stored + 1) / 2, () => left.total())
  measure_answer("highest", size - gap, () => position_in(left.highest()))

  // The background's first position comes after all of the entries.
  packed = full.concat(few.slice(1, size))
  measure_answer("lowest", stored, () => position_in(packed.lowest()))

  // Each of these falls between two of left's entries.
  between = positions.map(position => (position + 1, 1))
  cleared = positions.map(position => (position, 0))
  measure("set", stored + 1, () => written(left, v => v.set(1, 1)))
  measure("draft", 2 * stored, () => add_in_turn(left, between))
  measure("scatter", 2 * stored, () => written(left, v => v.scatter(between)))
  measure("scatter the background", 0, () => written(left, v => v.scatter(cleared)))
  measure("accumulate", 2 * stored, () => written(left, v => v.accumulate(between, max)))
  measure("fill", 2 * stored, () => written(left, v => v.fill(1, stored + 1, 1)))
  measure("fill with the background", 1, () => written(left, v => v.fill(1, size, 0)))
  measure("paste", stored, () => written(left, v => v.paste(0, right)))
  measure("paste, two backgrounds", 2 * stored, () => written(left, v => v.paste(1, ones)))

  // A weak hash would put all of these in one bucket.
  aligned = List.filled_by(stored, i => ((stored - i) << 39, 1))
  measure("draft, aligned positions", stored, () => add_in_turn(Vector.new(size, 0), aligned))
  count_events()
}
