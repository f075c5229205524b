// Clears large vectors, and checks that they give their memory back without slowing the sets.
import sparse { Vector }
import tasks
import /support/timing { WrongValues, check }
import /support/range_writes { write_range }
import /support/write_kinds { WriteKind }

const size = 2_000_000

fn ones_at_evens(entries: Int) -> Vector<Int> {
  Vector.new(size, 0, List.filled_by(entries, i => (2 * i, 1)))
}

fn cleared_by(kind: WriteKind) -> Vector<Int> {
  var vector = ones_at_evens(1_000_000)
  write_range(edit vector, kind, 20, size, 0, :downward)
  vector
}

fn keep_a_hundred(kind: WriteKind) {
  tasks.isolated(limits: tasks.Limits { memory: 200_000_000 }, () => {
    kept = List.filled_by(100, _ => cleared_by(kind))
    if kept.any(vector => vector != ones_at_evens(10)) { fail WrongValues {} }
  })
}

fn adds_and_removes_an_entry() -> Bool {
  var vector = ones_at_evens(1_000_000)
  for _ in 0..1_000_000 {
    vector.set(size - 1, 1)
    vector.set(size - 1, 0)
  }

  vector == ones_at_evens(1_000_000)
}

fn main() {
  // These clear in place. The rest build a new vector, and a hundred of those would take minutes.
  for kind in [WriteKind.fill, :paste, :set] { keep_a_hundred(kind) }
  check("adding and removing an entry", adds_and_removes_an_entry)
}
