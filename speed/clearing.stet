// Clears large vectors, and checks that they give their memory back without slowing the sets.
import sparse { Vector }
import tasks
import /support/timing { WrongValues, check }

const size = 2_000_000

type Clearing = filling | pasting | setting

fn ones_at_evens(entries: Int) -> Vector<Int> {
  Vector.new(size, 0, List.filled_by(entries, i => (2 * i, 1)))
}

fn cleared_by(clearing: Clearing) -> Vector<Int> {
  var vector = ones_at_evens(1_000_000)
  match clearing {
    :filling => vector.fill(20, size, 0)
    :pasting => vector.paste(20, Vector.new(size - 20, 0))
    :setting => for position in reverse 20..size by 2 { vector.set(position, 0) }
  }

  vector
}

fn keep_a_hundred(clearing: Clearing) {
  tasks.isolated(limits: tasks.Limits { memory: 200_000_000 }, () => {
    kept = List.filled_by(100, _ => cleared_by(clearing))
    if kept.any(vector => vector != ones_at_evens(10)) { fail WrongValues {} }
  })
}

fn adds_and_removes_an_entry() -> Bool {
  var vector = ones_at_evens(1_000_000)
  for _ in 0..1_000_000 {
    vector.set(size - 1, 1)
    vector.set(size - 1, 0)
  }

  vector == ones_at_evens(1_000_000)
}

fn main() {
  for clearing in Clearing.all { keep_a_hundred(clearing) }
  check("adding and removing an entry", adds_and_removes_an_entry)
}
