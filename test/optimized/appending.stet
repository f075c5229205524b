// Accumulates with functions that append. Only an optimized build appends in place, even in a plain
// loop.
import sparse { Vector }
import tasks

// Each run takes under a tenth of this. One that copied its values at each step would take many
// times as long.
const cpu_limit = 3s

data WrongValues {}

fn with_id(ids: List<Int>, id: Int) -> List<Int> { ids + [id] }

fn with_letters(text: Text, letters: Str) -> Text {
  var longer = text
  longer.add(letters)
  longer
}

// Times a run, which returns whether its values were right.
fn check<E: Copy>(title: Str, run: fn() -> Bool fails E) {
  start = Clock.monotonic()
  is_right = tasks.isolated(limits: tasks.Limits { cpu: :total(cpu_limit) }, () => run())
  Console.print("{title}: {(Clock.monotonic() - start).micros()} us")
  if not is_right { fail WrongValues {} }
}

fn groups_a_million_ids() -> Bool {
  var groups = Vector<List<Int>>.new(1000, [])
  groups.accumulate(List.filled_by(1_000_000, i => (i % 2, i)), with_id)
  evens = List.filled_by(500_000, i => 2 * i)
  groups.pairs() == [(0, evens), (1, evens.map(even => even + 1))]
}

fn appends_a_million_letters() -> Bool {
  var texts = Vector<Text>.new(1000, "")
  texts.accumulate(List.filled_by(1_000_000, i => (i % 2, "x")), with_letters)
  texts.pairs() == [(0, "x".repeat(500_000)), (1, "x".repeat(500_000))]
}

fn main() {
  check("a million ids", groups_a_million_ids)
  check("a million letters", appends_a_million_letters)
}
