// Accumulates with functions that append. Only an optimized build appends in place, even in a plain
// loop.
import sparse { Vector }
import /support/timing { check }

data Rejected { id: Int }
data Group { latest: Int, ids: List<Int> }

fn with_id(ids: List<Int>, id: Int) -> List<Int> { ids + [id] }

fn with_letters(text: Text, letters: Str) -> Text {
  var longer = text
  longer.add(letters)
  longer
}

fn with_checked_id(ids: List<Int>, id: Int) -> List<Int> {
  if id < 0 or ids.size > 10_000_000 { fail Rejected { id } }
  ids + [id]
}

fn with_member(group: Group, id: Int) -> Group { Group { latest: id, ids: group.ids + [id] } }

fn groups_a_million_ids() -> Bool {
  var groups = Vector<List<Int>>.new(1000, [])
  groups.accumulate(List.filled_by(1_000_000, i => (i % 2, i)), with_id)
  evens = List.filled_by(500_000, i => 2 * i)
  groups.pairs() == [(0, evens), (1, evens.map(even => even + 1))]
}

fn appends_a_million_letters() -> Bool {
  var texts = Vector<Text>.new(1000, "")
  texts.accumulate(List.filled_by(1_000_000, i => (i % 2, "x")), with_letters)
  texts.pairs() == [(0, "x".repeat(500_000)), (1, "x".repeat(500_000))]
}

// Whether accumulating gives a plain loop's values. Every third position starts out stored.
fn agrees_with_loop<T: Key + Copy + Owned, A: Copy, E>(
  size: Int,
  background: T,
  stored: T,
  amount: A,
  f: pure fn(T, A) -> T fails E,
) -> Bool {
  pairs = List.filled_by(1_000_000, i => (i * 7919 % size, amount))
  var values = List.filled_by(size, p => if p % 3 == 1 { stored } else { background })
  var vector = Vector.from_list(values, background)

  for (position, more) in pairs { values[position] = f(values[position], more) }
  vector.accumulate(pairs, f)
  vector == Vector.from_list(values, background)
}

// Whatever a plain loop does quickly, accumulating has to as well. The values start out short or
// long, and the pairs go to few positions or to many.
fn keeps_up_with_a_loop() {
  for (size, length) in [(1, 0), (2, 0), (5, 200_000), (100, 10_000), (50_000, 1)] {
    title = "size {size}, values of {length}"
    zeros = List.filled(length, 0)
    ones = List.filled(length, 1)
    check("lists, {title}", () => agrees_with_loop(size, zeros, ones, 7, with_id))
    check("a closure, {title}", () => agrees_with_loop(size, zeros, ones, 7, (a, b) => a + [b]))
    check("may fail, {title}", () => agrees_with_loop(size, zeros, ones, 7, with_checked_id))

    usual = Group { latest: 0, ids: zeros }
    other = Group { latest: 1, ids: ones }
    check("records, {title}", () => agrees_with_loop(size, usual, other, 7, with_member))

    dots = ".".repeat(length)
    dashes = "-".repeat(length)
    check("texts, {title}", () => agrees_with_loop(size, dots, dashes, "xyz", with_letters))
  }
}

fn main() {
  keeps_up_with_a_loop()
  check("a million ids", groups_a_million_ids)
  check("a million letters", appends_a_million_letters)
}
