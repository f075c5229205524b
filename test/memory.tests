// A vector's memory depends on what it stores now, and not on what it once stored.
import runtime
import sparse { Vector }
import tasks
import /support/range_writes { Direction, write_range }
import /support/write_kinds { WriteKind }

// How many bytes are still in use once a vector has been made.
fn bytes_held<T: Key + Copy + Owned, E: Copy>(make: fn() -> Vector<T> fails E) -> Int {
  (bytes, _) = tasks.isolated(limits: tasks.Limits { memory: 1 << 30 }, () => {
    before = memory_left()
    vector = make()
    (before - memory_left(), vector)
  })

  bytes
}

fn memory_left() -> Int {
  runtime.read(:memory_left) else panic("the task has a limit")
}

fn expect_compact<T: Key + Copy + Owned, E: Copy>(write: fn() -> Vector<T> fails E) {
  written = write()
  direct = bytes_held(() => Vector.new(written.size, written.background, written.pairs()))
  expect bytes_held(write) <= 4 * direct + 4096
}

const size = 4096

type Magnitude = Int where 0 <= it <= 11

// A write that covers all but the two ends, whose lengths are of every magnitude.
data WideWrite {
  kind: WriteKind,
  direction: Direction,
  before: Magnitude,
  after: Magnitude,
  is_clearing: Bool,
}

fn each_clearing(before: Magnitude, after: Magnitude) -> WideWrite {
  kind = each(WriteKind.all)
  WideWrite { kind, direction: each(Direction.all), before, after, is_clearing: true }
}

fn after_writes(writes: [WideWrite]) -> Vector<Int> {
  var vector = Vector.from_list(List.filled(size, 1), 0)
  for WideWrite { kind, direction, before, after, is_clearing } in writes {
    value = if is_clearing { 0 } else { 2 }
    write_range(edit vector, kind, (1 << before) - 1, size + 1 - (1 << after), value, direction)
  }

  vector
}

test "every way of clearing gives the memory back" {
  write = each_clearing(each(0, 4, 8), each(0, 4))
  expect_compact(() => after_writes([write]))
}

test "after any series of writes, a vector holds little more than one built directly" (
  writes: [WideWrite; 3],
) {
  for count in 1..=3 { expect_compact(() => after_writes(writes[..count])) }
}

fn cut_short(take list: List<Int>) -> List<Int> {
  list.truncate(1)
  list
}

test "a value that's written doesn't keep the room that it, or the one before it, once needed" {
  kind = each(WriteKind.all)
  position = each(0, 1)
  expect_compact(() => {
    var vector = Vector<List<Int>>.new(2, [], [(0, List.filled(size, 7))])
    write_range(edit vector, kind, position, position + 1, [7])
    vector.set(1 - position, cut_short(List.filled(size, 7)))
    vector
  })
}

test "a value that's cut short in a draft, or by accumulating, doesn't keep its spare room" {
  expect_compact(() => {
    var draft = Vector<List<Int>>.new(3, [], [(0, List.filled(size, 7))]).draft()
    draft.set(1, cut_short(List.filled(size, 7)))
    var vector = draft.finish()
    vector.accumulate([(2, size), (0, 0), (2, 0)], (list, more) => {
      if more > 0 { list + List.filled(more, 7) } else { cut_short(list) }
    })

    vector
  })
}

fn steps_so_far() -> Int { runtime.read(:test_steps) else panic("this is a test") }

// The counts at which README.md says that the entries are trimmed.
const marks = [43, 86, 172, 344, 688, 1376, 2752]

test "adding and removing the last few entries is cheap, unless that crosses a mark" {
  few = each(1, 3)
  var vector = Vector.new(size + few, 0)
  for count in 0..size {
    before = steps_so_far()
    for _ in 0..8 {
      for position in count..count + few { vector.set(position, 1) }
      for position in reverse count..count + few { vector.set(position, 0) }
    }

    // A set takes about 50 steps, and copying an entry takes one. The entries may grow once, and
    // at a mark, be trimmed and grow again in each round.
    copies = if marks.any(mark => count < mark <= count + few) { 2 + 16 } else { 2 }
    expect steps_so_far() - before <= 16 * few * 150 + copies * count
    vector.set(count, 1)
  }
}

// A vector mustn't remember its past in a way that `==` or a hash would have to ignore.
test "a vector that's been cleared is the same key, or row, as one built directly" {
  cleared = after_writes([each_clearing(4, 0)])
  direct = Vector.new(size, 0, cleared.pairs())
  expect Set.of([direct]).has(cleared)
  expect Vector.new(2, direct, [(1, cleared)]).stored_count() == 0
}

test "the answers stay right as the entries fall below 43 and come back" {
  original = Vector.new(100, 0, List.filled_by(44, p => (p, p + 1)))
  var vector = copy original
  vector.set(0, 0)
  vector.set(20, 0)
  expect vector.stored_count() == 42 and vector.total() == 968
  expect vector.lowest() == (0, 0) and vector.highest() == (43, 44)

  vector.set(20, 21)
  vector.set(0, 1)
  expect vector == original and vector.lowest() == (44, 0)
}
