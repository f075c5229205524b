import ./helpers { expect_holds, mostly_fives }

test "a draft reads its latest values, and leaves its vector alone" {
  vector = mostly_fives()
  var draft = vector.draft()
  draft.set(3, 7)
  draft.set(1, 5)
  expect draft.get(3) == 7 and draft.get(1) == 5 and draft.get(4) == 2 and draft.get(0) == 5
  expect draft.finish() == Vector.new(6, 5, [(3, 7), (4, 2)])
  expect vector.pairs() == [(1, 9), (4, 2)]
}

test "later sets reach neither a finished vector nor a copy of the draft" {
  var draft = mostly_fives().draft()
  draft.set(1, 7)
  finished = draft.finish()
  kept = draft
  draft.set(1, 9)
  expect draft.finish() == mostly_fives()
  expect finished.get(1) == 7 and kept.finish() == finished
}

test "a draft refuses a position outside the vector, and keeps its earlier sets" {
  var draft = mostly_fives().draft()
  draft.set(0, 1)
  position = each(6, -1, Int.max_value(), Int.min_value())
  expect draft.set(position, each(5, 7)) fails :out_of_range(position, 6)
  expect draft.get(position) is none
  expect_holds(draft.finish(), [1, 9, 5, 5, 2, 5], 5)
}

test "a draft doesn't mistake a none that was set for the background" {
  var draft = Vector<Int?>.new(3, some(7), [(1, none)]).draft()
  draft.set(0, none)
  draft.set(1, some(7))
  expect draft.get(0) is some(none) and draft.get(1) is some(some(7)) and draft.get(3) is none
  expect draft.finish() == Vector<Int?>.new(3, some(7), [(0, none)])
}

test "a draft forgets the cells that a moving value has left" {
  var draft = Vector.new(1000, 0, [(0, 1)]).draft()
  for position in 1..1000 {
    draft.set(position - 1, 0)
    draft.set(position, 1)
  }

  expect draft.changes.size == 2 and draft.finish().pairs() == [(999, 1)]
}
