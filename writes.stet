// The calls that change a vector. None of them changes its size or its background, and one that
// fails changes nothing.

part of sparse

// Sets one position. Adding or removing an entry moves all the later ones.
pub fn Vector.set(edit self, position: Int, value: T) fails Problem {
  spec size = old @size
  claim if 0 <= position < size { succeeds } else { fails :out_of_range(position, size) }
  claim if fails { identical(self, old self) }
  claim @size == old @size and @background == old @background
  claim if succeeds {
    every p in 0..size {
      @at(p) == if p == position { value } else { (old self).at(p) }
    }
  }

  check_position(position, @size)

  index = @search(position)
  is_stored = @entry_for(position, index) is not none
  if value == @background {
    if is_stored { remove_entry(edit @entries, index) }
  } else if is_stored {
    @entries[index].value = without_spare_room(value)
  } else {
    @entries.insert(index, Entry { position, value: without_spare_room(value) })
  }
}

// Sets each pair's position to its value. They may come in any order, and if a position repeats,
// its last pair wins.
pub fn Vector.scatter(edit self, pairs: [(Int, T)]) fails Problem {
  spec size = old @size
  claim if pairs.first_where(pair => not 0 <= pair.0 < size) is some((outside, _)) {
    fails :out_of_range(outside, size)
  } else {
    succeeds
  }

  claim if fails { identical(self, old self) }
  claim @size == old @size and @background == old @background
  claim if succeeds {
    every p in 0..size { @at(p) == (old self).at_after(pairs, p) }
  }

  var draft = @draft()
  for i, (position, value) in pairs {
    invariant identical(draft.origin(), self)
    invariant every p in 0..size { draft.at(p) == @at_after(pairs[..i], p) }

    draft.set(position, value)
  }

  self = draft.finish()
}

// For each pair in turn, replaces the value at its position with a function of that value and the
// pair's amount. The first failure ends the call, and then nothing is written. All the positions
// are checked before the function is called.
pub fn Vector.accumulate<T: Key + Copy + Owned, A: Any, E>(
  edit self,
  pairs: [(Int, A)],
  f: pure fn(T, A) -> T fails E,
) fails Problem | E {
  spec size = old @size
  spec fits = every pair in pairs { 0 <= pair.0 < size }
  claim if pairs.first_where(pair => not 0 <= pair.0 < size) is some((outside, _)) {
    fails Problem.out_of_range(outside, size)
  }

  claim if fails { identical(self, old self) }
  claim @size == old @size and @background == old @background

  // Either a plain loop gets through all the pairs, and leaves these values...
  claim if succeeds {
    any writes: [(Int, T)] {
      (old self).loop_makes<A, E>(writes, pairs, f)
        and writes.size == pairs.size
        and every p in 0..size { @at(p) == (old self).at_after(writes, p) }
    }
  }

  // ...or it stops with this failure.
  claim if fits and fails reported {
    any writes: [(Int, T)] {
      (old self).loop_makes<A, E>(writes, pairs, f)
        and writes.size < pairs.size
        and (old self).next_value<A, E>(writes, pairs[writes.size], f) fails problem
        and identical(reported, problem)
    }
  }

  for (position, _) in pairs { check_position(position, @size) }

  var draft = @draft()
  spec var made: [(Int, T)] = []
  for i, (position, amount) in pairs {
    invariant identical(draft.origin(), self)
    invariant made.size == i and @loop_makes<A, E>(made, pairs, f)
    invariant every p in 0..size { draft.at(p) == @at_after(made, p) }

    // A value that an earlier pair made is moved out, so that the function can append to it in
    // place. The vector's own values are only lent, since a failure has to leave them as they were.
    value = match draft.take_stored(position) {
      some(current) => f(current, amount)
      none => f(draft.lookup(position), amount)
    }

    // This set puts back what was moved out. If the function failed instead, the draft is dropped.
    spec made = made + [(position, value)]
    draft.set(position, value)
  }

  self = draft.finish()
}

// Sets the positions from start up to but not including end to one value. Unless that's the
// background, each of them becomes an entry, and takes memory.
pub fn Vector.fill(edit self, start: Int, end: Int, value: T) fails Problem {
  spec size = old @size
  claim if 0 <= start <= end <= size { succeeds } else { fails :bad_range(start, end, size) }
  claim if fails { identical(self, old self) }
  claim @size == old @size and @background == old @background
  claim if succeeds {
    every p in 0..size {
      @at(p) == if start <= p < end { value } else { (old self).at(p) }
    }
  }

  check_range(start, end, @size)
  @paste(start, Vector.uniform(end - start, value))
}

// Writes all of another vector's values over this one's, from a start position. If the backgrounds
// differ, each position that holds the other one becomes an entry, and takes memory.
pub fn Vector.paste(edit self, start: Int, other: Vector<T>) fails Problem {
  spec size = old @size
  spec length = other.size
  claim if 0 <= start and start + length <= size {
    succeeds
  } else {
    fails :bad_paste(start, length, size)
  }

  claim if fails { identical(self, old self) }
  claim @size == old @size and @background == old @background
  claim if succeeds {
    every p in 0..size {
      @at(p) == if start <= p < start + length { other.at(p - start) } else { (old self).at(p) }
    }
  }

  if not 0 <= start <= @size - other.size { fail :bad_paste(start, other.size, @size) }

  var patch = Vector.uniform(@size, @background)
  patch.entries.reserve(other.size - other.count(@background))
  patch.put_vector(start, other)
  prove every entry in patch.entries { patch.at(entry.position) == entry.value }
  @splice(start, start + other.size, patch)
}

// Replaces the entries in a range with those of a vector that stores nothing outside it.
fn Vector.splice(edit self, start: Int, end: Int, take patch: Vector<T>) {
  proved require start <= end and patch.size == @size and patch.background == @background
  proved require every entry in patch.entries { start <= entry.position < end }
  claim @size == old @size and @background == old @background
  claim every p in 0..start { @at(p) == (old self).at(p) }
  claim every p in start..end { @at(p) == (old patch).at(p) }
  claim every p in end..@size { @at(p) == (old self).at(p) }

  first = @search(start)
  after = @search(end)
  spec before = @entries
  spec added = patch.entries
  replace_entries(edit @entries, first, after, patch.entries)

  // The entries are now three ascending runs: before the range, inside it and after it.
  prove every i in 0..first { @entries[i] == before[i] and @entries[i].position < start }
  prove every i in first..first + added.size {
    @entries[i] == added[i - first] and start <= @entries[i].position < end
  }

  prove every i in first + added.size..@entries.size {
    @entries[i] == before[i - first - added.size + after] and end <= @entries[i].position
  }

  prove every i in 0..added.size { @entries[first + i] == added[i] }
  prove every i in after..before.size { @entries[i - after + first + added.size] == before[i] }
  prove is_ascending(@entries)
}

// The claims above are written in terms of these definitions, which are never compiled.

// What the full list holds at a position once some values have been written to it, in order.
pub spec fn Vector.at_after(self, writes: [(Int, T)], position: Int) -> T {
  (target, value) = writes.last() else return @at(position)
  if target == position { value } else { @at_after(writes[..writes.size - 1], position) }
}

// Whether these are the first writes of a plain loop that accumulates into the full list. A
// recursive definition would be shorter, but would stop a caller's proof if their function could
// ever panic, as `a + b` can.
spec fn Vector.loop_makes<T: Key + Copy + Owned, A: Any, E>(
  self,
  writes: [(Int, T)],
  pairs: [(Int, A)],
  f: fn(T, A) -> T fails E,
) -> Bool {
  writes.size <= pairs.size and every i in 0..writes.size {
    writes[i].0 == pairs[i].0
      and @next_value<A, E>(writes[..i], pairs[i], f) returns value
      and value == writes[i].1
  }
}

// What that loop writes for a pair, after some earlier writes.
spec fn Vector.next_value<T: Key + Copy + Owned, A: Any, E>(
  self,
  writes: [(Int, T)],
  pair: (Int, A),
  f: fn(T, A) -> T fails E,
) -> T fails Problem | E {
  if not 0 <= pair.0 < @size { fail Problem.out_of_range(pair.0, @size) }
  f(@at_after(writes, pair.0), pair.1)
}
