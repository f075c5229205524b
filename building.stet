// Making a vector. The private builders fill one from left to right, and most calls use them to
// make their results.

part of sparse

// Makes a vector that holds the background everywhere but at the exceptions, which are pairs of a
// position and a value, in any order.
pub fn Vector.new(size: Int, background: T, exceptions: [(Int, T)] = []) -> Vector<T>
    fails Problem {
  claim succeeds
    == (size >= 0
      and (every pair in exceptions { 0 <= pair.0 < size })
      and every i in 0..exceptions.size {
        every j in 0..i { exceptions[j].0 != exceptions[i].0 }
      })

  // A refusal names something that's really wrong.
  claim if size < 0 {
    fails :negative_size(size)
  } else if exceptions.first_where(pair => not 0 <= pair.0 < size) is some((position, _)) {
    fails :out_of_range(position, size)
  } else if fails {
    fails :repeated_position(position) and exceptions.count(pair => pair.0 == position) > 1
  }

  // No lower position is repeated.
  claim if fails :repeated_position(position) {
    every i in 0..exceptions.size {
      every j in 0..i {
        exceptions[j].0 != exceptions[i].0 or position <= exceptions[i].0
      }
    }
  }

  claim if succeeds { result.size == size and result.background == background }
  claim if succeeds {
    every pair in exceptions { result.at(pair.0) == pair.1 }
  }

  claim if succeeds {
    every position in 0..size {
      result.at(position) == background or any pair in exceptions { pair.0 == position }
    }
  }

  if size < 0 { fail :negative_size(size) }
  for (position, _) in exceptions { check_position(position, size) }

  var ordered = copy exceptions
  ordered.sort_by_int(pair => pair.0)

  var vector = Vector.uniform(size, background)
  for i, (position, value) in ordered {
    invariant every j in 0..i { vector.at(ordered[j].0) == ordered[j].1 }

    invariant every j in 0..i {
      every k in 0..j { ordered[k].0 < ordered[j].0 }
    }

    if i > 0 and ordered[i - 1].0 == position { fail :repeated_position(position) }
    vector.put_last(position, value)
  }

  vector
}

// Makes a vector with the same values as a full list.
pub fn Vector.from_list(values: [T], background: T) -> Vector<T> {
  claim result.size == values.size and result.background == background
  claim every position, value in values { result.at(position) == value }

  var vector = Vector.uniform(values.size, background)
  for position, value in values { vector.put_last(position, value) }

  vector
}

fn Vector.uniform(size: Int, background: T) -> Vector<T> {
  proved require size >= 0

  Vector { size, background, entries: [] }
}

// Sets a position that's past all the stored ones.
fn Vector.put_last(edit self, position: Int, take value: T) {
  proved require 0 <= position < @size and @ends_before(position)
  claim @size == old @size and @background == old @background and @ends_before(position + 1)
  claim @at(position) == old value
  claim every other: Int { other == position or @at(other) == (old self).at(other) }

  if value != @background { @entries.push(Entry { position, value }) }
}

// Sets a range of positions that are past all the stored ones.
fn Vector.put_run(edit self, start: Int, end: Int, value: T) {
  proved require 0 <= start <= end <= @size and @ends_before(start)
  proved require value != @background  // Each step has to store something.
  claim @size == old @size and @background == old @background and @ends_before(end)
  claim every p: Int {
    @at(p) == if start <= p < end { value } else { (old self).at(p) }
  }

  for position in start..end { @put_last(position, value) }
}

// Copies in a range, past all the stored positions, from a vector with the same background.
// `slice` has a loop much like this one, and says why.
fn Vector.put_entries(edit self, start: Int, end: Int, source: Vector<T>) {
  proved require 0 <= start <= end <= @size and @ends_before(start)
  proved require source.size == @size and source.background == @background
  claim @size == old @size and @background == old @background and @ends_before(end)
  claim every p in 0..start { @at(p) == (old self).at(p) }
  claim every p in start..end { @at(p) == source.at(p) }

  for i in source.search(start)..source.search(end) {
    invariant every p in start..min(source.position_of(i), end) { @at(p) == source.at(p) }

    @put_last(source.entries[i].position, source.entries[i].value)
  }
}

// Copies in a vector, which may have another background, at an offset past all the stored
// positions.
fn Vector.put_vector(edit self, offset: Int, source: Vector<T>) {
  proved require 0 <= offset and offset + source.size <= @size and @ends_before(offset)
  claim @size == old @size and @background == old @background
  claim @ends_before(offset + source.size)
  claim every p in 0..offset { @at(p) == (old self).at(p) }
  claim every p in offset..offset + source.size { @at(p) == source.at(p - offset) }

  // Gaps that hold this vector's background may be far too long to step through. A background may
  // be large too, so the two are only compared once.
  fills_gaps = source.background != @background
  var done = 0
  for i, entry in source.entries {
    // Everything up to and including the previous entry has been copied.
    invariant done == if i == 0 { 0 } else { source.entries[i - 1].position + 1 }
    invariant every p in offset..offset + done { @at(p) == source.at(p - offset) }

    // The prover can find these too, but that adds half a minute to an importer's release.
    invariant @size == old @size and @background == old @background and @ends_before(offset + done)

    // Nothing before the offset changes. This too is kept for the sake of importers.
    invariant every p in 0..offset { @at(p) == (old self).at(p) }

    if fills_gaps {
      @put_run(offset + done, offset + entry.position, source.background)
    }

    @put_last(offset + entry.position, entry.value)
    done = entry.position + 1
  }

  if fills_gaps {
    @put_run(offset + done, offset + source.size, source.background)
  }
}

// Whether nothing is stored at this position or after it.
spec fn Vector.ends_before(self, position: Int) -> Bool {
  every entry in @entries { entry.position < position }
}
