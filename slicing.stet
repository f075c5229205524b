// Slicing, gathering and joining, which make a vector from pieces of others.

part of sparse

// Returns the positions from start up to but not including end, with the same background.
pub fn Vector.slice(self, start: Int, end: Int) -> Vector<T> fails Problem {
  spec size = @size
  claim if 0 <= start <= end <= size { succeeds } else { fails :bad_range(start, end, size) }
  claim if succeeds {
    result.size == end - start and result.background == @background
  }

  claim if succeeds {
    every p in 0..result.size { result.at(p) == @at(start + p) }
  }

  check_range(start, end, @size)

  var piece = Vector.uniform(end - start, @background)

  // This is `put_entries`, but with the positions moved down. It stays a copy for speed: giving
  // that an offset made either short slices or finishing a draft 5 to 14% slower.
  for i in @search(start)..@search(end) {
    invariant every p in 0..min(@position_of(i), end) - start { piece.at(p) == @at(start + p) }

    piece.put_last(@entries[i].position - start, @entries[i].value)
  }

  piece
}

// Returns the values at the given positions, which may repeat and come in any order, with the same
// background.
pub fn Vector.gather(self, positions: [Int]) -> Vector<T> fails Problem {
  spec size = @size
  claim succeeds == every position in positions { 0 <= position < size }
  claim if positions.first_where(position => not 0 <= position < size) is some(outside) {
    fails :out_of_range(outside, size)
  }

  claim if succeeds {
    result.size == positions.size and result.background == @background
  }

  claim if succeeds {
    every i, position in positions { result.at(i) == @at(position) }
  }

  // The searches are three times as fast in a loop of their own, where several can run at once.
  indexes = positions.map(position => @search(position))

  var gathered = Vector.uniform(positions.size, @background)
  for i, position in positions {
    check_position(position, @size)
    if @entry_for(position, indexes[i]) is some(entry) { gathered.put_last(i, entry.value) }
  }

  gathered
}

// Returns this vector followed by another. Of their two backgrounds, it keeps the one that leaves
// less to store, or this vector's on a tie. If they differ, each position that holds the other one
// becomes an entry, and takes memory.
pub fn Vector.concat(self, other: Vector<T>) -> Vector<T> fails Problem {
  claim if @size + other.size > Int.max_value() { fails :too_long } else { succeeds }
  claim if succeeds { result.size == @size + other.size }
  claim if succeeds {
    every p in 0..@size { result.at(p) == @at(p) }
  }

  claim if succeeds {
    every p in 0..other.size { result.at(@size + p) == other.at(p) }
  }

  claim if succeeds {
    result.background
      == if @occurrences(other.background) + other.occurrences(other.background)
          > @occurrences(@background) + other.occurrences(@background) {
            other.background
          } else {
            @background
          }
  }

  size = @size.checked_add(other.size) else fail :too_long
  ours = @count(@background) + other.count(@background)
  theirs = @count(other.background) + other.count(other.background)

  var joined = Vector.uniform(size, if theirs > ours { other.background } else { @background })
  joined.entries.reserve(size - max(ours, theirs))
  joined.put_vector(0, self)
  joined.put_vector(@size, other)
  joined
}
