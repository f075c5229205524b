// Reading a vector's values, and counting them.

part of sparse

// Returns the value at a position, or none if that's outside the vector.
pub fn Vector.get(self, position: Int) -> T? {
  claim result == if 0 <= position < @size { some(@at(position)) } else { none }

  if 0 <= position < @size { @lookup(position) } else { none }
}

// How many positions differ from the background.
pub fn Vector.stored_count(self) -> Int {
  claim result == @size - @occurrences(@background)

  proof occurrences_below(self, @background, @size)
  @entries.size
}

// How many positions hold a value.
pub fn Vector.count(self, value: T) -> Int {
  claim result == @occurrences(value)

  proof occurrences_below(self, value, @size)
  if value == @background {
    @size - @entries.size
  } else {
    @entries.count(entry => entry.value == value)
  }
}

// Returns the positions that differ from the background, in ascending order, with their values.
pub fn Vector.pairs(self) -> List<(Int, T)> {
  claim result.size == @stored_count()
  claim every pair in result {
    0 <= pair.0 < @size and pair.1 == @at(pair.0) and pair.1 != @background
  }

  claim every i in 0..result.size {
    every j in 0..i { result[j].0 < result[i].0 }
  }

  claim every position in 0..@size {
    @at(position) == @background or any pair in result { pair.0 == position }
  }

  @entries.map(entry => (entry.position, entry.value))
}

// Returns the full list, which takes memory for every position.
pub fn Vector.to_list(self) -> List<T> {
  claim result.size == @size
  claim every position, value in result { value == @at(position) }

  var values = List.filled(@size, @background)
  for entry in @entries { values[entry.position] = entry.value }

  values
}

// How many times the full list has a value.
pub spec fn Vector.occurrences(self, value: T) -> Int {
  range_list(0, @size).count(position => @at(position) == value)
}

// Counting entries gives the same answer as counting in the full list, up to any position.
proof fn occurrences_below<T: Key + Copy + Owned>(vector: Vector<T>, value: T, end: Int) {
  require 0 <= end <= vector.size

  spec below = vector.entries.find_where(entry => entry.position >= end) else vector.entries.size
  claim range_list(0, end).count(p => vector.at(p) == value)
    == if value == vector.background {
      end - below
    } else {
      vector.entries[..below].count(entry => entry.value == value)
    }

  decreases end

  if end > 0 { occurrences_below(vector, value, end - 1) }
}
