// The private searches, which find a position among the entries.

part of sparse

fn Vector.lookup(self, position: Int) -> read T {
  claim result == @at(position)

  if @entry_for(position, @search(position)) is some(entry) { entry.value } else { @background }
}

// Returns a position's entry, if it has one, given the index that a search for it found.
inline fn Vector.entry_for(self, position: Int, index: Int) -> read Entry<T>? {
  if @entries.get(index) is some(entry) and entry.position == position { entry } else { none }
}

// Returns the index of the first entry that's at a position or after it.
fn Vector.search(self, position: Int) -> Int {
  @entries.partition_point(entry => entry.position < position)
}

// Like `search`, starting from an index that isn't past the answer. The steps double, so it takes
// the logarithm of the distance that it moves.
fn Vector.seek(self, start: Int, position: Int) -> Int {
  proved require 0 <= start <= @entries.size and (start == 0 or @position_of(start - 1) < position)
  claim 0 <= result <= @entries.size
  claim every i, entry in @entries { (i < result) == (entry.position < position) }

  var low = start, step = 1
  while step <= @entries.size - low and @entries[low + step - 1].position < position {
    invariant low == 0 or @position_of(low - 1) < position
    decreases @entries.size - low

    low += step
    step *= 2
  }

  high = min(low + step, @entries.size)
  low + @entries[low..high].partition_point(entry => entry.position < position)
}

// The position of the entry at an index. Past the last entry, it's the end of the vector.
spec fn Vector.position_of(self, index: Int) -> Int {
  if 0 <= index < @entries.size { @entries[index].position } else { @size }
}
