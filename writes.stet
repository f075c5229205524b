// The calls that change a vector. None of them changes its size or its background, and one that
// fails changes nothing.

part of sparse

// Sets one position. Adding or removing an entry moves all the later ones.
pub fn Vector.set(edit self, position: Int, take value: T) fails Problem {
  spec size = old @size
  claim if 0 <= position < size { succeeds } else { fails :out_of_range(position, size) }
  claim if fails { identical(self, old self) }
  claim @size == old @size and @background == old @background
  claim if succeeds {
    every p in 0..size {
      @at(p) == if p == position { old value } else { (old self).at(p) }
    }
  }

  if not 0 <= position < @size { fail :out_of_range(position, @size) }

  index = @search(position)
  is_stored = index < @entries.size and @entries[index].position == position
  if value == @background {
    if is_stored { @entries.remove(index) }
  } else if is_stored {
    @entries[index].value = value
  } else {
    @entries.insert(index, Entry { position, value })
  }
}

// Sets the positions from start up to but not including end to one value. Unless that's the
// background, each of them becomes an entry, and takes memory.
pub fn Vector.fill(edit self, start: Int, end: Int, value: T) fails Problem {
  spec size = old @size
  claim if 0 <= start <= end <= size { succeeds } else { fails :bad_range(start, end, size) }
  claim if fails { identical(self, old self) }
  claim @size == old @size and @background == old @background
  claim if succeeds {
    every p in 0..size {
      @at(p) == if start <= p < end { value } else { (old self).at(p) }
    }
  }

  if not 0 <= start <= end <= @size { fail :bad_range(start, end, @size) }
  @paste(start, Vector.uniform(end - start, value))
}

// Writes all of another vector's values over this one's, from a start position. If the backgrounds
// differ, each position that holds the other one becomes an entry, and takes memory.
pub fn Vector.paste(edit self, start: Int, other: Vector<T>) fails Problem {
  spec size = old @size
  spec length = other.size
  claim if 0 <= start and start + length <= size {
    succeeds
  } else {
    fails :bad_paste(start, length, size)
  }

  claim if fails { identical(self, old self) }
  claim @size == old @size and @background == old @background
  claim if succeeds {
    every p in 0..size {
      @at(p) == if start <= p < start + length { other.at(p - start) } else { (old self).at(p) }
    }
  }

  if not 0 <= start <= @size - other.size { fail :bad_paste(start, other.size, @size) }

  var patch = Vector.uniform(@size, @background)
  patch.entries.reserve(other.size - other.count(@background))
  patch.put_vector(start, other)
  @entries.replace_range(@search(start), @search(start + other.size), patch.entries)
}
