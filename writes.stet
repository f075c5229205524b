// The calls that change a vector. None of them changes its size or its background, and one that
// fails changes nothing.

part of sparse

// Sets one position. Adding or removing an entry moves all the later ones.
pub fn Vector.set(edit self, position: Int, take value: T) fails Problem {
  spec size = old @size
  claim if 0 <= position < size { succeeds } else { fails :out_of_range(position, size) }
  claim if fails { identical(self, old self) }
  claim @size == old @size and @background == old @background
  claim if succeeds {
    every p in 0..size {
      @at(p) == if p == position { old value } else { (old self).at(p) }
    }
  }

  if not 0 <= position < @size { fail :out_of_range(position, @size) }

  index = @search(position)
  is_stored = index < @entries.size and @entries[index].position == position
  if value == @background {
    if is_stored { @entries.remove(index) }
  } else if is_stored {
    @entries[index].value = value
  } else {
    @entries.insert(index, Entry { position, value })
  }
}
