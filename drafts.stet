// Drafts, which make a long run of sets cheap. Scattering and accumulating go through one too.

part of sparse

// A vector in the middle of a run of sets. It keeps them to one side, so that none of them moves an
// entry, and `finish` merges them all in at once.
pub type Draft<T: Key + Copy + Owned> { base: Vector<T>, changes: Map<Int, Change<T>> }
  claim every position, _ in @changes { 0 <= position < @base.size }

// The background may be large, so a position that's set to it doesn't hold a copy.
type Change<T: Key + Copy + Owned> = cleared | stored(T)

// Begins a run of sets. The vector is copied if the caller goes on using it.
pub fn Vector.draft(take self) -> Draft<T> {
  claim identical(result.origin(), old self)
  claim every p: Int { result.at(p) == (old self).at(p) }

  Draft { base: self, changes: Map() }
}

// Returns the latest value at a position, or none if that's outside the vector.
pub fn Draft.get(self, position: Int) -> T? {
  claim result == if 0 <= position < @origin().size { some(@at(position)) } else { none }

  if 0 <= position < @base.size { @lookup(position) } else { none }
}

// Sets one position.
pub fn Draft.set(edit self, position: Int, take value: T) fails Problem {
  spec size = (old self).origin().size
  claim if 0 <= position < size { succeeds } else { fails :out_of_range(position, size) }
  claim if fails { identical(self, old self) }
  claim identical(@origin(), (old self).origin())
  claim if succeeds {
    every p: Int {
      @at(p) == if p == position { old value } else { (old self).at(p) }
    }
  }

  check_position(position, @base.size)

  if value != @base.background {
    @changes[position] = :stored(value)
  } else if @base.lookup(position) != value {
    @changes[position] = :cleared
  } else {
    // There's nothing to clear, and a long run mustn't keep every position that it has visited.
    @changes.swap_remove(position)
  }
}

// Returns a vector with the latest values. The draft can still be used afterward.
pub fn Draft.finish(self) -> Vector<T> {
  claim result.size == @origin().size and result.background == @origin().background
  claim every p in 0..result.size { result.at(p) == @at(p) }

  var positions = @changes.keys()
  positions.sort_by_int(position => position)

  var finished = Vector.uniform(@base.size, @base.background), done = 0

  // This is enough even if every change adds an entry. What isn't needed is trimmed at the end.
  room = @base.entries.size + positions.size
  finished.entries.reserve(room)

  for i, position in positions {
    invariant done == if i == 0 { 0 } else { positions[i - 1] + 1 }
    invariant every p in 0..done { finished.at(p) == @at(p) }

    // The positions are sorted, so nothing was set between the previous one and this one.
    prove every p in done..position { not @changes.has(p) }
    finished.put_entries(done, position, @base)
    if @changes[position] is :stored(value) {
      finished.put_last(position, without_spare_room(value))
    }

    done = position + 1
  }

  finished.put_entries(done, @base.size, @base)
  trim(edit finished.entries, room)
  finished
}

fn Draft.lookup(self, position: Int) -> read T {
  claim result == @at(position)

  match @changes.get(position) {
    some(:stored(value)) => value
    some(:cleared) => @base.background
    none => @base.lookup(position)
  }
}

// Moves out the value that a set has stored at a position, if there is one, and leaves the
// background in its place. The position's value is then lost, so the caller has to set it again, or
// else drop the draft.
fn Draft.take_stored(edit self, position: Int) -> T? {
  claim (result is not none) == ((old @changes).get(position) is some(:stored(_)))
  claim if result is some(taken) { taken == (old self).at(position) }
  claim identical(@origin(), (old self).origin())
  claim every p: Int {
    @at(p) == if p == position and result is not none { @base.background } else { (old self).at(p) }
  }

  edit change = @changes.get(position) else return none
  :stored(value) = replace(edit change, :cleared) else return none
  value
}

// The vector that a draft began from.
pub spec fn Draft.origin(self) -> Vector<T> { @base }

// The latest value at a position.
pub spec fn Draft.at(self, position: Int) -> T {
  change = @changes.get(position) else return @base.at(position)
  if change is :stored(value) { value } else { @base.background }
}
