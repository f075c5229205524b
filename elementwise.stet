// Mapping and combining, which apply a caller's function at every position.

part of sparse

// Applies a function to every value. It's called once for the background, which gives the result's
// background, and once for each entry.
//
// If it fails, so does this call, with the failure that the full list would have met first. It may
// fail on a background that no position holds, and then the result's first value takes that role.
// Only an empty vector, which has no first value, passes such a failure on.
pub fn Vector.map<T: Key + Copy + Owned, R: Key + Copy + Owned, E>(
  self,
  f: pure fn(T) -> R fails E,
) -> Vector<R> fails E {
  claim if @size > 0 {
    succeeds == every p in 0..@size { f(@at(p)) succeeds }
  }

  claim if @size == 0 { succeeds == (f(@background) succeeds) }
  claim if succeeds { result.size == @size }
  claim if succeeds {
    every p in 0..@size { result.at(p) == f(@at(p)) }
  }

  claim if f(@background) returns background {
    if succeeds { result.background == background }
  }

  claim if succeeds and f(@background) fails { result.background == result.at(0) }
  claim if fails reported {
    is_first_failure<R, E>(() => fail_with(reported), @size, p => f(@at(p)))
  }

  background = f(@background) catch problem {
    if @size == 0 { fail problem }
    return tabulate(@size, position => f(@lookup(position)))
  }

  var mapped = Vector<R>.uniform(@size, background)
  for i, entry in @entries {
    invariant every p in 0..@position_of(i) { f(@at(p)) succeeds and mapped.at(p) == f(@at(p)) }

    prove @at(entry.position) == entry.value
    mapped.put_last(entry.position, f(entry.value))
  }

  mapped
}

// Applies a function to the two values at each position. It's called once for the two backgrounds,
// which gives the result's background, and once for each position that either side stores. Its
// failures are treated as they are by `map`.
pub fn Vector.combine<T: Key + Copy + Owned, U: Key + Copy + Owned, R: Key + Copy + Owned, E>(
  self,
  other: Vector<U>,
  f: pure fn(T, U) -> R fails E,
) -> Vector<R> fails Problem | E {
  spec left_size = @size
  spec right_size = other.size
  claim if @size != other.size {
    fails Problem.different_sizes(left_size, right_size)
  } else if @size == 0 {
    succeeds == (f(@background, other.background) succeeds)
  } else {
    succeeds == every p in 0..@size { f(@at(p), other.at(p)) succeeds }
  }

  claim if succeeds { result.size == @size }
  claim if succeeds {
    every p in 0..@size { result.at(p) == f(@at(p), other.at(p)) }
  }

  claim if f(@background, other.background) returns background {
    if succeeds { result.background == background }
  }

  claim if succeeds and f(@background, other.background) fails { result.background == result.at(0) }

  claim if @size == other.size and fails reported {
    is_first_failure<R, E>(() => fail_with(reported), @size, p => f(@at(p), other.at(p)))
  }

  if @size != other.size { fail Problem.different_sizes(@size, other.size) }
  background = f(@background, other.background) catch problem {
    if @size == 0 { fail problem }
    return tabulate(@size, position => f(@lookup(position), other.lookup(position)))
  }

  var combined = Vector<R>.uniform(@size, background)
  lefts = @entries
  rights = other.entries
  var i = 0, j = 0
  while i < lefts.size or j < rights.size {
    invariant 0 <= i <= lefts.size and 0 <= j <= rights.size
    invariant i == 0 or @position_of(i - 1) < other.position_of(j)
    invariant j == 0 or other.position_of(j - 1) < @position_of(i)
    invariant combined.ends_before(min(@position_of(i), other.position_of(j)))
    invariant every p in 0..min(@position_of(i), other.position_of(j)) {
      f(@at(p), other.at(p)) succeeds and combined.at(p) == f(@at(p), other.at(p))
    }

    decreases lefts.size - i + rights.size - j

    spec position = min(@position_of(i), other.position_of(j))
    prove @at(position) == if @position_of(i) == position { lefts[i].value } else { @background }
    prove other.at(position)
      == if other.position_of(j) == position { rights[j].value } else { other.background }

    if j >= rights.size or (i < lefts.size and lefts[i].position < rights[j].position) {
      combined.put_last(lefts[i].position, f(lefts[i].value, other.background))
      i += 1
    } else if i >= lefts.size or rights[j].position < lefts[i].position {
      combined.put_last(rights[j].position, f(@background, rights[j].value))
      j += 1
    } else {
      combined.put_last(lefts[i].position, f(lefts[i].value, rights[j].value))
      i += 1
      j += 1
    }
  }

  combined
}

// Like `combine`, for a function with an absorbing value, as multiplication has 0. The result holds
// that value wherever either side does, and the function is never called with it. That's taken on
// trust: for a function that wouldn't have returned it, the result differs from `combine`'s.
//
// If one side's background is the absorbing value, only that side's entries are visited. If both
// are, only those of the side that has fewer.
pub fn Vector.combine_absorbing<T: Key + Copy + Owned, E>(
  self,
  other: Vector<T>,
  absorbing: T,
  f: pure fn(T, T) -> T fails E,
) -> Vector<T> fails Problem | E {
  spec left_size = @size
  spec right_size = other.size
  claim if @size != other.size {
    fails Problem.different_sizes(left_size, right_size)
  } else if @size == 0 {
    succeeds == (absorb(@background, other.background, absorbing, f) succeeds)
  } else {
    succeeds == every p in 0..@size { absorb(@at(p), other.at(p), absorbing, f) succeeds }
  }

  claim if succeeds { result.size == @size }
  claim if succeeds {
    every p in 0..@size {
      result.at(p)
        == if @at(p) == absorbing or other.at(p) == absorbing {
          absorbing
        } else {
          f(@at(p), other.at(p))
        }
    }
  }

  claim if absorb(@background, other.background, absorbing, f) returns background {
    if succeeds { result.background == background }
  }

  claim if @size == other.size and fails reported {
    is_first_failure<T, E>(
      () => fail_with(reported),
      @size,
      p => absorb(@at(p), other.at(p), absorbing, f),
    )
  }

  if @size != other.size { fail Problem.different_sizes(@size, other.size) }

  left_absorbs = @background == absorbing
  right_absorbs = other.background == absorbing
  if left_absorbs and (not right_absorbs or @entries.size <= other.entries.size) {
    @combine_at_entries(other, f)
  } else if right_absorbs {
    other.combine_at_entries(self, (b, a) => f(a, b))
  } else {
    @combine(other, (a, b) => absorb(a, b, absorbing, f))
  }
}

fn absorb<T: Key + Copy + Owned, E>(a: T, b: T, absorbing: T, f: pure fn(T, T) -> T fails E) -> T
    fails E {
  if a == absorbing or b == absorbing { absorbing } else { f(a, b) }
}

// Combines two vectors when this one's background absorbs, so only its entries have to be visited.
fn Vector.combine_at_entries<T: Key + Copy + Owned, E>(
  self,
  other: Vector<T>,
  f: pure fn(T, T) -> T fails E,
) -> Vector<T> fails E {
  claim succeeds == every p in 0..@size { absorb(@at(p), other.at(p), @background, f) succeeds }
  claim if fails reported {
    is_first_failure<T, E>(
      () => fail_with(reported),
      @size,
      p => absorb(@at(p), other.at(p), @background, f),
    )
  }

  claim if succeeds { result.size == @size and result.background == @background }
  claim if succeeds {
    every p in 0..@size { result.at(p) == absorb(@at(p), other.at(p), @background, f) }
  }

  gaps_absorb = other.background == @background
  var combined = Vector.uniform(@size, @background), j = 0
  for i, entry in @entries {
    invariant combined.ends_before(@position_of(i))
    invariant every p in 0..@position_of(i) {
      absorb(@at(p), other.at(p), @background, f) succeeds
        and combined.at(p) == absorb(@at(p), other.at(p), @background, f)
    }

    j = other.seek(j, entry.position)
    prove @at(entry.position) == entry.value
    if other.entry_for(entry.position, j) is some(partner) {
      if partner.value != @background {
        combined.put_last(entry.position, f(entry.value, partner.value))
      }
    } else if not gaps_absorb {
      combined.put_last(entry.position, f(entry.value, other.background))
    }
  }

  combined
}

// Works out each position in turn, and takes the first value as the background. This is for a
// function that has failed on the background. It will fail again at the first position that isn't
// stored, so the loop is never much longer than the entries.
fn tabulate<R: Key + Copy + Owned, E>(size: Int, value_at: fn(Int) -> R fails E) -> Vector<R>
    fails E {
  proved require size > 0
  claim succeeds == every p in 0..size { value_at(p) succeeds }
  claim if fails reported {
    is_first_failure<R, E>(() => fail_with(reported), size, value_at)
  }

  claim if succeeds { result.size == size and result.background == value_at(0) }
  claim if succeeds {
    every p in 0..size { result.at(p) == value_at(p) }
  }

  var vector = Vector<R>.uniform(size, value_at(0))
  for position in 1..size {
    invariant every p in 0..position { value_at(p) succeeds and vector.at(p) == value_at(p) }

    vector.put_last(position, value_at(position))
  }

  vector
}

// Whether working through a full list in order would have stopped with this failure, if it stopped.
//
// A combine fails with either a Problem or an E, and only a `fails` list can name such a type. So
// the failure is passed as a function that fails with it, `() => fail_with(reported)`.
spec fn is_first_failure<R, E>(
  report: fn() fails Problem | E,
  size: Int,
  value_at: fn(Int) -> R fails Problem | E,
) -> Bool {
  every p in 0..size {
    if value_at(p) fails problem and every before in 0..p { value_at(before) succeeds } {
      report() fails reported and identical(reported, problem)
    }
  }
}

// A claim can't say `fail` itself.
spec fn fail_with<E>(problem: E) -> () fails E { fail problem }
