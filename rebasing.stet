// Choosing the background that leaves the least to store.

part of sparse

// Returns the same values with the most common one as their background. The current background wins
// a tie, and among other values the one that appears first does.
pub fn Vector.rebase(self) -> Vector<T> {
  claim result.size == @size
  claim every p in 0..@size { result.at(p) == @at(p) }
  claim every value: T { @occurrences(value) <= @occurrences(result.background) }
  claim result.background == @background
    or @occurrences(result.background) > @occurrences(@background)
  claim result.stored_count() <= @stored_count()

  var rebased = Vector.uniform(@size, @most_common())
  rebased.put_vector(0, self)
  rebased
}

fn Vector.most_common(self) -> T {
  claim every value: T { @occurrences(value) <= @occurrences(result) }
  claim result == @background or @occurrences(result) > @occurrences(@background)

  prove every value: T {
    @occurrences(value)
      == if value == @background {
        @size - @entries.size
      } else {
        @entries.count(entry => entry.value == value)
      }
  } by {
    occurrences_below(self, value, @size)
  }

  var best = @background, best_count = @count(@background)

  // No other value can beat one that fills half of the vector.
  if best_count >= @entries.size { return best }

  var counts = Map<T, Int>()
  for i, entry in @entries {
    invariant every value: T {
      (counts.get(value) else 0) == @entries[..i].count(seen => seen.value == value)
    }

    invariant not counts.has(@background)

    counts.increment(entry.value)
  }

  for value, count in counts {
    invariant best_count == @occurrences(best)
    invariant best == @background or best_count > @occurrences(@background)
    invariant every seen: T { _rest.has(seen) or @occurrences(seen) <= best_count }

    if count > best_count {
      best = value
      best_count = count
    }
  }

  best
}
