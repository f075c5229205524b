// Comparing two vectors, and the proof that `==` goes by their values.

part of sparse

// Two vectors are equal if they have the same values and the same background.
Vector is Equal

// `==` compares what's stored, which is right because there's only one way to store a list with a
// given background.
pub proof fn equality_goes_by_values<T: Key + Copy + Owned>(a: Vector<T>, b: Vector<T>) {
  claim (a == b) == (a.background == b.background and a.has_same_values(b))

  if a.background == b.background and a.has_same_values(b) {
    entries_match_below(a, b, a.entries.size)
    entries_match_below(b, a, b.entries.size)
  }
}

// Two vectors with the same values and background store the same entries, up to any index.
proof fn entries_match_below<T: Key + Copy + Owned>(a: Vector<T>, b: Vector<T>, end: Int) {
  require a.background == b.background and a.has_same_values(b) and 0 <= end <= a.entries.size
  claim end <= b.entries.size and every i in 0..end { a.entries[i] == b.entries[i] }
  decreases end

  if end > 0 {
    entries_match_below(a, b, end - 1)
    prove a.at(a.position_of(end - 1)) == a.entries[end - 1].value
    prove b.at(b.position_of(end - 1)) == b.entries[end - 1].value
  }
}

// Whether the two full lists are equal.
pub spec fn Vector.has_same_values(self, other: Vector<T>) -> Bool {
  @size == other.size and every position in 0..@size { @at(position) == other.at(position) }
}
