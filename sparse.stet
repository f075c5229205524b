// Long vectors that store only the positions whose values differ from a background value.
//
// Every operation gives the values that it would give on full lists. Positions count from 0.

pub module

must only panic explicitly

import ./real

part building, drafts, elementwise, equality, memory, problems, reading, rebasing, searching
part slicing, summaries, writes

pub type Real = real.Real

// Values have to be keys, because their `==` is exact: a value that equals the background can be
// dropped with nothing lost. A float's isn't, so put floats in a Real.
pub type Vector<T: Key + Copy + Owned> {
  pub readonly size: Int,
  pub readonly background: T,
  entries: List<Entry<T>>,
}
  claim @size >= 0
  claim every entry in @entries { 0 <= entry.position < @size and entry.value != @background }
  claim is_ascending(@entries)

data Entry<T: Key + Copy + Owned> { position: Int, value: T }

// The value that the full list has at a position. Nearly every claim is written in terms of this.
pub spec fn Vector.at(self, position: Int) -> T {
  index = @entries.find_where(entry => entry.position == position) else return @background
  @entries[index].value
}

spec fn is_ascending<T: Key + Copy + Owned>(entries: [Entry<T>]) -> Bool {
  every i in 0..entries.size {
    every j in 0..i { entries[j].position < entries[i].position }
  }
}
