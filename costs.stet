// The costs that README.md gives, as claims about vectors of Int.
//
// A step is one pass of a loop. Copying or comparing a larger value takes more of them, and so may
// the user's function, which is why these claims aren't on the generic functions themselves. Only
// `to_list` has a limit that mentions a vector's size.
part of proved

// The prover charges this for a binary search, however short the list is.
const search_steps = 64

// An entry takes 16 bytes. A list that grows holds its old block beside one that's twice as large,
// and starts with room for a few items.
spec fn room_for(entries: Int) -> Int { 64 * (entries + 1) }

pub fn from_list(values: [Int], background: Int) -> Vector<Int> {
  claim cost.steps() <= values.size
  claim cost.memory() <= room_for(result.stored_count())

  Vector.from_list(values, background)
}

pub fn stored_count(vector: Vector<Int>) -> Int {
  claim cost.steps() == 0 and cost.memory() == 0

  vector.stored_count()
}

pub fn get(vector: Vector<Int>, position: Int) -> Int? {
  claim cost.steps() <= search_steps and cost.memory() == 0

  vector.get(position)
}

pub fn count(vector: Vector<Int>, value: Int) -> Int {
  claim cost.steps() <= vector.stored_count() and cost.memory() == 0

  vector.count(value)
}

pub fn pairs(vector: Vector<Int>) -> List<(Int, Int)> {
  claim cost.steps() <= vector.stored_count()
  claim cost.memory() <= room_for(vector.stored_count())

  vector.pairs()
}

pub fn to_list(vector: Vector<Int>) -> List<Int> {
  claim cost.steps() <= vector.size + vector.stored_count()
  claim cost.memory() <= room_for(vector.size)

  vector.to_list()
}

// What's stored outside the range doesn't matter.
pub fn slice(vector: Vector<Int>, start: Int, end: Int) -> Vector<Int> {
  claim cost.steps() <= 2 * search_steps + if succeeds { result.stored_count() } else { 0 }
  claim cost.memory() <= room_for(if succeeds { result.stored_count() } else { 0 })

  vector.slice(start, end)
}

pub fn gather(vector: Vector<Int>, positions: [Int]) -> Vector<Int> {
  claim cost.steps() <= (search_steps + 1) * positions.size
  claim cost.memory() <= room_for(positions.size)

  vector.gather(positions)
}

pub fn concat(left: Vector<Int>, right: Vector<Int>) -> Vector<Int> {
  spec stored = left.stored_count() + right.stored_count()
  claim cost.steps() <= 3 * stored + if succeeds { result.stored_count() } else { 0 }

  left.concat(right)
}

pub fn map(vector: Vector<Int>, answers: Map<Int, Int>) -> Vector<Int> {
  claim cost.steps() <= vector.stored_count()
  claim cost.memory() <= room_for(vector.stored_count())

  vector.map(value => answers.get(value) else 0)
}

pub fn combine(
  left: Vector<Int>,
  right: Vector<Int>,
  answers: Map<(Int, Int), Int>,
) -> Vector<Int> {
  spec stored = left.stored_count() + right.stored_count()
  claim cost.steps() <= 2 * (stored + 1)
  claim cost.memory() <= room_for(stored)

  left.combine(right, (a, b) => answers.get((a, b)) else 0)
}

// A side whose background absorbs limits the cost, whatever the other side stores. So if both do,
// the sparser one does.
pub fn combine_absorbing(
  left: Vector<Int>,
  right: Vector<Int>,
  absorbing: Int,
  answers: Map<(Int, Int), Int>,
) -> Vector<Int> {
  claim if left.background == absorbing {
    cost.steps() <= (2 * search_steps + 2) * left.stored_count()
      and cost.memory() <= room_for(left.stored_count())
  }

  claim if right.background == absorbing {
    cost.steps() <= (2 * search_steps + 2) * right.stored_count()
      and cost.memory() <= room_for(right.stored_count())
  }

  spec stored = left.stored_count() + right.stored_count()
  claim if left.background != absorbing and right.background != absorbing {
    cost.steps() <= 2 * (stored + 1) and cost.memory() <= room_for(stored)
  }

  left.combine_absorbing(right, absorbing, (a, b) => answers.get((a, b)) else 0)
}

pub fn rebase(vector: Vector<Int>) -> Vector<Int> {
  claim cost.steps() <= 6 * vector.stored_count()

  vector.rebase()
}
