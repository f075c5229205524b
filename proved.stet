// This file is only here for its proofs, and the package's users can't import it. It calls the
// package as they would, to prove what no one call's own claims can:
// - that mapping, combining and accumulating are right for any function, and that skipping is safe
// - that a vector which has been written to equals one built directly
// - that totals are exact, and that asking for a total, a lowest or a highest never crashes
import ./sparse { Integer, Vector }
import ./support/write_kinds { WriteKind }

// A function that takes a closure is proved for the closures that it's given. Those of the
// `by_table` functions look their answers up in a table, and fail where it has none. A vector has
// finitely many values, so for any function of Ints there's a table that does just the same on it.
//
// A failure names the inputs that had no answer, so that passing on the wrong one would show. Their
// claims are stated in terms of the table, and share no helper with the code.

pub data NoAnswer { input: Int }
pub data NoAnswerForPair { inputs: (Int, Int) }

pub fn map_by_table(vector: Vector<Int>, answers: Map<Int, Int>) -> Vector<Int> {
  spec background = vector.background
  claim if vector.size == 0 {
    if answers.has(background) { succeeds } else { fails NoAnswer { input: background } }
  } else {
    succeeds == every p in 0..vector.size { answers.has(vector.at(p)) }
  }

  vector.map(input => answers.get(input) else fail NoAnswer { input })
}

pub fn combine_by_table(
  left: Vector<Int>,
  right: Vector<Int>,
  answers: Map<(Int, Int), Int>,
) -> Vector<Int> {
  spec backgrounds = (left.background, right.background)
  claim if left.size == right.size == 0 {
    if answers.has(backgrounds) { succeeds } else { fails NoAnswerForPair { inputs: backgrounds } }
  } else if left.size == right.size {
    succeeds == every p in 0..left.size { answers.has(pair_at(left, right, p)) }
  }

  left.combine(right, (a, b) => answer_for_pair(answers, a, b))
}

pub fn absorb_by_table(
  left: Vector<Int>,
  right: Vector<Int>,
  absorbing: Int,
  answers: Map<(Int, Int), Int>,
) -> Vector<Int> {
  spec backgrounds = (left.background, right.background)
  claim if left.size == right.size == 0 {
    if is_settled(backgrounds, absorbing, answers) {
      succeeds
    } else {
      fails NoAnswerForPair { inputs: backgrounds }
    }
  } else if left.size == right.size {
    succeeds == every p in 0..left.size { is_settled(pair_at(left, right, p), absorbing, answers) }
  }

  claim if succeeds {
    result.background
      == if left.background == absorbing or right.background == absorbing {
        absorbing
      } else {
        answers.get(backgrounds) else result.at(0)
      }
  }

  // The function is never called with the absorbing value, so it's free to panic on it.
  claim before answer_for_pair(_, a, b) { a != absorbing and b != absorbing }

  left.combine_absorbing(right, absorbing, (a, b) => answer_for_pair(answers, a, b))
}

pub fn accumulate_by_table(
  edit vector: Vector<Int>,
  pairs: [(Int, Int)],
  answers: Map<(Int, Int), Int>,
) {
  // The function is never called for a list that's refused.
  claim if any pair in pairs { not 0 <= pair.0 < (old vector).size } {
    answer_for_pair never called
  }

  vector.accumulate(pairs, (value, amount) => answer_for_pair(answers, value, amount))
}

fn answer_for_pair(answers: Map<(Int, Int), Int>, a: Int, b: Int) -> Int {
  answers.get((a, b)) else fail NoAnswerForPair { inputs: (a, b) }
}

spec fn pair_at(left: Vector<Int>, right: Vector<Int>, position: Int) -> (Int, Int) {
  (left.at(position), right.at(position))
}

// Whether a pair has a result, either because it holds the absorbing value or from the table.
spec fn is_settled(pair: (Int, Int), absorbing: Int, answers: Map<(Int, Int), Int>) -> Bool {
  pair.0 == absorbing or pair.1 == absorbing or answers.has(pair)
}

// Any function for which a value really is absorbing.
fn absorbing_function(a: Int, b: Int, absorbing: Int, answers: Map<(Int, Int), Int>) -> Int {
  if a == absorbing or b == absorbing { return absorbing }
  answers.get((a, b)) else absorbing
}

// Declaring a value that really is absorbing changes neither a value nor the background.
pub fn skipping_is_safe(
  left: Vector<Int>,
  right: Vector<Int>,
  absorbing: Int,
  answers: Map<(Int, Int), Int>,
  position: Int,
) -> Bool {
  require left.size == right.size
  claim succeeds and result

  skipped =
    left.combine_absorbing(right, absorbing, (a, b) => absorbing_function(a, b, absorbing, answers))
  merged = left.combine(right, (a, b) => absorbing_function(a, b, absorbing, answers))
  skipped.background == merged.background and skipped.get(position) == merged.get(position)
}

// Each kind of write uses the arguments that it needs, and a set goes to start.
pub data Arguments {
  start: Int,
  end: Int,
  value: Int,
  pairs: List<(Int, Int)>,
  answers: Map<(Int, Int), Int>,
  other: Vector<Int>,
}

// Nothing tells a vector that's been written to from one that's built with the same values and the
// old background. A write that fails leaves no trace at all.
pub fn writing_leaves_no_trace(
  edit vector: Vector<Int>,
  kind: WriteKind,
  given: Arguments,
) -> Bool {
  claim if succeeds { result } else { vector == old vector }

  background = vector.background
  match kind {
    :set => vector.set(given.start, given.value)
    :drafted => {
      var draft = vector.draft()
      draft.set(given.start, given.value)
      vector = draft.finish()
    }
    :scatter => vector.scatter(given.pairs)
    :accumulate => accumulate_by_table(edit vector, given.pairs, given.answers)
    :fill => vector.fill(given.start, given.end, given.value)
    :paste => vector.paste(given.start, given.other)
  }

  built = Vector.from_list(vector.to_list(), background)
  proof sparse.equality_goes_by_values(vector, built)
  vector == built
}

// total's own claim counts each value by `as_integer`, as its code does, so a slip there would
// change both. This one adds up the values themselves.
pub fn total_is_exact(vector: Vector<Int>) -> Int {
  spec exact = range_list(0, vector.size).sum(p => vector.at(p))
  claim succeeds == (Int.min_value() <= exact <= Int.max_value())
  claim if succeeds { result == exact }

  vector.total()
}

pub type Price = Decimal(2)

pub Price is Integer {
  fn as_integer(self) -> i128 { @units }
}

// The total is exact for a type that's declared outside the package's module, as a caller's is.
pub fn total_of_prices_is_exact(vector: Vector<Price>) -> Int {
  spec exact = range_list(0, vector.size).sum(p => vector.at(p).units)
  claim succeeds == (Int.min_value() <= exact <= Int.max_value())
  claim if succeeds { result == exact }
  claim never panics

  vector.total()
}

// Whatever a vector holds, each question comes back with an answer or a refusal.
pub fn asking_never_crashes(numbers: Vector<Int>, wide: Vector<u64>, texts: Vector<Text>) {
  claim never panics
  claim terminates

  _ = (numbers.lowest(), numbers.highest(), texts.lowest(), texts.highest())
  _ = (numbers.total(), wide.total())
}
