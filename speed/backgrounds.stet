// A function that returns a large background pays for it at each entry. This checks the way round
// that README.md gives.
import sparse { Vector }
import /support/timing { check }

fn is_cheap_to_return<T: Key + Copy + Owned>(large: T) -> Bool {
  plain = Vector.new(400_000, Frozen.of(large))
  other = Vector.new(400_000, 0, List.filled_by(200_000, i => (2 * i, 1)))
  var written = copy plain
  written.accumulate(other.pairs(), (a, _) => a)
  [plain.combine(other, (a, _) => a), other.map(_ => plain.background), written].all(
    vector => vector.stored_count() == 0
  )
}

fn main() {
  check("a frozen text", () => is_cheap_to_return("x".repeat(800_000)))
  check("a frozen list of integers", () => is_cheap_to_return(List.filled(100_000, 7)))
}
