# Reviews

## 2027-01-06, at e9492d1
**No bug found.**

### What I tried
I used a separate program that imports the package.
- 2.4 million random steps against full lists, mixing every operation, write and draft, with many
  ties, bad positions, failing functions and kept copies. The values were Int, u64 and i8 at their
  limits, i128, Bool, Decimals, odd Text, lists, records, variants, optionals and Reals. Wherever the
  type has a total, a lowest or a highest, I compared those after each step. All agreed.
- The largest size, the largest and smallest Ints as positions, a vector pasted over itself, and a
  vector of vectors.
- Times at 50,000 and 200,000 entries, with keys that might hash alike, drafts that keep setting and
  clearing, many small calls on a large vector, and large backgrounds. Only 2 and 7 below were slow.
  test/scale.stet's times are close to README.md's.
- README.md's three examples, which print what they say, and the demo. An importer releases, and one
  that asks for the total, the lowest and the highest proves under `must not panic`.

### For the owner to decide
Neither gives a wrong answer, but README.md could be read as promising more.
1. **Should a `distinct` integer have a total?** With `type Cents = distinct Int`,
   `Vector.new(3, Cents(5)).total()` doesn't compile, though the full list's `sum()` is 15. README.md
   and NOTES.md say "any integer type of up to 64 bits", and prices are likely to be such a type, or
   a Decimal, which is one too. `.map(c => Int(c)).total()` works for Cents.
2. **Is it all right that a function which returns a large background pays for it at each entry?**
   Take a vector of size 400,000 with no entries and an 800 KB Text as its background. Combining it
   by `(a, _) => a` with one that has 200,000 entries took 10 s, and stored nothing. The function
   itself asks for those copies, but README.md says that a large background "isn't paid for again at
   each entry". With the Text in a `Frozen`, it took under 1 ms.

### Known gaps that could hurt a user
Each behaves as documented. NOTES.md records 3 to 6 as the owner's decisions.

3. **A function can crash on a background that no position holds.** Mapping `12 / n` over [2, 3] with
   a background of 0 does, and so can plain addition. With M, the largest Int, as both backgrounds,
   combining [0, M] and [M, 0] by `a + b` stops with an overflow, where full lists give [M, M].
4. **An empty vector can fail where an empty list can't.** Mapping a checked `12 / n` over an empty
   slice of that [2, 3] fails.
5. **A float zero that's declared absorbing hides NaN.** Zeros times [NaN, infinity, -1] give
   [0, 0, 0], where full lists give [NaN, NaN, -0].
6. **A result that's too large stops the program,** and isn't refused. I saw it with `to_list` at size
   10^18, a fill of the longest vector, and a `concat` of two of size 10^15 with different backgrounds.
7. **Many plain sets can take quadratic time.** 200,000 in descending order took 11 s, and 12 ms
   through a draft.

## 2027-01-06, a second review, at d4d87de
**One bug found, in speed.** I found no wrong answer beyond the documented gaps.

### Bug: accumulating with a function that appends takes minutes
This groups a million event ids by page, where two pages are busy:

```stet
import local/sparse { Vector }

fn added(ids: List<Int>, id: Int) -> List<Int> { ids + [id] }

fn main() {
  events = List.filled_by(1_000_000, i => (i % 2, i))
  var pages = Vector<List<Int>>.new(1000, [])
  pages.accumulate(events, added)
  Console.print("{pages.stored_count()}")
}
```

- **The right answer** is the two lists, in a few seconds at most. The ticket for writes (0990942)
  asks that of a list of a million pairs, and its case 3 accumulates by appending. A loop over a full
  list with the same function, `full[p] = added(full[p], id)`, takes 17 ms.
- **The program** took 236 s after `stet build`, which gave no warning. The values were right.
  A million events took 47 s over 10 pages, and 0.5 s over 1,000. Appending to Text is slow too:
  200,000 events over two pages took 2.5 s, and 3 ms in a loop.
- README.md does say that "large values add the cost of comparing and copying them". I count this
  anyway, since the result is only 8 MB and the full list doesn't pay that cost. Grouping in a Map
  and then scattering takes 10 ms.

### What I tried
I used separate importers, and kept to what the first review doesn't list.
- 27,000 random rounds against full lists, at sizes up to 4,097 with clustered entries and very
  unequal sides. They covered building, absorbing, `concat`, accumulating, drafts copied midway,
  pasting and `rebase`'s ties. The values were Chars, arrays, Boxes, Frozens, recursive variants, big
  integers, dates, UUIDs and Durations. All agreed, as did 1,800 rounds run as JavaScript. Peak memory
  was the same at a tenth of the rounds, so I saw no leak, even where functions failed.
- Values of `()`, 64 KB arrays, nested optionals, ranged integers mapped out of their range, writes
  of a vector's own background and pairs, and 16 tasks that each wrote to a copy of one vector.
- Ways around the rules: editing a vector's fields, giving it JSON, generating one in a test, and an
  accumulating function that reads the vector being written. Each is refused.
- A million pairs in orders that are hard to sort (each under 0.2 s), and drafts kept in a Map.
- An importer under `must not panic` that maps, combines, rebases and makes every kind of write on
  Text, another with its own claims about its calls, and `stet prove deps`. All three prove.

### For the owner to decide
1. **Should clearing a vector give its memory back?** I kept 100 vectors that each had a million
   entries until `fill(0, size, 0)`. They stored nothing, and the program took 1.7 GB. With each
   replaced by `v.slice(0, v.size)`, it took 51 MB. NOTES.md's rule 7 can be read either way.
2. **Is it all right that `catch e` doesn't compile if my function can fail with a `Problem` too?**
   For a vector of rows, `m.combine(m, (a, b) => a.combine(b, (x, y) => x + y)) catch e { … }` is
   refused. The same goes for `accumulate`, but not `map`. Moving the call into a function of your
   own works, as the compiler's message says.
3. **Should a caller's generic function be able to ask for a total?** The trait that `total` needs
   isn't public, so a caller can't name it.

### Known gaps that could hurt a user
Each follows from what README.md says.

4. **Negating floats gives another background that still prints as 0.** Take a vector of Reals with a
   background of 0 and one entry, and map it to its negative. At size 10^7, joining the two, or
   pasting one over the other, stores ten million entries. At 10^15, joining them stops the program.
5. **A value that absorbs on one side only hides failures.** Dividing [0, 6, 5] by [2, 3, 0] with a
   checked division and 0 declared absorbing gives [0, 2, 0], where `combine` fails on 5 / 0.
6. **Even an empty or a refused scatter pays for every entry.** A thousand of either, on a vector with
   a million entries, took about 2 s.
