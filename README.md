# sparse
This is a Stet package for long vectors that hold the same value almost everywhere, such as feature
counts, prices or the cells of a simulation. You give a size, that usual value, which is called the
*background*, and the exceptions. Only the exceptions are stored, as *entries*, so a vector with a
billion positions and two entries is small and quick. You can slice, join, map, combine and change
vectors, and you get the values that you would get from full lists.

## Getting started
In an empty folder, create a program and add the package to it. DIR is the folder that holds this
README.

```sh
stet new . tool empty
stet add DIR local/sparse
```

Replace src/main.stet with this program.

```stet
import local/sparse { Vector }

fn main() {
  // A size, a background, and the exceptions as (position, value) pairs in any order.
  prices = Vector.new(1_000_000_000, 500, [(42, 250), (7, 900)])
  orders = Vector.new(1_000_000_000, 0, [(42, 3)])

  raised = prices.map(price => price + 10)
  Console.print("{raised.background} {raised.pairs()}")  // 510 [(7, 910), (42, 260)]

  // Zero absorbs under multiplication, so this visits just the one order.
  takings = prices.combine_absorbing(orders, 0, (price, count) => price * count)
  Console.print("{takings.slice(41, 44).to_list()}")  // [0, 750, 0]
}
```

Run it with `stet run`, and it prints these two lines.

```text
510 [(7, 910), (42, 260)]
[0, 750, 0]
```

Every example on this page is a whole program that you can run in the same way, and its comments
show what it prints. demo/main.stet is a longer one.

## Making and reading vectors
Positions count from 0, and a size can be any Int that isn't negative. The values can be of any type
that could be a Map's key, such as integers, Decimals, Text, and your own variants and records. For
floats, see [Floats](#floats).

None of these calls changes a vector. In the costs on this page, n and m are the numbers of stored
entries, and k is the size of a list that's passed in.

| Call | What it gives | Cost |
|-|-|-|
| `Vector.new(size, background, exceptions)` | A vector. Exceptions that equal the background are dropped | k log k |
| `Vector.from_list(values, background)` | A vector with a full list's values | k |
| `size`, `background`, `stored_count()` | The size, the background and the number of entries | 1 |
| `get(position)` | The value, or none outside the vector | log n |
| `count(value)` | How many positions hold the value | n |
| `pairs()` | The stored `(position, value)` pairs, in ascending order | n |
| `to_list()` | The full list | size |
| `slice(start, end)` | The positions from start up to but not including end | log n, plus the result |
| `gather(positions)` | The values at those positions, which may repeat and come in any order | k log n |
| `concat(other)` | This vector and then the other | n + m, plus the result |
| `rebase()` | The same values, with the most common one as the background | n |

`slice` and `gather` keep the background. `concat` keeps whichever of the two leaves less to store,
or the first on a tie. `rebase` keeps the current background on a tie, and otherwise takes the tied
value that appears first. `==` compares both the values and the backgrounds.

## Handling a refusal
A call that's given something that doesn't fit fails with a `Problem`. You can catch it and print
it, or catch just one case and use its numbers. One that you don't catch passes up to your caller,
and if it leaves `main`, the program logs it and exits with 1.

```stet
import local/sparse { Vector }

fn main() {
  var stock = Vector.new(10, 0, [(8, 5)])

  // Catch any Problem, and report it. The vector stays as it was.
  stock.set(10, 1) catch problem {
    Console.print("{problem}")  // position 10 is outside a vector of size 10
  }

  // Catch one case, and give a value to use instead.
  shelf = stock.slice(7, 12) catch :bad_range(start, _, size) { stock.slice(start, size) }
  Console.print("{shelf.to_list()}")  // [0, 5, 0]
}
```

| Problem | When you get it |
|-|-|
| `negative_size(size)` | `new` is given a negative size |
| `out_of_range(position, size)` | `new`, `gather`, `set`, `scatter` or `accumulate` is given a position outside the vector |
| `repeated_position(position)` | `new` is given the same position twice |
| `bad_range(start, end, size)` | The range of a `slice` or a `fill` runs backward, or doesn't lie inside the vector |
| `bad_paste(start, length, size)` | A pasted vector wouldn't lie wholly inside |
| `different_sizes(left, right)` | Two vectors that are combined differ in size |
| `too_long` | The size of a `concat` doesn't fit in an Int |
| `total_overflow` | A `total` doesn't fit in an Int |

## Mapping and combining
These calls apply a function of yours at every position, and give a new vector.

| Call | What it gives | Cost |
|-|-|-|
| `map(f)` | `f` of each value, and of the background | n |
| `combine(other, f)` | `f` of the two values at each position, and of the two backgrounds | n + m |
| `combine_absorbing(other, absorbing, f)` | The same, for an `f` that has an absorbing value | n + n log(1 + m / n), if n is the side that's visited |

Your function has to be pure, since one call stands for every background position. For `map` and
`combine`, it may change the type. It may also fail, and then you get the failure that the full list
would have met first. If it fails only on a background that no position holds, the call still
succeeds, and the result's first value becomes its background.

An absorbing value is one for which `f(absorbing, x)` and `f(x, absorbing)` are always `absorbing`,
as 0 is for multiplication. If it's the background of both sides, only the sparser side is visited.
If it's the background of one side, only that side is, even if it's the denser one. If it's
neither's, nothing can be skipped, and the cost is that of `combine`.

## Changing a vector
A write changes a `var` in place, and leaves any copy that you kept as it was. It never changes the
size or the background, and writing the background removes the entry. One that's refused, or whose
function fails, changes nothing.

```stet
import local/sparse { Vector }

fn main() {
  // Count a list of events. Each is a page, and a number of visits to it.
  var visits = Vector.new(1_000_000_000, 0)
  visits.accumulate([(42, 1), (7, 1), (42, 3)], (count, more) => count + more)

  // Or count them as they arrive, in a draft, which always reads its latest values.
  var draft = visits.draft()
  for page in [7, 900, 7] {
    count = draft.get(page) else panic("there's no such page")
    draft.set(page, count + 1)
  }

  visits = draft.finish()
  Console.print("{visits.pairs()}")  // [(7, 3), (42, 4), (900, 1)]
}
```

| Write | What it does | Cost |
|-|-|-|
| `set(position, value)` | Sets one position. For many sets, use a draft | log n, plus n if it adds or removes an entry |
| `scatter(pairs)` | Sets each `(position, value)`. If a position repeats, its last pair wins | n + k log(n + k) |
| `accumulate(pairs, f)` | For each `(position, amount)` in turn, writes `f(current value, amount)` | n + k log(n + k) |
| `fill(start, end, value)` | Sets the positions from start up to but not including end | n, plus the range's length unless the value is the background |
| `paste(start, other)` | Writes all of the other's values from start on, including its background | n + m, plus the other's size if the backgrounds differ |

A list of pairs may be in any order. Its first position that's out of range is refused, before any
call of `f`. `accumulate`'s amounts may be of any type. Its `f` has to be pure, and is only called
as a loop over your list would call it, up to the first failure, which is the one that you get.

An `f` that appends costs what it would in a loop over a full list, plus a few copies of each value
for the whole list. So after `stet build` or a release, `(ids, id) => ids + [id]` groups a million
ids in well under a second.

Clearing gives memory back. After any write, a vector holds at most about four times the memory of
one built directly, plus room for a few dozen entries.

A draft holds a run of sets to one side, and merges them in when you finish. It's a value of its
own, so the vector that it began from doesn't change until you assign the result to it. Here k is
the number of positions that have been set.

| Call | What it does | Cost |
|-|-|-|
| `vector.draft()` | Begins a `Draft` | 1, or n if you go on using the vector, which is then copied |
| `draft.get(position)` | Gives the latest value, or none outside the vector | log n, on average |
| `draft.set(position, value)` | Sets one position, or refuses it and keeps the earlier sets | log n, on average |
| `draft.finish()` | Gives a vector with the latest values. You can carry on with the draft | n + k log(n + k) |

## Totals, the lowest and the highest
These cover every position, so the background counts wherever a position holds it, and nowhere else.
Each costs n.

`total()` adds up a vector of any integer type of up to 64 bits. It gives an Int, which is 0 if the
vector is empty. It's exact, and fails only if the answer itself doesn't fit, whatever a running sum
would have done.

`lowest()` and `highest()` take any values that have `<`. They give the `(position, value)` pair of
the first position that holds that value, or none if the vector is empty.

```stet
import local/sparse { Vector }

fn main() {
  visits = Vector.new(1_000_000_000, 0, [(7, 3), (42, 4), (900, 1)])
  Console.print("{visits.total()} visits in all")  // 8 visits in all
  if visits.highest() is some((page, count)) {
    Console.print("Page {page} had {count}")  // Page 42 had 4
  }
}
```

To total a type of your own, say once how it counts as an integer, in the module that declares it.
The count has to fit in an Int or a u64, which your release proves. Begin the line with `pub` if
other modules ask for the total. A generic function asks for `T: Integer`.

```stet
import local/sparse { Integer, Vector }

type Cents = distinct Int
type Price = Decimal(2)

Cents is Integer {
  fn as_integer(self) -> i128 { Int(self) }
}

// A decimal counts in its smallest units, which here are hundredths.
Price is Integer {
  fn as_integer(self) -> i128 { @units }
}

fn doubled_total<T: Integer>(vector: Vector<T>) -> Int { 2 * vector.total() }

fn main() {
  cents = Vector.new(3, Cents(5))
  Console.print("{cents.total()}")  // 15
  Console.print("{doubled_total(cents)} {doubled_total(Vector.new(3, 5))}")  // 30 30

  prices = Vector<Price>.new(3, 4.99, [(1, 12.50)])
  Console.print("{prices.total()}")  // 2248
}
```

## Floats
Put each float in a `Real`, because a float's own `==` would lose the sign of -0, and would never
match a background of NaN. A Real compares bits, so -0 and 0 differ, and all NaNs are one value. A
negative zero prints as `-0`. Floats also have three [limits](#limits-of-floats) of their own.

```stet
import local/sparse { Real, Vector }

fn main() {
  readings = Vector.new(1000, Real(F64.nan()), [(3, Real(20.5))])
  doubled = readings.map(reading => Real(reading.value() * 2.0))
  Console.print("{doubled.pairs()}")  // [(3, 41)]
}
```

## Limits
### What can stop your program
**There's no limit on a result's size.** One that's too large runs out of memory and stops the
program, as a full list would. These calls store every position of a long stretch:
- `to_list` does so for the whole vector. Use `pairs`, or take a `slice` first.
- `concat` writes out the background that it doesn't keep, and `paste` writes out the other vector's
  if it isn't yours. Give huge vectors the same background, or keep them apart.
- `fill` stores its whole range unless the value is the background. Build the vector with the value
  that fills most of it as its background.

**Mapping and combining call your function on the backgrounds, even if no position holds them.** A
panic there can't be caught, so mapping `12 / n` over [2, 3] with a background of 0 crashes, and so
can an `a + b` that overflows. Have your function fail instead, as in
`a.checked_div(b) else fail …`.

### Where an answer can differ from a full list's
**An empty vector passes on your function's failure on the backgrounds,** since it has no first
value to use instead. Catch the failure, or test `size` first.

**An absorbing value is taken on trust.** The result holds it wherever either side does, whatever
the backgrounds are, and `f` isn't called there. So declaring 0 for a division gives 0 where you
divide by zero. Use `combine` unless the value really absorbs on both sides.

### Limits of floats
**A vector of `Real` has no total, lowest or highest.** Work them out from `pairs()`, the background
and `count(background)`.

**A float's zero doesn't quite absorb under multiplication.** Times NaN or infinity it gives NaN,
and times a negative number it gives -0. If you declare it absorbing you get 0 for those, so use
`combine` where they matter. That stores each -0.

**Negating floats gives another background,** since the negative of 0 is -0, which doesn't equal 0.
If you join the result to a vector whose background is 0, every background position of one of the
two is stored. If you paste one over the other, every background position of the pasted one is. For
long vectors, that can take all of your memory. Subtract from 0 instead, which leaves 0 as it is.

```stet
import local/sparse { Real, Vector }

fn main() {
  gains = Vector.new(4, Real(0.0), [(3, Real(1.5))])
  negated = gains.map(gain => Real(-gain.value()))
  both = gains.concat(negated)
  Console.print("{both.pairs()}")  // [(3, 1.5), (4, -0), (5, -0), (6, -0), (7, -1.5)]

  losses = gains.map(gain => Real(0.0 - gain.value()))
  Console.print("{gains.concat(losses).pairs()}")  // [(3, 1.5), (7, -1.5)]
}
```

### What can be slow
**Each `set` that adds or removes an entry moves all the later ones,** and each list that you
scatter or accumulate pays for all n entries, however short it is. Put many sets, or many short
lists, through a draft.

**A run of sets that keeps crossing a mark copies the entries each time.** To give memory back, they
are copied to a smaller block whenever their count falls below one of the marks 43, 86, 172 and so
on, each twice the last. Such a run pays for all n entries even at the end of the vector, where it
otherwise pays only log n. Sets in a draft never do.

**A function that appends copies its value at each pair in three cases,** as it would in a loop:
- The build is for development, as those of `stet run` and `stet test` are. Use `stet build` or a
  release.
- The function is long. Make it a named one whose first parameter says `take`.
- The function returns `text + more`. Write `var longer = text; longer.add(more); longer`.

**After your function fails on the backgrounds,** mapping or combining looks up each value in turn,
which multiplies the cost by log n. To avoid that, use a background that your function accepts.

**Large values add the cost of comparing and copying them.** The package doesn't pay for a large
background again at each entry, with two exceptions:
- Your function pays each time that it returns one. The background is copied, and then compared,
  even if nothing ends up stored. Combining an 800 KB Text with 200,000 entries by `(a, _) => a`
  takes 10 s or more, and mapping and accumulating are the same. The way round is to keep the Text
  in a `Frozen`, as in `Vector.new(size, Frozen.of(text))`, and that call then takes a few
  milliseconds. That works for a list of integers too. A Frozen with many separate parts, such as a
  list of Texts, isn't copied but is still compared, so store a small stand-in for it, such as an
  index into a list of your own.
- An absorbing value that's neither side's background is compared with both values before each call
  of `f`. It saves no visits there, so use `combine`.

### What doesn't compile
**You can't write `catch problem` after a combine or an `accumulate` whose function can fail with a
`Problem` too,** as one that combines two rows can. Move the call into a function of your own, and
catch that.

## What's proved
Stet's prover has shown that these rules hold for every vector of Int, and for any function of yours
that answers or fails. The code is the same for other types.

The proofs don't cover running out of memory, or a function of yours that panics, as `a + b` does on
an overflow. Mapping and combining try your function on the backgrounds even if no position holds
them, so they can crash where full lists wouldn't.

**Every call**
- It gives the values that it would give on full lists. For `combine_absorbing`, the value that you
  declare has to really absorb, and nothing checks that.
- It refuses exactly what's listed under "Handling a refusal". The `Problem` names what was wrong,
  with the right numbers. Of several repeated positions, it names the lowest.
- No stored entry equals the background. `pairs` has exactly the positions that differ from it, in
  order, each once.
- No index or sum in the package itself panics.

**Mapping and combining**
- If the sizes match, they fail exactly when your function fails at some position, and you get the
  first such failure. For empty vectors, they fail exactly when it fails on the backgrounds.
- The new background is your function's answer for the old ones. If it fails on those, the result's
  first value is the new background.
- `combine_absorbing` never calls your function with the absorbing value. The result has that value
  wherever either side does, and as its background if either side's background is that value.
- Declaring a value that really absorbs changes neither the result's values nor its background.

**Choosing a background**
- `concat` keeps the more common of the two backgrounds, or the first on a tie.
- `rebase` changes no value, picks a most common one, and never stores more than before. It changes
  the background only for a value that's strictly more common.

**Writes and drafts**
- Each write changes the values as it would in a full list, and keeps the size and the background.
  A draft's reads and its finished vector have its latest values.
- A write that's refused, or whose function fails, changes nothing.
- A vector that has been written to equals one built directly with the same values and background.
- `accumulate` leaves the values that a plain loop would, or gives that loop's first failure. It
  doesn't call your function for a list that's refused.

**The total, the lowest and the highest**
- `total` is the full list's exact sum, and is refused exactly when that doesn't fit in an Int. This
  is also proved for a decimal type that's counted in its smallest units.
- `lowest` and `highest` give the full list's lowest or highest value, at the first position that
  holds it. They give none exactly when the vector is empty.
- None of the three panics.

**Equality and floats**
- Two vectors are `==` exactly when their sizes, values and backgrounds are the same.
- A `Real` gives back the float that it was given. Two are equal exactly when their floats have the
  same bits, or are both NaN.

## What's only tested
Tests check the rest, on chosen and generated inputs.
- A tie between two new backgrounds in `rebase` is compared with full lists.
- `accumulate` is tested to make no calls of your function beyond those that the loop would make.
- Other tests cover vectors of Text, Reals, optionals, variants and rows, totals of other integer
  types, amounts that aren't Ints, how a `Real` prints, and the wording of a `Problem`.
- test/misuse.sh checks that the compiler refuses a function with effects, a vector of plain floats,
  and the total, lowest or highest of Reals.
- test/growth.sh checks the costs on this page, including that only the sparser side is visited. It
  counts each call's work and memory at two sizes, with small and large backgrounds, and limits how
  much they grow.
- test/readme.sh follows "Getting started", and checks that each example prints what it says.
- test/memory.tests checks the memory that a vector holds after writes, and test/speed.sh does so at
  full size.
- test/speed.sh also checks that accumulating by appending keeps up with a plain loop, and that a
  large background in a `Frozen` is cheap to return.
- test/scale.stet times each operation on a million entries, mostly in vectors of size 10^18, and
  fails if one takes 10 s. Each took 2 to 25 ms on the author's machine, except for building from
  shuffled pairs (55 ms), rebasing a million different values (85 ms), combining when the
  backgrounds are rejected (100 ms) and gathering at a million scattered positions (110 ms).
  Counting a million events into an empty vector took 0.1 s, by a draft or by a list. A million
  scattered writes to a vector that already had a million entries took 0.4 to 1.5 s.

To run the proofs and the tests yourself, run `stet prove --thorough` and then
`stet test --thorough --scripts` in this folder.
