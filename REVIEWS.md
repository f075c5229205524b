# Reviews

## 2027-01-06, at e9492d1
**No bug found.**

### What I tried
I used a separate program that imports the package.
- 2.4 million random steps against full lists, mixing every operation, write and draft, with many
  ties, bad positions, failing functions and kept copies. The values were Int, u64 and i8 at their
  limits, i128, Bool, Decimals, odd Text, lists, records, variants, optionals and Reals. Wherever the
  type has a total, a lowest or a highest, I compared those after each step. All agreed.
- The largest size, the largest and smallest Ints as positions, a vector pasted over itself, and a
  vector of vectors.
- Times at 50,000 and 200,000 entries, with keys that might hash alike, drafts that keep setting and
  clearing, many small calls on a large vector, and large backgrounds. Only 2 and 7 below were slow.
  test/scale.stet's times are close to README.md's.
- README.md's three examples, which print what they say, and the demo. An importer releases, and one
  that asks for the total, the lowest and the highest proves under `must not panic`.

### For the owner to decide
Neither gives a wrong answer, but README.md could be read as promising more.
1. **Should a `distinct` integer have a total?** With `type Cents = distinct Int`,
   `Vector.new(3, Cents(5)).total()` doesn't compile, though the full list's `sum()` is 15. README.md
   and NOTES.md say "any integer type of up to 64 bits", and prices are likely to be such a type, or
   a Decimal, which is one too. `.map(c => Int(c)).total()` works for Cents.
2. **Is it all right that a function which returns a large background pays for it at each entry?**
   Take a vector of size 400,000 with no entries and an 800 KB Text as its background. Combining it
   by `(a, _) => a` with one that has 200,000 entries took 10 s, and stored nothing. The function
   itself asks for those copies, but README.md says that a large background "isn't paid for again at
   each entry". With the Text in a `Frozen`, it took under 1 ms.

### Known gaps that could hurt a user
Each behaves as documented. NOTES.md records 3 to 6 as the owner's decisions.

3. **A function can crash on a background that no position holds.** Mapping `12 / n` over [2, 3] with
   a background of 0 does, and so can plain addition. With M, the largest Int, as both backgrounds,
   combining [0, M] and [M, 0] by `a + b` stops with an overflow, where full lists give [M, M].
4. **An empty vector can fail where an empty list can't.** Mapping a checked `12 / n` over an empty
   slice of that [2, 3] fails.
5. **A float zero that's declared absorbing hides NaN.** Zeros times [NaN, infinity, -1] give
   [0, 0, 0], where full lists give [NaN, NaN, -0].
6. **A result that's too large stops the program,** and isn't refused. I saw it with `to_list` at size
   10^18, a fill of the longest vector, and a `concat` of two of size 10^15 with different backgrounds.
7. **Many plain sets can take quadratic time.** 200,000 in descending order took 11 s, and 12 ms
   through a draft.
