# Notes

## Open questions about the spec
**Is it all right that adding and removing one entry is slow at a few exact counts?** The ticket on
kept memory asks that such a run stay as quick as it was. It does, unless the count of entries keeps
crossing one of the marks 43, 86, 172, … 704,512, 1,409,024 and so on, where the memory is given
back. There each round copies the entries, which takes about 2 ms at 704,512. A draft avoids it.

A List can't tell its capacity, and each of the other ways changes more of what works today:
- A vector could remember its peak, in a field that `==` ignores. That's as quick at every count,
  but a vector could no longer be a Map's key, or a value in another vector.
- The entries could be kept in segments that double in length. A trial had no slow counts, but
  gathering was two to eight times slower, and pasting two to three times.

## Rules that must always hold
1. Every operation, and any series of writes, gives me exactly the values that it would give on full
   lists.
2. No stored entry equals the background, and my pairs come back in order, each position once.
3. Mapping or combining gives me my function of the backgrounds as the new background.
4. If both backgrounds absorb, I only pay for the sparser side. If only one does, I pay for that
   side, even if it's the denser one. Either way I get the same answer.
5. Rebasing changes no value, picks the most common one, and keeps my background on a tie.
6. A position, range, paste or size that doesn't fit is refused, and never clamped or ignored.
7. Work and memory depend on what the inputs and the result store, and not on their length. A
   vector's memory depends on what it stores now, and not on what it once stored.
8. A write that's refused, or whose function fails, changes nothing at all.
9. A vector that I've written to equals one built directly with the same values and background, and
   every operation answers alike for the two.
10. No write changes the size, the background or a copy that I kept beforehand.
11. Accumulating only calls my function with what a loop over my list would pass it, stopping at the
    first failure. It isn't called at all if a position is out of range.
12. A tie for the lowest or the highest always goes to the first position.
13. Asking for the total, the lowest or the highest never crashes, and never changes the vector.

## Other rules
- A position that's given twice when a vector is built is refused even if both values agree, since
  the caller may have meant them to be added. Scattering and accumulating accept repeats.
- If several things are wrong when a vector is built, a negative size is reported before any
  exception, then the first position in the caller's list that's out of range, and then the lowest
  one that's repeated.
- Accumulating lets a function append in place, so twice the pairs take about twice as long.
- A vector can be a Map's key, or a value in another vector.
- A refused paste names its start and its length, and not its end, which may not fit in an Int.
- A long run of sets is made on a draft, which is a value of its own. The vector that it began from
  doesn't see them, and finishing gives a vector that does.
- Any integer type of up to 64 bits has a total, and the total is always an Int. A caller's own
  integer or decimal type has one once they've declared how it counts, and none until then.
- A total is refused only if the exact sum doesn't fit in an Int. A running sum that wouldn't fit
  along the way doesn't matter, so neither the values' order nor the background changes the answer.
- A `Real` prints a negative zero as -0, and any other value as its float prints.
- A background that no position holds is never the lowest or the highest.

The owner has decided these five:
- **Mapping and combining always try the function on the backgrounds,** even if no position holds
  them. If it fails there and no position does, the operation still succeeds, and the result's first
  value becomes its background. An empty vector has no first value, so there the failure is passed
  on. A panic can't be caught, so mapping `12 / n` over [2, 3] with a background of 0 crashes.
- **There's no limit on a result's size.** A `concat`, `to_list`, fill or paste whose result is too
  large for memory stops the program, as full lists would.
- **An absorbing value is taken on trust.** The result holds it wherever either side does, whatever
  the backgrounds are. So with floats a declared zero times NaN gives 0, where full lists give NaN.
- **If only the denser side's background absorbs, that side is visited,** since the result can have
  an entry for each of its entries.
- **Floats go in a `Real`, which compares their bits.** So -0 and 0 differ, and all NaNs are one
  value.
