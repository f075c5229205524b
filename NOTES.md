# Notes

## Rules that must always hold
README.md's limits are the exceptions that the owner has accepted.

1. Every operation, and any series of writes, gives me exactly the values that it would give on full
   lists. A vector that I've written to equals one built directly with the same values and
   background, and every operation answers alike for the two.
2. No stored entry equals the background, and my pairs come back in order, each position once.
3. Mapping or combining gives me my function of the backgrounds as the new background.
4. If both backgrounds absorb, I only pay for the sparser side. If only one does, I pay for that
   side, even if it's the denser one. Either way I get the same answer.
5. Rebasing changes no value, picks the most common one, and keeps my background on a tie.
6. A position, range, paste or size that doesn't fit is refused, and never clamped or ignored.
7. Work and memory depend on what the inputs and the result store, and not on their length. A
   vector's memory depends on what it stores now, and not on what it once stored.
8. Only a write that succeeds changes a vector, and it never changes the size, the background or a
   copy that I kept beforehand. One that's refused, or whose function fails, changes nothing at all.
9. Accumulating only calls my function with what a loop over my list would pass it, stopping at the
   first failure. It isn't called at all if a position is out of range.
10. Asking for the total, the lowest or the highest never crashes, and a tie for the lowest or the
    highest always goes to the first position.

## Other rules
- A position that's given twice when a vector is built is refused even if both values agree, since
  the caller may have meant them to be added.
- If several things are wrong when a vector is built, a negative size is reported first, then the
  first position in the caller's list that's out of range, and then a repeated one.
- A vector can be a Map's key, or a value in another vector.
- A `Real` that isn't a negative zero prints as its float does.
