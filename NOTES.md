# Notes

## Open questions about the spec
- **What if the user's function rejects a background that no position holds?** The spec says both
  that backgrounds are combined and that results agree with full lists, which would never pass that
  value. The function is always tried on the background. If it fails there and no position holds the
  background, the operation still succeeds, and the result's first value becomes its background. An
  empty vector has no first value, so there the failure is passed on. A panic can't be caught, so
  mapping `12 / n` over [2, 3] with a background of 0 crashes, though the full list wouldn't. The
  alternative is never to try a background that no position holds, which gives up rule 3 for such
  vectors, and leaves an empty result with no background at all.
- **Should a result that's too large for memory be refused?** `concat` of two huge vectors with
  different backgrounds, and `to_list` of one, stop the program as full lists would. The alternative
  is a `Problem`, which needs a limit that the spec doesn't give.
- **What if a value is declared absorbing and isn't?** Finding out would take the visits that the
  declaration saves. So it's taken at its word: the result holds that value wherever either side
  does, whatever the backgrounds are and whichever side is sparser. This affects the spec's own
  example if the values are floats: a declared zero times NaN gives 0, where full lists give NaN.
- **What if only the denser side's background absorbs?** The spec says that an absorbing value lets
  it visit only the sparser side. But here the result can have an entry for each of the denser
  side's, so that side is the one that's visited. Rule 4 is read in that way.
- **What does "equals the background" mean for floats?** Their `==` would turn -0 into 0, and would
  store every NaN of a NaN background. So floats go in a `Real`, which compares their bits.

## Rules that must always hold
1. Every operation gives me exactly the values that it would give on full lists.
2. No stored entry equals the background, and my pairs come back in order, each position once.
3. Mapping or combining gives me my function of the backgrounds as the new background.
4. With an absorbing background, I only pay for the sparser side, and get the same answer.
5. Rebasing changes no value, picks the most common one, and keeps my background on a tie.
6. A position, range or size that doesn't fit is refused, and never clamped or ignored.
7. Work and memory depend on what the inputs and the result store, and not on their length.

## Other rules
- A position that's given twice is refused even if both values agree, since the caller may have
  meant them to be added.
- If several things are wrong, a negative size is reported before any exception, then the first
  position in the caller's list that's out of range, and then the lowest one that's repeated.
