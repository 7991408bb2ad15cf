# Notes

## Open questions
- **How small is "smallest"?** SPEC.md shrinks "until no smaller pair still disagrees". Three centuries hold billions of pairs, too many to ask, so we read it as: no smaller pair *that the shrinker proposes* still disagrees. One convention can therefore have several minimal pairs, often one for each bug.
- **Should the start ever be after the end?** SPEC.md doesn't say, and the conventions don't define it, so such pairs are never sent. Pairs of the same day are.

## Rules that must always hold
1. Every date that a calculator gets is a real calendar date, inside the range that I asked for.
2. Shrinking only proposes strictly smaller pairs, so it always ends.
3. A pair that's reported as a disagreement still disagrees when it's run again.
4. A calculator that crashes or answers out of turn is restarted and reported separately, and is never counted as agreeing.
5. If two calculators give different answers, I'm never told that they agree.
