# Notes

## Rules that must always hold
A calculator is *steady* if a question always gets the same answer, refusal or fault from it. One that answers and then exits, or answers again, isn't steady. A case is *run again* only by the reruns made for that case, and not when a later case shrinks to the same pair.

1. Every date that a calculator gets is a real calendar date, inside the range that I asked for.
2. Shrinking only proposes strictly smaller pairs, so it always ends.
3. A pair that's reported as a disagreement still disagrees when it's run again, in a way that isn't known.
4. A calculator that crashes or answers out of turn is restarted and reported separately. No case counts as agreed unless every calculator answered it without a fault, so a run that gave up on one never tells me that they agree.
5. If two calculators give different answers, I'm never told that they agree, even if the difference is known. If they're steady and it isn't known, I'm never told that they have only known differences either. That goes for my own pairs as well as generated ones.
6. If two steady calculators differ on a case in a way that isn't known, the report has a pair on which those two differ in a way that isn't known, whatever other calculators are in the run.
7. A difference is set aside only if one line of my `--known` files covers all of it, and no line excuses a fault.
8. A run that exits with 0 has asked every pair of every file that I gave, for every convention.
9. Whether a steady calculator is given up on doesn't depend on the other calculators.
10. If a case is run again and a calculator's answer to it changes, I'm told.

## Other rules
### Questions and answers
- Dates have years from 0000 to 9999, on the Gregorian calendar throughout. A start after the end is never sent, but pairs of the same day are.
- Year fractions are compared exactly to 24 decimal places, and later digits are ignored, even with `--tolerance 0`. NaN, infinity, a fraction of 10^12 years or more, and a line of over 1 MiB are unreadable answers.
- Time for which the referee is suspended, as by Ctrl-Z, doesn't count toward a timeout, apart from its first 0.2 seconds.

### Counting
- A fault spoils only its own case. The calculator's other answers still count, although the run never exits with 0. If the others disagree on that case, it counts as a disagreement, and the fault is listed too.
- A case that's still being asked or shrunk when the run is interrupted is left out of the counts, including those of the known differences, and the findings. The faults that it met until then are listed.

### Faults
- A fault is charged to the question that was open when it showed, or to the last one that the calculator was asked if it's being left out. That case no longer counts as agreed, known or refused, but as faulted. The same goes for any earlier case whose number begins one of the calculator's lines, however late that comes.
- A calculator is killed if it's still running a second after its input is closed, which isn't a fault. Writing then, or exiting with an error, is a fault that belongs to no convention.
- Only a calculator's first fault in a turn is listed, and it's then stopped.
- Faults are grouped by calculator, kind and convention. The first of each group is announced on standard error as soon as its turn ends, and is the one that the report shows. Faults aren't shrunk.
- Whether a case counts toward giving up is settled when its turn ends. An answer that was sound then saves the calculator, even if it's later repeated or changed.
- A calculator that's been given up on shows as `given up` in every finding of that convention, even one that was made earlier.

### Shrinking and running again
- While it's being shrunk or run again, a pair is asked once more if one of the two calculators has a fault. If it meets another, those two are taken not to differ on it.
- Every calculator is asked the questions of a shrinking, except one that has had a fault of any kind on that convention. That's only asked when it's one of the two, or when a pair is run again.
- A pair that's already a finding is only run again for two more calculators if it doesn't yet show them differing. Only their two rows are then replaced.
- A rerun's answer is compared with the calculator's first answer to that case. If it had a fault on the case, that's the first that it gives in a rerun.
- A known difference isn't run again, so an answer that a restart would change goes unnoticed there, unless the case is run again for another difference.

### The `--known` and `--pairs` files
- A `#` after leading spaces still begins a comment, but one after a word doesn't.
- A file that's given twice counts twice.
- Only the first file that's refused is named, and the `--known` files are checked before the `--pairs` files. A pair that's outside the range is only named if its file has no bad line, even a later one.
- In a `--known` file, a calculator called `*` is just a name.
- A date pattern has four digits for a year, and two for a month or a day. It has to match some date from 0000 to 9999, but needn't match one from `--from` to `--to`.
- `days=` takes a whole number of any size. `days=0` and `years=0` count as allowances, though they add nothing.
