# Notes

## Open questions
1. Is a calculator steady if it always answers and then exits, or answers again a moment later? It's taken not to be, so rule 12 doesn't cover it. Its fault is charged to the question that's open when the fault shows. Beside a slow calculator that's the same case, so it's given up on. Beside quick ones it may be the next case, and then the first answer saves it.
2. Is a case "run again" if a later case shrinks to the same pair? It's taken not to be, so rule 13 covers the reruns that are made for the case itself. Comparing the others would mean keeping every answer of the run.

## Rules that must always hold
1. Every date that a calculator gets is a real calendar date, inside the range that I asked for.
2. Shrinking only proposes strictly smaller pairs, so it always ends.
3. A pair that's reported as a disagreement still disagrees when it's run again, in a way that isn't known.
4. A calculator that crashes or answers out of turn is restarted and reported separately, and is never counted as agreeing.
5. If two calculators give different answers, I'm never told that they agree. So a run with a known case never says that they do.
6. No case counts as agreed unless every calculator answered it, so a run that gave up on one never tells me that they agree.
7. If two steady calculators differ on a case in a way that isn't known, the report has a pair on which those two differ in a way that isn't known, whatever other calculators are in the run.
8. A difference is set aside only if one line of my `--known` files covers all of it.
9. No line of those files excuses a fault.
10. A run that exits with 0 has asked every pair of every file that I gave, for every convention.
11. If two steady calculators differ on a pair of mine in a way that isn't known, I'm never told that they agree, or that they have only known differences.
12. Whether a steady calculator is given up on doesn't depend on the other calculators.
13. If a rerun changes a calculator's answer to a case, I'm told.

## Other rules
- "Never counted as agreeing" goes case by case. A fault spoils its own case, and the calculator's other answers still count, although the run never exits with 0.
- A pair is minimal when none of its proposals disagrees between the two calculators that it was shrunk for, so one convention can have several minimal pairs.
- A start after the end is never sent. Pairs of the same day are.
- A refusal disagrees with an answer, unless that's known. A case that every calculator refuses counts as refused, and not as agreed.
- If one calculator has a fault and the others disagree, the case counts as a disagreement, and the fault is listed too.
- A fault is charged to the question that was open when it showed. Only a calculator's first fault in a turn is listed, and it's then stopped.
- If a calculator exits or writes while it's left out of a question, the fault is charged to the last question that it was asked, and that case no longer counts as agreed, known or refused.
- Whether a case counts toward giving up is settled when its turn ends. An answer that was sound then saves the calculator, even if it's later repeated or changed.
- A calculator that's been given up on shows as `given up` in every finding of that convention, even one that was made earlier.
- A line that begins with the number of an earlier, agreed, known or refused case makes that case count as faulted too, however late it comes.
- Faults are grouped by calculator, kind and convention. The first of each group is announced on standard error as soon as its turn ends, and is the one that the report shows. Faults aren't shrunk.
- While it's being shrunk or run again, a pair is asked once more if one of the two calculators has a fault. If it meets another, those two are taken not to differ on it.
- Every calculator is asked the questions of a shrinking, except one that has had a fault of any kind on that convention. That's only asked when it's one of the two, or when a pair is run again. A fault after its input was closed belongs to no convention.
- A case counts as disagreed if it shrinks to any reported pair. If no two calculators' difference survives a restart, either on the case or on the pair that it shrank to, it counts as unrepeated.
- A pair that's already a finding is only run again for two more calculators if it doesn't yet show them differing. Their two rows are then replaced.
- A finding names its first case only if that survives the restarts too. Its later cases aren't run again.
- A rerun's answer is compared with the calculator's first answer to that case. If it had a fault on the case, that's the first that it gives in a rerun. A pair that's listed twice is two cases.
- Time for which the referee is suspended, as by Ctrl-Z, doesn't count toward a timeout, apart from its first 0.2 seconds.
- A calculator is killed if it's still running a second after its input is closed, which isn't a fault. Writing then, or exiting with an error, is one.
- Year fractions are compared exactly to 24 decimal places, and later digits are ignored, even with `--tolerance 0`. NaN, infinity, a fraction of 10^12 years or more, and a line of over 1 MiB are unreadable answers.
- Dates have years from 0000 to 9999, on the Gregorian calendar throughout.
- A case that's still being asked or shrunk when the run is interrupted is left out of the counts, including those of the known differences, and the findings. The faults that it met until then are listed.
- A known difference isn't run again, so an answer that a restart would change goes unnoticed there, unless the case is run again for another difference.
- In the `--known` and `--pairs` files, a `#` after leading spaces still begins a comment, but one after a word doesn't.
- In the `--known` file, a calculator called `*` is just a name.
- A date pattern has four digits for a year, and two for a month or a day. It has to match some date from 0000 to 9999, but needn't match one from `--from` to `--to`.
- `days=` takes a whole number of any size. `days=0` and `years=0` count as allowances, though they add nothing.
- A pair of mine that's outside the range is only named if its file has no bad line, even a later one.
- Only the first file that's refused is named. The `--known` files are checked before the `--pairs` files.
- A file that's given twice counts twice.
