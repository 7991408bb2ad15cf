# Reviews

## 2027-01-07, at b46d014
One bug, a small one, and seven things for the owner to decide.

### What was tried
Everything ran on the built program, with real processes.
- 150 random runs of two to four steady calculators, with `--pairs` and `--known` files, against a separate checker. The table, the exit code and the range were right every time, and every two calculators with a new difference had a reported pair.
- Realistic differences: rounding, 32-bit floats, daylight saving, a 16-bit day count, 1900 as a leap year, a missing holiday and a bad cache.
- Calculators that crash or hang on some dates, exit after each answer, write a negative question number, ignore SIGTERM, leave a daemon behind, or are replaced during the run.
- Files of pairs with a byte order mark, CR LF, other encodings or a last line cut short. Also a link, a folder, a slow pipe, a file emptied during the run, the referee's own report piped back in, and 100,000 pairs that mostly disagree (26 s).
- Ctrl-C at a terminal, `nohup`, a full disk, a repeated convention, and extreme dates, seeds and tolerances.

### Bug: a changed answer isn't listed as a fault if the case still disagrees
**Input.** Copy examples/calculator.py to cached.py, and give it a cache that forgets the convention. Put `seen = {}` before its loop, and `days, years = seen.setdefault((start, end), (days, years))` before it prints an answer.

    echo '2025-02-28 2025-08-31' > one.txt
    tmp/main -n 0 --pairs one.txt -c ACT/360 -c 30/360-US old='python3 cached.py --legacy' new='python3 examples/calculator.py'

For that case under 30/360-US, `old` first answers 184 days, from its cache. The case is then run again three times, and `old` answers 183 each time.

**Right answer.** The report has `Fault: old changed its answer after a restart`. NOTES.md says: "If a case is run again and a calculator's answer has changed, that's listed as the calculator's fault."

**What it did.** It reported the February disagreement, with `first 2025-02-28 to 2025-08-31`, and ended with `1 minimal disagreement, 0 faults`. Nothing tells the analyst of the cache's bug.

The same happens to a calculator that gives another answer after every restart:

    tmp/main --seed 1 -n 1 -c A a="sh -c 'while read n q; do echo \$n \$\$ 0; done'" b="sh -c 'while read n q; do echo \$n 1 0; done'"

That ends with `0 faults`, and so does a run in which such a calculator is a third one, covered by `days=any`, beside two steady ones that differ. NOTES.md rules that out too: "If a case is run again for another difference, a changed answer is a fault".

### For the owner to decide
Each of these was seen, and keeps to README.md and NOTES.md. The first four exit with 0.
1. **A second `--pairs` drops the first file, with no warning.** With the sample's old and new calculators, `-n 0 --pairs examples/pairs.txt --pairs other.txt` says "The calculators agree" if other.txt has only `2024-05-15 2024-11-15`. The first file alone has two disagreements. `-c` can be repeated, so an analyst with two books may well try this. Should both files be read, or the command be refused?
2. **A pair of yours that every calculator refuses doesn't stop "The calculators agree".** With a file whose only pair both refused, and 1,000 generated pairs, the only sign was a 3 under Refused, which also counted two generated cases. Should the run name such a pair, or be inconclusive?
3. **A known line can hide a calculator that's unsteady.** Known differences aren't run again. So with `c A days=any`, a calculator whose days change at every restart gets "Only known differences".
4. **A failure that comes over a second after the input is closed is never heard.** A calculator that would exit with 1 after 1.5 s is killed first, and the run says that the calculators agree. Should the report say that it was killed?
5. **A calculator with a bad cache makes a run take minutes.** Each unrepeated case restarts every calculator twice. A correct calculator with the cache above, at the defaults and `--seed 1`, was stopped after 400 s and 4,400 restarts, at pair 791 of 1,000. All four of its groups of faults had been announced by the second pair. The sample's own run takes about 4 s. Should the referee give up on such a calculator too?
6. **One bug can fill the report.** "Minimal" only goes by the proposals. Two business-day calculators, one of which left out Good Friday, gave 220 findings in 2 minutes. All were one day long. A daylight-saving bug gave 114.
7. **A pair of yours outside `--from` to `--to` stops the run,** with exit code 2 and its line's number. This is the open question in NOTES.md. No pair is lost, but widening the range changes a seed's generated pairs.
