# Reviews

## 2027-01-07, at b46d014
One bug, a small one, and seven things for the owner to decide.

### What was tried
Everything ran on the built program, with real processes.
- 150 random runs of two to four steady calculators, with `--pairs` and `--known` files, against a separate checker. The table, the exit code and the range were right every time, and every two calculators with a new difference had a reported pair.
- Realistic differences: rounding, 32-bit floats, daylight saving, a 16-bit day count, 1900 as a leap year, a missing holiday and a bad cache.
- Calculators that crash or hang on some dates, exit after each answer, write a negative question number, ignore SIGTERM, leave a daemon behind, or are replaced during the run.
- Files of pairs with a byte order mark, CR LF, other encodings or a last line cut short. Also a link, a folder, a slow pipe, a file emptied during the run, the referee's own report piped back in, and 100,000 pairs that mostly disagree (26 s).
- Ctrl-C at a terminal, `nohup`, a full disk, a repeated convention, and extreme dates, seeds and tolerances.

### Bug: a changed answer isn't listed as a fault if the case still disagrees
**Input.** Copy examples/calculator.py to cached.py, and give it a cache that forgets the convention. Put `seen = {}` before its loop, and `days, years = seen.setdefault((start, end), (days, years))` before it prints an answer.

    echo '2025-02-28 2025-08-31' > one.txt
    tmp/main -n 0 --pairs one.txt -c ACT/360 -c 30/360-US old='python3 cached.py --legacy' new='python3 examples/calculator.py'

For that case under 30/360-US, `old` first answers 184 days, from its cache. The case is then run again three times, and `old` answers 183 each time.

**Right answer.** The report has `Fault: old changed its answer after a restart`. NOTES.md says: "If a case is run again and a calculator's answer has changed, that's listed as the calculator's fault."

**What it did.** It reported the February disagreement, with `first 2025-02-28 to 2025-08-31`, and ended with `1 minimal disagreement, 0 faults`. Nothing tells the analyst of the cache's bug.

The same happens to a calculator that gives another answer after every restart:

    tmp/main --seed 1 -n 1 -c A a="sh -c 'while read n q; do echo \$n \$\$ 0; done'" b="sh -c 'while read n q; do echo \$n 1 0; done'"

That ends with `0 faults`, and so does a run in which such a calculator is a third one, covered by `days=any`, beside two steady ones that differ. NOTES.md rules that out too: "If a case is run again for another difference, a changed answer is a fault".

### For the owner to decide
Each of these was seen, and keeps to README.md and NOTES.md. The first four exit with 0.
1. **A second `--pairs` drops the first file, with no warning.** With the sample's old and new calculators, `-n 0 --pairs examples/pairs.txt --pairs other.txt` says "The calculators agree" if other.txt has only `2024-05-15 2024-11-15`. The first file alone has two disagreements. `-c` can be repeated, so an analyst with two books may well try this. Should both files be read, or the command be refused?
2. **A pair of yours that every calculator refuses doesn't stop "The calculators agree".** With a file whose only pair both refused, and 1,000 generated pairs, the only sign was a 3 under Refused, which also counted two generated cases. Should the run name such a pair, or be inconclusive?
3. **A known line can hide a calculator that's unsteady.** Known differences aren't run again. So with `c A days=any`, a calculator whose days change at every restart gets "Only known differences".
4. **A failure that comes over a second after the input is closed is never heard.** A calculator that would exit with 1 after 1.5 s is killed first, and the run says that the calculators agree. Should the report say that it was killed?
5. **A calculator with a bad cache makes a run take minutes.** Each unrepeated case restarts every calculator twice. A correct calculator with the cache above, at the defaults and `--seed 1`, was stopped after 400 s and 4,400 restarts, at pair 791 of 1,000. All four of its groups of faults had been announced by the second pair. The sample's own run takes about 4 s. Should the referee give up on such a calculator too?
6. **One bug can fill the report.** "Minimal" only goes by the proposals. Two business-day calculators, one of which left out Good Friday, gave 220 findings in 2 minutes. All were one day long. A daylight-saving bug gave 114.
7. **A pair of yours outside `--from` to `--to` stops the run,** with exit code 2 and its line's number. This is the open question in NOTES.md. No pair is lost, but widening the range changes a seed's generated pairs.

## 2027-01-07, at 4867074
A second look, where the review above didn't go. Two more bugs, and five more things for the owner to decide. Neither bug makes a run exit with 0. The code hasn't changed since that review, so its findings still stand.

### What was tried
Everything ran on the built program, with real processes.
- Giving up, where it meets shrinking, a third calculator and the order of a `--pairs` file. What a fault shows of standard error.
- Answers with odd numbers, huge exponents, control characters, and lines of 1 MiB and a byte more.
- Shrinking with `--tolerance 0` or a wide one, with ranges that leave out 2023, with refusals, crashes or hangs on some dates, and with eight calculators that nearly all differ (6 s).
- A `--known` file with a byte order mark, and one of 20,000 lines (6 s). Dates in other forms, and odd spaces, in a `--pairs` file.
- The calculators' environment, closed or full standard streams, an ignored SIGCHLD, few file descriptors, suspending or killing the referee, a referee inside a calculator, and extreme timeouts.
- Two million cases, which took 53 s and 14 MB.

### Bug 1: adding a third calculator can hide a difference between the other two
**Input.** Copy examples/calculator.py to port.py, and give it two bugs. Put `assert end < "2100"` after the line that splits the question, and print `days + (start[5:] == "02-29")` in place of `days`. It's steady: a pair always gets the same answer, or always crashes it.

    tmp/main --seed 1 -c 30E/360 new='python3 examples/calculator.py' port='python3 port.py'
    tmp/main --seed 1 -c 30E/360 old='python3 examples/calculator.py --legacy' new='python3 examples/calculator.py' port='python3 port.py'

**Right answer.** The first run reports `30E/360 2024-02-29 2024-02-29`, from 43 cases, and port answers 604 of the 1,000. So the second should have a pair on which new and port differ too. Rule 7 in NOTES.md promises that "whatever other calculators are in the run".

**What it did.** The second run has only old's bug, and `Given up: port on 30E/360, after 10 faults`. Port was asked just one of the 1,000 cases, and nothing shows that it ever gives a wrong answer. With all five conventions, port was given up on in 4 of the seeds from 1 to 40.

Two rules meet here. README.md says that questions asked while shrinking count toward giving up, and the program keeps to that. If rule 7 is only meant for calculators that never have a fault, then it's the rule that has to say so.

### Bug 2: a crash's message is lost if it's written soon after an answer
**Input.** Copy examples/calculator.py to audit.py, and end its loop with `if start == "2024-11-15": raise OSError("audit log is full")`. Copy it to slow.py too, and have that sleep for 2 ms before each answer.

    tmp/main -n 0 --pairs examples/pairs.txt -c ACT/360 a='python3 audit.py' b='python3 slow.py'

**Right answer.** The fault is shown with Python's traceback. NOTES.md says that a fault is shown "with the last 2,000 bytes of that calculator's standard error".

**What it did.** In 20 runs of 20, the report said that a crashed with `exit code 1`, and had none of its standard error. The message wasn't printed anywhere else. With examples/calculator.py as b, the traceback was shown, but in 3 runs of 20 its first lines were missing.

The same happens to a calculator that writes a warning as it starts, answers one question, and exits at the next. A test in src/panel.tests expects that much, so it and NOTES.md are at odds.

### For the owner to decide
Each of these was seen, and keeps to README.md and NOTES.md. The first three exit with 0.
1. **A known line can pass a calculator that has stopped working.** With `old * refused`, an old that said `error licence expired` to everything got "Only known differences, in 5,000 cases". No two answers were compared. Should each convention need one case on which they were?
2. **A known line doesn't say which calculator is wrong.** With `--legacy` moved from old to new, examples/known.txt still passes the run, though its lines all name old. So once old is fixed, a line that's left in the file hides the same bug in new.
3. **A comment can swallow pairs that end in a bare CR.** A book with old Mac line ends and a comment at its top was joined by `cat` to an ordinary one. Its disagreeing pair was skipped with the comment, and the run said "The calculators agree". Should a CR inside a line make it a bad line?
4. **The order of your pairs can decide whether a difference is found.** A file with ten periods that crash port.py, and then `2024-02-29 2024-08-31`, gives up on port and exits with 3. Reversed, it reports the disagreement. A book in order of bonds can easily begin with ten such periods.
5. **A calculator that can't be restarted loses its disagreements.** One that holds a lock, and takes 1.5 s to release it after its input ends, was killed at the first rerun and never started again. The run had 99 faults and one unrepeated case, whose differing answers aren't shown. Without the lock, it has two findings. Should the report show an unrepeated case's answers?
