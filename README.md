# Day Count Referee
Day Count Referee is a command for fixed-income analysts who keep several accrual calculators, such as an old version, a new one and a port to another language, and need to know where they disagree. It asks them all for the day count and the year fraction of many pairs of dates. When their answers differ, it shrinks the pair to a minimal one that still shows the difference, and reports that with every calculator's answer.

A *calculator* is any program that reads questions from standard input and writes an answer to each, as [Writing a calculator](#writing-a-calculator) describes. A *case* is one pair of dates, generated or your own, under one day-count convention.

## Comparing calculators
The sample calculator needs Python 3, and has three bugs if it's given `--legacy`. From the project's top folder, build the referee and compare the two versions:

    stet build -o tmp/referee
    tmp/referee --seed 1 old='python3 examples/calculator.py --legacy' new='python3 examples/calculator.py'

The report has a *finding* for each of the three bugs, and then counts the cases for each convention.

    Disagreement: 30/360-US 2023-02-28 2023-03-01
      old  3 days  0.008333333333333333
      new  1 day   0.002777777777777778
      shrunk from 143 cases, first 1900-02-28 to 2134-06-12

    Disagreement: 30E/360 2022-12-29 2022-12-31
      old  2 days  0.005555555555555556
      new  1 day   0.002777777777777778
      shrunk from 114 cases, first 2109-02-01 to 2110-07-31

    Disagreement: ACT/ACT-ISDA 2100-01-30 2100-01-31
      old  1 day  0.002732240437158459
      new  1 day  0.002739726027397249
      shrunk from 102 cases, first 2014-07-30 to 2100-11-01

    Convention    Cases  Agreed  Disagreed  Unrepeated  Refused  Faulted
    ACT/360        1000    1000          0           0        0        0
    ACT/365F       1000    1000          0           0        0        0
    ACT/ACT-ISDA   1000     898        102           0        0        0
    30/360-US      1000     857        143           0        0        0
    30E/360        1000     886        114           0        0        0

    3 minimal disagreements, 0 faults (seed 1)

A case counts as disagreed if it shrinks to any reported pair. If no difference survives a restart of the calculators, either on the case or on the pair that it shrank to, it counts as unrepeated. A calculator may refuse a question. Its refusal disagrees with another's answer, and a case that they all refuse counts as refused. If one crashes or otherwise fails, and the rest don't disagree, the case counts as faulted.

Give two or more calculators, each as `NAME=COMMAND`. A command is split into words as a shell would split it, but nothing is expanded. Ctrl-C prints the report so far.

| Option | Meaning | Default |
|-|-|-|
| `-c NAME` | A convention to try. It can be any word, and can be repeated | ACT/360, ACT/365F, ACT/ACT-ISDA, 30/360-US, 30E/360 |
| `--pairs FILE` | Your own pairs, which are asked first, as described below. It can be repeated | none |
| `-n N` | Generated pairs for each convention. With `--pairs`, it can be 0 | 1000 |
| `--from DATE`, `--to DATE` | The range of the dates, including your own | 1900-01-01 to 2199-12-31 |
| `--tolerance YEARS` | How far year fractions may differ, read to 24 decimal places. Days have to be equal | 1e-9 |
| `--known FILE` | Differences to set aside, as described below. It can be repeated | none |
| `--timeout TIME` | The time for one answer, including a calculator's start-up | 10s |
| `--seed N` | Repeats a run's pairs | random, and printed |

The exit code is 0 if the calculators agree or only have known differences, 1 if a disagreement is reported, and 2 for a wrong command line, a bad `--known` or `--pairs` file, or a calculator that can't be started. It's 3 if no disagreement is reported but the run is inconclusive: there was a fault, a disagreement didn't repeat, or a convention was never answered.

## Writing a calculator
Read a question from each line of standard input, write one line that begins with the question's number, and flush it. Exit with 0 when the input ends. Use standard error for anything else.

    17 ACT/360 2024-01-01 2024-03-31      the question: number, convention, start, end
    17 90 0.25                            an answer: number, days, year fraction
    17 error unknown convention           or a refusal

## When a calculator fails
A calculator that exits, times out, answers out of turn or writes anything else has a *fault*. It's restarted, and its faults are listed apart from the disagreements. A fault is shown with the last 2,000 bytes that the calculator wrote to standard error since it was last started.

It's also a fault if a case is run again after a restart, and the calculator's answer has changed: in its days, by more than the tolerance, or to or from a refusal. That holds even if the case still disagrees, or the calculator's own difference is known. It counts once for a calculator and a case, and the report quotes the first change, with no standard error. A case is *run again* only by the reruns made for that case, and not when a later case shrinks to the same pair.

If a calculator has a fault on each of a convention's first 10 cases, your own or generated, the referee gives up on it for that convention, and the report says so. Faults while shrinking or running again are listed, but neither they nor the answers there count toward this. It's still asked about the other conventions. The other calculators go on through every case, and those count as faulted unless they disagree. One answer or refusal among the 10 means that it's never given up on for that convention.

So ten pairs that crash a calculator, at the top of your first `--pairs` file, can hide a later difference. The run then never exits with 0. Put a pair that it answers first, to have the rest compared.

## What "minimal" means
One pair is smaller than another if it spans fewer days. Ties go to the dates that are nearer to month ends, and then to the start that's nearer to 2023-01-01, so a minimal pair lands in a leap year or a century year only when that matters. Each step proposes up to a few hundred smaller pairs, moving one date or both by days, months and years. A pair is minimal when none of its proposals disagrees between the two calculators that it was shrunk for. Not every smaller pair is tried, so one convention can have several minimal pairs.

A calculator is *steady* if a question always gets the same answer, refusal or fault from it. One that answers and then exits, or answers again, isn't steady.

A case is shrunk for every two calculators that differ on it, for as long as those two still differ. So steady calculators without faults get the pairs that each two of them would get alone. Each pair is reported once, with every calculator's answer. A case counts once in each finding that it leads to, and once in the table.

Two bugs between the same two calculators can still hide each other, if they're in the same convention. So run the referee again after a fix, or after listing the one that it found in `--known`.

## Trying your own pairs
Generated pairs seldom land on a bond's coupon periods. List those in a file, or the last report's pairs after a fix. examples/pairs.txt has:

    # 4.25% of 2054
    2024-05-15 2024-11-15
    2024-11-15 2025-05-15

    # 4% of 2030, which pays at month ends
    2024-08-31 2025-02-28
    2025-02-28 2025-08-31

With `-n 0`, they're asked alone:

    tmp/referee --seed 1 -n 0 --pairs examples/pairs.txt old='python3 examples/calculator.py --legacy' new='python3 examples/calculator.py'

The last period meets two of the sample's bugs, and the report begins like this.

    Disagreement: 30/360-US 2023-02-28 2023-03-01
      old  3 days  0.008333333333333333
      new  1 day   0.002777777777777778
      shrunk from 1 case, first 2025-02-28 to 2025-08-31

Your pairs come first, in order, with one file's after another's as on the command line. Each is asked for every convention before the next. One that's listed twice counts twice. They're counted, set aside and shrunk like the generated pairs, which follow and are the same for a seed as without `--pairs`.

A line has a start and an end, with spaces or tabs between them. It ends with LF, CR LF or a bare CR. Blank lines and those beginning with `#` are skipped. A file with no pairs is refused, even if another has some. So is a line that isn't two dates, or whose start is after its end, or that has a date outside `--from` to `--to`, and it's named by its file and its number there before any calculator starts.

## Setting known differences aside
List the differences that you know of in a file, to see the rest and to pass a run that has nothing new. examples/known.txt has the sample's three bugs:

    old 30/360-US start=*-02-last days=3 years=0.009
    old 30E/360 end=*-*-31 days=1 years=0.003
    old ACT/ACT-ISDA spans=1900-*-* years=0.003
    old ACT/ACT-ISDA spans=2100-*-* years=0.003

So this exits with 0:

    tmp/referee --seed 1 --known examples/known.txt old='python3 examples/calculator.py --legacy' new='python3 examples/calculator.py'

The report lists each line, with one file's after another's as on the command line. Each has the cases on which it covered a difference, or `never seen`, and the table gains a `Known` column.

    Known: old 30/360-US start=*-02-last days=3 years=0.009
      143 cases, first 30/360-US 1900-02-28 2134-06-12
    ...
    Only known differences, in 359 cases (seed 1)

A line has a calculator, a convention or `*` for any, and then terms in any order, each once at most. It needs at least one allowance, and all of its conditions have to hold.

| Term | Kind | Meaning |
|-|-|-|
| `start=P`, `end=P` | condition | That date matches P |
| `spans=P` | condition | Some date from the start to the end, both included, matches P |
| `days=N` | allowance | The days may differ by up to N. Otherwise they have to be equal |
| `years=Y` | allowance | The fractions may differ by up to Y, which is read like `--tolerance`. A gap within the tolerance is always allowed |
| `refused` | allowance | This calculator may refuse where the other answers. Nothing else covers a refusal |

P is written as a date, but any part may be `*`, and the day may be `last`. N and Y may be `any`. Lines end as in a `--pairs` file. Blank lines and those beginning with `#` are skipped. A line may name a calculator or a convention that isn't in the run. A bad line, such as one with a negative allowance or a P that no real date matches, is named by its file and its number there before any calculator starts.

A difference between two calculators is known if one line names either of them and covers all of it. Lines are never added together. A known difference isn't shrunk, and counts as no difference while another is shrunk or run again. A case counts as known if some calculators differ on it, every such difference is known, and every calculator replied without a fault, even a late one. A line counts a case however the table does, and several lines can count the same one.

Take care with two things, since both exit with 0:
- A known line doesn't say which calculator is wrong. A line that names old also sets the same bug aside in new, so remove it once old is fixed.
- `refused` can pass a calculator that refuses everything, with no two answers compared. Give such a line a convention and conditions, and look at its count.

## What's proved, and what's only tested
A *reply* is a calculator's answer, refusal or fault for one question. A difference is *new* if it's beyond the tolerance and isn't known.

### Proved
The proofs start from your options, your known lines and the replies as the referee has read them, and stop before the report is written.

- **Dates.** The validity function is right for any year, month and day. Every question is about calendar dates from `--from` to `--to`, whether it was your own, generated, shrunk or run again.
- **The conclusion.** A run only exits with 0 if every calculator answered or refused every question, with no new difference and no fault listed. It only says that the calculators agree if there was no known difference either. A case that they all refused doesn't prevent that, even if it's your own, as long as each convention has some case that was answered.
- **Your own pairs.** If the files are accepted, each of their lines that isn't blank or a comment is read as its two dates. A run that exits with 0 has asked each of those pairs, for every convention of the run.
- **Known differences.** A difference between two calculators is known exactly when one line names either of them, fits the convention and the dates, and allows all of the difference. That includes matching the date patterns.
- **Counts.** A case is counted once. It's agreed exactly when every calculator answered, with the same days, and with every two fractions within the tolerance. It's known exactly when every calculator answered or refused, some differ, and no difference is new. So a case on which a calculator had a fault, or had been given up on, is never agreed or known.
- **Shrinking.** Each step proposes only strictly smaller pairs, and never a longer one. Shrinking ends, provided that each question gets a reply. It only moves to a proposal that it's told disagrees, and only stops when it's told that none does.
- **Findings.** The replies in every finding have a new difference.
- **Faults.** It's a fault if a calculator exits, or writes more after its answer, while a question is open. Later output never undoes a fault. A reply that's a fault is logged under that calculator's name, and the calculator is restarted before its next question.
- **Changed answers.** Each time a case is run again, a calculator is charged with a fault exactly when its answer differs from the one kept for that case, and it isn't marked as charged already.

### Checked on every run
A finding only names a pair once it has disagreed three more times, each after all the calculators were restarted. It's proved that this check is made, for the minimal pair and for the first case. The finding's other cases aren't run again. The three runs only have to disagree, and needn't give the same answers, so a calculator that answers at random can pass the check, though a changed answer to the case is then listed as its fault.

### Only tested
- **Input and output.** The command line, the `--known` files and the calculators' lines are read rightly, and the `--pairs` files are opened. The questions and the report are written rightly, and Ctrl-C prints the report so far.
- **The conclusion.** All `-n` generated pairs are asked.
- **Your own pairs.** The right lines are skipped or called bad, with the right numbers. The pairs are asked in order, a repeated one counts twice, and none is left out of a run whose exit code isn't 0.
- **Known differences.** Each line has the right count and first case.
- **Counts.** A late fault, such as a second answer, moves its case to Faulted.
- **Shrinking.** It's told rightly, from the calculators' replies, whether a proposal disagrees. The proposals are enough to reach a simple pair.
- **Findings.** Every two steady calculators with a new difference get a finding that shows it. Its pair is the minimal one, and its cases are counted rightly.
- **Faults.** Timeouts are noticed, and so are faults after a calculator's input is closed. A calculator is given up on as described above, and its standard error is kept. The real processes are started, stopped and listened to.
- **Changed answers.** The kept answers are the first ones, the marks last for just that case, and the fault reaches the report.

### Running the checks
`stet prove --thorough` proves the claims, and `stet test --thorough --scripts` runs the tests. Those in src/command/ run the whole command on the calculators in src/simulated/, with a file for each subject. Some compare it with a plain model, on two to five calculators with generated quirks, known differences and files of pairs. The scripts in test/ run real processes.
