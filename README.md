# Day Count Referee
Runs several accrual calculators side by side on generated pairs of dates, and shrinks each disagreement to a minimal pair.

    stet build -o tmp/referee
    tmp/referee --seed 1 old='python3 examples/calculator.py --legacy' new='python3 examples/calculator.py'

That finds the sample's three bugs. The report begins like this, and ends with a count of the cases for each convention.

    Disagreement: 30/360-US 2023-02-28 2023-03-01
      old  3 days  0.008333333333333333
      new  1 day   0.002777777777777778
      shrunk from 143 cases, first 1900-02-28 to 2134-06-12

Give two or more calculators, each as `NAME=COMMAND`. A command is split into words as a shell would split it, but nothing is expanded. Ctrl-C prints the report so far.

| Option | Meaning | Default |
|-|-|-|
| `-c NAME` | A convention to try. It can be any word, and can be repeated | ACT/360, ACT/365F, ACT/ACT-ISDA, 30/360-US, 30E/360 |
| `--pairs FILE` | Your own pairs, which are asked first, as described below. It can be repeated | none |
| `-n N` | Generated pairs for each convention. With `--pairs`, it can be 0 | 1000 |
| `--from DATE`, `--to DATE` | The range of the dates, including your own | 1900-01-01 to 2199-12-31 |
| `--tolerance YEARS` | How far year fractions may differ, read to 24 decimal places. Days have to be equal | 1e-9 |
| `--known FILE` | Differences to set aside, as described below. It can be repeated | none |
| `--timeout TIME` | The time for one answer, including a calculator's start-up | 10s |
| `--seed N` | Repeats a run's pairs | random, and printed |

A refusal disagrees with an answer, unless that's known, and a case that every calculator refuses counts as refused. A case counts as disagreed if it shrinks to any reported pair. If no difference survives a restart, either on the case or on the pair that it shrank to, it counts as unrepeated.

The exit code is 0 if the calculators agree or only have known differences, 1 if a disagreement is reported, and 2 for a wrong command line, a bad `--known` or `--pairs` file, or a calculator that can't be started. It's 3 if no disagreement is reported but the run is inconclusive: there was a fault, a disagreement didn't repeat, or a convention was never answered.

## Trying your own pairs
Generated pairs seldom land on a bond's coupon periods. List those in a file, or the last report's pairs after a fix. examples/pairs.txt has:

    # 4.25% of 2054
    2024-05-15 2024-11-15
    2024-11-15 2025-05-15

    # 4% of 2030, which pays at month ends
    2024-08-31 2025-02-28
    2025-02-28 2025-08-31

With `-n 0`, they're asked alone:

    tmp/referee --seed 1 -n 0 --pairs examples/pairs.txt old='python3 examples/calculator.py --legacy' new='python3 examples/calculator.py'

The last period meets two of the sample's bugs, and the report begins like this.

    Disagreement: 30/360-US 2023-02-28 2023-03-01
      old  3 days  0.008333333333333333
      new  1 day   0.002777777777777778
      shrunk from 1 case, first 2025-02-28 to 2025-08-31

Your pairs come first, in order, with one file's after another's as on the command line. Each is asked for every convention before the next. One that's listed twice counts twice. They're counted, set aside and shrunk like the generated pairs, which follow and are the same for a seed as without `--pairs`.

A line has a start and an end, with spaces or tabs between them. It ends with LF, CR LF or a bare CR. Blank lines and those beginning with `#` are skipped. A file with no pairs is refused, even if another has some. So is a line that isn't two dates, or whose start is after its end, or that has a date outside `--from` to `--to`, and it's named by its file and its number there before any calculator starts.

## Setting known differences aside
List the differences that you know of in a file, to see the rest and to pass a run that has nothing new. examples/known.txt has the sample's three bugs:

    old 30/360-US start=*-02-last days=3 years=0.009
    old 30E/360 end=*-*-31 days=1 years=0.003
    old ACT/ACT-ISDA spans=1900-*-* years=0.003
    old ACT/ACT-ISDA spans=2100-*-* years=0.003

So this exits with 0:

    tmp/referee --seed 1 --known examples/known.txt old='python3 examples/calculator.py --legacy' new='python3 examples/calculator.py'

The report lists each line, with one file's after another's as on the command line. Each has the cases on which it covered a difference, or `never seen`, and the table gains a `Known` column.

    Known: old 30/360-US start=*-02-last days=3 years=0.009
      143 cases, first 30/360-US 1900-02-28 2134-06-12
    ...
    Only known differences, in 359 cases (seed 1)

A line has a calculator, a convention or `*` for any, and then terms in any order, each once at most. It needs at least one allowance, and all of its conditions have to hold.

| Term | Kind | Meaning |
|-|-|-|
| `start=P`, `end=P` | condition | That date matches P |
| `spans=P` | condition | Some date from the start to the end, both included, matches P |
| `days=N` | allowance | The days may differ by up to N. Otherwise they have to be equal |
| `years=Y` | allowance | The fractions may differ by up to Y, which is read like `--tolerance`. A gap within the tolerance is always allowed |
| `refused` | allowance | This calculator may refuse where the other answers. Nothing else covers a refusal |

P is written as a date, but any part may be `*`, and the day may be `last`. N and Y may be `any`. Lines end as in a `--pairs` file. Blank lines and those beginning with `#` are skipped. A line may name a calculator or a convention that isn't in the run. A bad line, such as one with a negative allowance or a P that no real date matches, is named by its file and its number there before any calculator starts.

A difference between two calculators is known if one line names either of them and covers all of it. Lines are never added together. A known difference isn't shrunk, and counts as no difference while another is shrunk or run again. A case counts as known if some calculators differ on it, every such difference is known, and every calculator replied without a fault, even a late one. A line counts a case however the table does, and several lines can count the same one.

Take care with two things, since both exit with 0:
- A known line doesn't say which calculator is wrong. A line that names old also sets the same bug aside in new, so remove it once old is fixed.
- `refused` can pass a calculator that refuses everything, with no two answers compared. Give such a line a convention and conditions, and look at its count.

## Writing a calculator
Read a question from each line of standard input, write one line that begins with the question's number, and flush it. Exit with 0 when the input ends. Use standard error for anything else.

    17 ACT/360 2024-01-01 2024-03-31      the question: number, convention, start, end
    17 90 0.25                            an answer: number, days, year fraction
    17 error unknown convention           or a refusal

A calculator that exits, times out, answers out of turn or writes anything else has a *fault*. It's restarted, and its faults are listed apart from the disagreements. A fault is shown with the last 2,000 bytes that the calculator wrote to standard error since it was last started.

It's also a fault if a case is run again after a restart, and the calculator's answer has changed: in its days, by more than the tolerance, or to or from a refusal. That holds even if the case still disagrees, or the calculator's own difference is known. It counts once for a calculator and a case, and the report quotes the first change, with no standard error.

If it has a fault on each of a convention's first 10 cases, your own or generated, the referee gives up on it for that convention, and the report says so. Faults while shrinking or running again are listed, but neither they nor the answers there count toward this. It's still asked about the other conventions. The other calculators go on through every case, and those count as faulted unless they disagree. One answer or refusal among the 10 means that it's never given up on for that convention.

So ten pairs that crash a calculator, at the top of your first file, can hide a later difference. The run then never exits with 0. Put a pair that it answers first, to have the rest compared.

## What "minimal" means
One pair is smaller than another if it spans fewer days. Ties go to the dates that are nearer to month ends, and then to the start that's nearer to 2023-01-01, so a minimal pair lands in a leap year or a century year only when that matters. Each step proposes up to a few hundred smaller pairs, moving one date or both by days, months and years. A pair is minimal when none of its proposals disagrees between the two calculators that it was shrunk for. Not every smaller pair is tried, so one convention can have several minimal pairs.

A case is shrunk for every two calculators that differ on it, for as long as those two still differ. So steady calculators without faults get the pairs that each two of them would get alone. Each pair is reported once, with every calculator's answer. A case counts once in each finding that it leads to, and once in the table.

Two bugs between the same two calculators can still hide each other, if they're in the same convention. So run the referee again after a fix, or after listing the one that it found in `--known`.

## What's proved, and what isn't
A *reply* is a calculator's answer, refusal or fault for one question. A difference is *new* if it's beyond the tolerance and isn't known.

The proofs start from your options, your known lines and the replies as the referee has read them, and stop before the report is written. So these are only tested, for every rule below: reading the command line and the `--known` files, opening the `--pairs` files, writing the questions, reading the calculators' lines, and the report's text.

Proved:
- **Dates.** The validity function is right for any year, month and day. Every question is about calendar dates from `--from` to `--to`, whether it was your own, generated, shrunk or run again.
- **The conclusion.** A run only exits with 0 if every calculator answered or refused every question, with no new difference and no fault listed. It only says that the calculators agree if there was no known difference either. A case that they all refused doesn't prevent that, even if it's your own, as long as each convention has some case that was answered. It's only tested that all `-n` generated pairs are asked.
- **Your own pairs.** If the files are accepted, each of their lines that isn't blank or a comment is read as its two dates. A run that exits with 0 has asked each of those pairs, for every convention of the run. The rest is only tested: which lines are skipped or called bad, their numbers, the order of the questions, counting a repeated pair twice, and that none is left out of a run with another exit code.
- **Known differences.** A difference between two calculators is known exactly when one line names either of them, fits the convention and the dates, and allows all of the difference. That includes matching the date patterns. Each line's count and first case are only tested.
- **Counts.** A case is counted once. It's agreed exactly when every calculator answered, with the same days, and with every two fractions within the tolerance. It's known exactly when every calculator answered or refused, some differ, and no difference is new. So a case on which a calculator had a fault, or had been given up on, is never agreed or known. It's only tested that a late fault, such as a second answer, then moves its case to Faulted.
- **Shrinking.** Each step proposes only strictly smaller pairs, and never a longer one. Shrinking ends, provided that each question gets a reply. It only moves to a proposal that it's told disagrees, and only stops when it's told that none does. It's only tested that it's told this rightly from the calculators' replies, and that the proposals are enough to reach a simple pair. A proposal gets a second try if one of the two calculators has a fault on it, and after another fault it's taken not to disagree.
- **Findings.** The replies in every finding have a new difference. It's only tested that every two steady calculators with a new difference get a finding that shows it, that its pair is the minimal one, and that its cases are counted rightly.
- **Faults.** It's a fault if a calculator exits, or writes more after its answer, while a question is open. Later output never undoes a fault. A reply that's a fault is logged under that calculator's name, and the calculator is restarted before its next question. The rest is only tested: timeouts, faults after its input is closed, giving up on it, keeping its standard error, and starting, stopping and listening to the real processes.
- **Changed answers.** Each time a case is run again, a calculator is charged with a fault exactly when its answer differs from the one kept for that case, and it isn't marked as charged already. It's only tested that the kept answers are the first ones, that the marks last for just that case, and that the fault reaches the report.

Checked on every run: a finding only names a pair once it has disagreed three more times, each after all the calculators were restarted. It's proved that this check is made, for the minimal pair and for the first case. The finding's other cases aren't run again. If two more calculators shrink to the same pair, it's only run again if it doesn't yet show them differing. The three runs only have to disagree, and needn't give the same answers, so a calculator that answers at random can pass the check, though a changed answer to the case is then listed as its fault.

Ctrl-C is only tested too. The tests compare the whole command with a plain model, on two to five simulated calculators with generated quirks, known differences and files of pairs. The scripts in test/ run real processes.
