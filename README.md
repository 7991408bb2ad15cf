# Day Count Referee
Runs several accrual calculators side by side on generated pairs of dates, and shrinks each disagreement to a minimal pair.

    stet build -o tmp/referee
    tmp/referee --seed 1 old='python3 examples/calculator.py --legacy' new='python3 examples/calculator.py'

That finds the sample's three bugs. The report begins like this, and ends with a count of the cases for each convention.

    Disagreement: 30/360-US 2023-02-28 2023-03-01
      old  3 days  0.008333333333333333
      new  1 day   0.002777777777777778
      shrunk from 143 cases, first 1900-02-28 to 2134-06-12

Give two or more calculators, each as `NAME=COMMAND`. A command is split into words as a shell would split it, but nothing is expanded. Ctrl-C prints the report so far.

| Option | Meaning | Default |
|-|-|-|
| `-c NAME` | A convention to try. It can be any word, and can be repeated | ACT/360, ACT/365F, ACT/ACT-ISDA, 30/360-US, 30E/360 |
| `-n N` | Pairs for each convention | 1000 |
| `--from DATE`, `--to DATE` | The range of the dates | 1900-01-01 to 2199-12-31 |
| `--tolerance YEARS` | How far year fractions may differ. Days have to be equal | 1e-9 |
| `--timeout TIME` | The time for one answer, including a calculator's start-up | 10s |
| `--seed N` | Repeats a run's pairs | random, and printed |

The exit code is 0 if the calculators agree, 1 if a disagreement is reported, and 2 for a wrong command line or a calculator that can't be started. It's 3 if no disagreement is reported but the run is inconclusive: there was a fault, a disagreement didn't repeat, or a convention was never answered.

## Writing a calculator
Read a question from each line of standard input, write one line that begins with the question's number, and flush it. Exit with 0 when the input ends. Use standard error for anything else.

    17 ACT/360 2024-01-01 2024-03-31      the question: number, convention, start, end
    17 90 0.25                            an answer: number, days, year fraction
    17 error unknown convention           or a refusal

A calculator that exits, times out, answers out of turn or writes anything else has a *fault*. It's restarted, and its faults are listed apart from the disagreements.

## What "minimal" means
One pair is smaller than another if it spans fewer days. Ties go to the dates that are nearer to month ends, and then to the start that's nearer to 2023-01-01, so a minimal pair lands in a leap year or a century year only when that matters. Each step proposes up to a few hundred smaller pairs, moving one date or both by days, months and years. A pair is minimal when none of its proposals disagrees. Not every smaller pair is tried.

## What's proved, and what isn't
Proved:
- The validity function is right for any year, month and day. Every generated or proposed date is a calendar date in the chosen range.
- Each shrinking step proposes only strictly smaller pairs, and never a longer one. Shrinking ends, provided that each question gets a reply or a timeout.
- Replies are judged to agree exactly when every calculator answered, all with the same days, and with every two fractions within the tolerance. So a reply that's a fault never agrees.
- While a question is open, a calculator's exit is a fault, and so is any output after its answer. Later output never undoes a fault.

Checked on every run: a pair is only reported once it has disagreed three more times, each on freshly started calculators. The answers shown are from the last of those. A calculator that answers at random could still pass that check by chance.

Only tested: writing and reading the lines, timeouts and restarts, catching a second answer that arrives late, that shrinking reaches a minimal pair, the counts and the report.
