# Day Count Referee
Runs several accrual calculators side by side on generated pairs of dates, and shrinks each disagreement to a minimal pair.

    stet build -o tmp/referee
    tmp/referee --seed 1 old='python3 examples/calculator.py --legacy' new='python3 examples/calculator.py'

That finds the sample's three bugs. The report begins like this, and ends with a count of the cases for each convention.

    Disagreement: 30/360-US 2023-02-28 2023-03-01
      old  3 days  0.008333333333333333
      new  1 day   0.002777777777777778
      shrunk from 143 cases, first 1900-02-28 to 2134-06-12

Give two or more calculators, each as `NAME=COMMAND`. A command is split into words as a shell would split it, but nothing is expanded. Ctrl-C prints the report so far.

| Option | Meaning | Default |
|-|-|-|
| `-c NAME` | A convention to try. It can be any word, and can be repeated | ACT/360, ACT/365F, ACT/ACT-ISDA, 30/360-US, 30E/360 |
| `-n N` | Pairs for each convention | 1000 |
| `--from DATE`, `--to DATE` | The range of the dates | 1900-01-01 to 2199-12-31 |
| `--tolerance YEARS` | How far year fractions may differ, read to 24 decimal places. Days have to be equal | 1e-9 |
| `--timeout TIME` | The time for one answer, including a calculator's start-up | 10s |
| `--seed N` | Repeats a run's pairs | random, and printed |

The exit code is 0 if the calculators agree, 1 if a disagreement is reported, and 2 for a wrong command line or a calculator that can't be started. It's 3 if no disagreement is reported but the run is inconclusive: there was a fault, a disagreement didn't repeat, or a convention was never answered.

## Writing a calculator
Read a question from each line of standard input, write one line that begins with the question's number, and flush it. Exit with 0 when the input ends. Use standard error for anything else.

    17 ACT/360 2024-01-01 2024-03-31      the question: number, convention, start, end
    17 90 0.25                            an answer: number, days, year fraction
    17 error unknown convention           or a refusal

A calculator that exits, times out, answers out of turn or writes anything else has a *fault*. It's restarted, and its faults are listed apart from the disagreements.

If it has a fault on each of the first 10 questions that it's asked about a convention, the referee gives up on it for that convention, and the report says so. Questions asked while shrinking or running again count too. It's still asked about the other conventions. The other calculators go on through every case, and those count as faulted unless they disagree. One answer or refusal among the 10 means that it's never given up on for that convention.

## What "minimal" means
One pair is smaller than another if it spans fewer days. Ties go to the dates that are nearer to month ends, and then to the start that's nearer to 2023-01-01, so a minimal pair lands in a leap year or a century year only when that matters. Each step proposes up to a few hundred smaller pairs, moving one date or both by days, months and years. A pair is minimal when none of its proposals disagrees between the two calculators that it was shrunk for. Not every smaller pair is tried.

A case is shrunk for every two calculators that differ on it, for as long as those two still differ. So steady calculators without faults get the pairs that each two of them would get alone. Each pair is reported once, with every calculator's answer. A case counts once in each finding that it leads to, and once in the table.

Two bugs between the same two calculators can still hide each other, if they're in the same convention. So run the referee again after a fix.

## What's proved, and what isn't
A *reply* is what the referee makes of one calculator's output for one question: an answer, a refusal or a fault. A calculator that's been given up on has none. The proofs about findings and counts start from the replies, and stop before the report is written.

Proved:
- **Dates.** The validity function is right for any year, month and day. Every question is about calendar dates from `--from` to `--to`, whether it was generated, shrunk or run again. Writing the dates into its line is only tested.
- **Shrinking.** Each step proposes only strictly smaller pairs, and never a longer one. Shrinking ends, provided that each question gets a reply or a timeout. It only moves to a pair that was taken to disagree, and only stops when each proposal has been taken not to. A proposal is asked once more if one of the two calculators had a fault. It's only tested that earlier proposals are remembered rightly, that the proposals are enough to reach a simple pair, and that this is the pair that's reported.
- **Findings.** The replies kept for a finding disagree, by your `--tolerance`. A case that disagreed is shrunk for every two calculators that differ on it, and if that leads to a finding, those two differ in it then. It's only tested that steady calculators always get such a finding, that it still shows their difference in the report, and that its cases are counted rightly.
- **Counts.** A case is counted once, by all of the calculators' replies. It's counted as agreed exactly when every calculator answered, with the same days, and with every two fractions within the tolerance. So a fault never agrees, and nor does a calculator that wasn't asked. A second answer, however late, or a fault while a calculator sits out, then moves its case to the faulted ones. That's only tested, as is the rule that no case is skipped.
- **The conclusion.** The run only concludes that the calculators agree, with exit code 0, if every calculator replied to every question without a fault or a disagreement, and no calculator had a fault after its input was closed.
- **Faults.** While a question is open, a calculator's exit is a fault, and so is any output after its answer. Later output never undoes a fault. A reply that's a fault is logged under that calculator's name, its process is seen to end, and it's started again before the next question that it's asked. Which questions it's left out of, and so when it's given up on, is only tested. Starting and stopping the processes, collecting their output, timeouts, and listing the logged faults in the report are only tested too.

Checked on every run: a finding only names a pair once it has disagreed three more times, each after all the calculators were restarted. That goes for its minimal pair, whose answers are from the last of those runs, and for its first case. Two more calculators that shrink to the same pair only get runs of their own if it doesn't yet show them differing. The other cases that it counts aren't run again. That there are three such runs, and that each disagreed, is proved at the places where a finding is added and its first case is named. A calculator that answers at random could still pass the check by chance.

Only tested, besides the above: reading the command line and the calculators' lines, naming a calculator whose answer changed, Ctrl-C, and the report's text. The tests compare the whole command with a plain model, on two to five simulated calculators with generated quirks, and the scripts in test/ run real processes.
