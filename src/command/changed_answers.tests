// It's a fault if a calculator's answer to a case changes when the case is run again.
// A restart uses up a number, so a first case that can't shrink is rerun as questions 3, 5 and 7.
import server/scenarios { read_file, run_command, write_file }
import /src/main { asked, lines_after, one_day, run_knowing, run_with_pairs, with_calculators }
import /src/simulated/quirks { Habit }
import ./against_model { PanelSize, Rules, Tenths, varied_habits }
import ./plain_model

test "only the calculator whose answer changed by over the tolerance is called unsteady"
    with scenarios {
  with_calculators(() => {
    result = run_command("-n 2 -c A {one_day} a=refuses-when-warm 'b=wobbles-when-warm units=1'")
    expect result.stdout.starts_with("""
      Fault: a changed its answer after a restart (1 time)
        first at A 2024-02-29 2024-02-29: "error tired" became "0 0e-3"

      Convention
      """)
  })
}

test "a changed answer is a fault, even if its case still disagrees" with scenarios {
  with_calculators(() => {
    result = run_with_pairs(
      "2025-02-28 2025-08-31\n",
      "--seed 1 -n 0 -c A -c B 'cached=cached 2' 'plain=by-convention 1'",
    )
    expect result.exit_code == 1 and result.stdout == """
      Disagreement: B 2022-12-31 2022-12-31
        cached  2 days  1
        plain   1 day   1
        shrunk from 1 case, first 2025-02-28 to 2025-08-31

      Fault: cached changed its answer after a restart (1 time)
        first at B 2025-02-28 2025-08-31: "5 1" became "2 1"

      Convention  Cases  Agreed  Disagreed  Unrepeated  Refused  Faulted
      A               1       1          0           0        0        0
      B               1       0          1           0        0        0

      1 minimal disagreement, 1 fault (seed 1)

      """
  })
}

test "a changed answer is a fault, even if that calculator's own difference is known"
    with scenarios {
  with_calculators(() => {
    result = run_knowing("c * days=any years=any", "-n 1 -c A {one_day} a=good b=rounds c=drifts")
    expect result.exit_code == 1 and result.stdout.contains("""
      Fault: c changed its answer after a restart (1 time)
        first at A 2024-02-29 2024-02-29: "1 1e-3" became "3 3e-3"
      """)
  })
}

test "a changed answer is a fault, even in a rerun that the other calculator crashes in"
    with scenarios {
  with_calculators(() => {
    // The first rerun is question 3, and it's the only one in which b slips.
    result = run_command("-n 1 -c A {one_day} 'a=rounds crash=3' 'b=slips at=3'")
    expect result.exit_code == 1
      and lines_after("Fault: ", result)
        == ["a crashed (1 time)", "b changed its answer after a restart (1 time)"]
  })
}

test "a changed answer is a fault, even if it only comes in the third rerun" with scenarios {
  with_calculators(() => {
    result = run_command("--seed 1 -n 1 -c A {one_day} one=good 'slips=slips at=1 at=3 at=5'")
    expect result.exit_code == 3 and result.stdout == """
      Fault: slips changed its answer after a restart (1 time)
        first at A 2024-02-29 2024-02-29: "1 1e-3" became "0 0e-3"

      Convention  Cases  Agreed  Disagreed  Unrepeated  Refused  Faulted
      A               1       0          0           1        0        0

      Inconclusive: 1 fault (seed 1)

      """
  })
}

test "after a fault on the case, it's the first answer in a rerun that mustn't change"
    with scenarios {
  with_calculators(() => {
    result = run_command("--seed 1 -n 1 -c A {one_day} one=good two=rounds 'drifts=drifts crash=1'")
    expect result.exit_code == 1 and result.stdout == """
      Disagreement: A 2024-02-29 2024-02-29
        one     0 days  0e-3
        two     0 days  0.1e-3
        drifts  7 days  7e-3
        shrunk from 1 case, first 2024-02-29 to 2024-02-29

      Fault: drifts crashed (1 time)
        first at A 2024-02-29 2024-02-29: exit code 70

      Fault: drifts changed its answer after a restart (1 time)
        first at A 2024-02-29 2024-02-29: "3 3e-3" became "5 5e-3"

      Convention  Cases  Agreed  Disagreed  Unrepeated  Refused  Faulted
      A               1       0          1           0        0        0

      1 minimal disagreement, 2 faults (seed 1)

      """
  })
}

test "a case that fails its rerun is run once more, in case faults hid a changed answer"
    with scenarios {
  with_calculators(() => {
    // The second case only disagrees while b is warm, but shrinks to a real finding.
    options = "-n 2 --seed 3 -c A"
    _ = run_command("{options} 'a=no-31st log' b=long-when-warm")
    log = asked()
    reruns = log[2..].filter(line => line.ends_with(log[1].trim_prefix("2")))
    crashes = reruns.map(line => "crash={line.cut(' ').0}").join(" ")

    result = run_command("{options} a=no-31st 'b=long-when-warm {crashes}'")
    expect lines_after("Fault: ", result)
      == ["b crashed (2 times)", "b changed its answer after a restart (1 time)"]
  })
}

test "a changed answer shows no standard error" with scenarios {
  with_calculators(() => {
    result = run_command("-n 1 -c A {one_day} a=good b=drifts-aloud")
    expect result.stdout.contains("\"1 1e-3\" became \"3 3e-3\"\n\nConvention")
  })
}

// A calculator departs from its usual habit at one question of every twelve.
data Slip { calculator: u8, turn: u8, habit: Habit }

type Slips = List<Slip> where it.size <= 12

test "each answer to a case that any rerun changes is one fault, and nothing else is" (
  size: PanelSize,
  usual: [u8; 5],
  slips: Slips,
  tolerance: Tenths,
  rules: Rules,
) with scenarios {
  cases: List<Text> = ["2024-02-29 2024-02-29", "2024-02-28 2024-02-29", "2024-02-28 2024-03-01"]
  var habits = varied_habits(size, usual, []).map(own => List.filled(12, own[0]))
  for it in slips { habits[it.calculator % size][it.turn % 12] = it.habit }

  var arguments = "--pairs pairs.txt -n 0 -c A --tolerance 0.{tolerance}"
  arguments += " --from {quirks.first_day} --to {quirks.last_day}"
  for at, own in habits {
    arguments += " 'c{at}=fickle c{at} {own.map(it => it.name).join(" ")}'"
  }

  with_calculators(() => {
    for at in 0..size { write_file("c{at}", "") }
    write_file("pairs.txt", cases.join("\n"))
    result = run_knowing(rules.map(rule => rule.line()).join("\n"), arguments)
    for at in 0..size {
      changes = plain_model.changes(read_file("c{at}") else panic("it has a log"), cases, tolerance)
      heading = "Fault: c{at} changed its answer after a restart"
      if changes is [first, ..] {
        times = changes.size.with_noun("time", "times")
        expect result.stdout.contains("{heading} ({times})\n  first at A {first}\n\n")
      } else {
        expect not result.stdout.contains(heading)
      }
    }
  })
}
