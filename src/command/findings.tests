// What a disagreement shrinks to, and how it's reported.
import server/scenarios { CommandResult, run_command }
import /src/main { days_of, late_february, one_day, reported, row, with_calculators }

test "calculators that disagree" with scenarios {
  with_calculators(() => {
    result = run_command("-n 5 a=good b=one-more")
    expect result.exit_code == 1 and row(result, "30E/360") == "30E/360 5 0 5 0 0 0"
  })
}

test "a disagreement is shrunk, and shown once with every calculator's answer" with scenarios {
  with_calculators(() => {
    expect run_command("-n 20 --seed 1 -c A old=no-31st new=good port=good") == CommandResult {
      exit_code: 1,
      stdout: """
        Disagreement: A 2022-12-30 2022-12-31
          old   0 days  0e-3
          new   1 day   1e-3
          port  1 day   1e-3
          shrunk from 3 cases, first 2109-02-01 to 2110-07-31

        Convention  Cases  Agreed  Disagreed  Unrepeated  Refused  Faulted
        A              20      17          3           0        0        0

        1 minimal disagreement, 0 faults (seed 1)

        """,
    }
  })
}

test "a refusal is shown beside the other calculator's answer" with scenarios {
  with_calculators(() => {
    result = run_command("-n 1 -c A {one_day} a=good b=refuses-same-day")
    expect result.stdout.starts_with("""
      Disagreement: A 2024-02-29 2024-02-29
        a  0 days   0e-3
        b  refused  empty period

      """)
  })
}

test "every finding is shown, by convention and smallest first" with scenarios {
  with_calculators(() => {
    result = run_command("-n 100 --seed 1 -c B -c A a=good b=two-bugs")
    found = reported(result).map(it => "{it.cut(' ').0} {days_of(it)}")
    expect found == ["A 0", "A 100", "B 0", "B 100"]
  })
}

test "shrinking stops where the answers come within the tolerance" with scenarios {
  with_calculators(() => {
    result = run_command("-n 5 --seed 1 -c A --tolerance 0.01 a=good b=short-years")
    expect reported(result).map(it => days_of(it)) == [11]
  })
}

test "one calculator's rounding doesn't hide another's missing leap day" with scenarios {
  with_calculators(() => {
    result = run_command("--seed 1 -n 40 {late_february} -c A old=rounds new=good port=no-leap-day")
    expect result.exit_code == 1 and result.stdout == """
      Disagreement: A 2024-02-29 2024-02-29
        old   0 days  0.1e-3
        new   0 days  0e-3
        port  0 days  0e-3
        shrunk from 40 cases, first 2024-02-23 to 2024-02-26

      Disagreement: A 2024-02-28 2024-02-29
        old   1 day   1.1e-3
        new   1 day   1e-3
        port  0 days  0e-3
        shrunk from 11 cases, first 2024-02-22 to 2024-02-29

      Convention  Cases  Agreed  Disagreed  Unrepeated  Refused  Faulted
      A              40       0         40           0        0        0

      2 minimal disagreements, 0 faults (seed 1)

      """
  })
}

test "a case counts once in each finding that it leads to, and once in the table" with scenarios {
  with_calculators(() => {
    result = run_command(
      "--seed 1 -n 40 {late_february} -c A port=no-leap-day new=good short=refuses-long long=long-weeks"
    )
    expect result.exit_code == 1 and result.stdout == """
      Disagreement: A 2024-02-28 2024-02-29
        port   0 days  0e-3
        new    1 day   1e-3
        short  1 day   1e-3
        long   1 day   1e-3
        shrunk from 25 cases, first 2024-02-23 to 2024-02-26

      Disagreement: A 2024-02-26 2024-02-29
        port   2 days   2e-3
        new    3 days   3e-3
        short  refused  too long
        long   3 days   3e-3
        shrunk from 24 cases, first 2024-02-23 to 2024-02-26

      Disagreement: A 2024-02-22 2024-02-29
        port   6 days   6e-3
        new    7 days   7e-3
        short  refused  too long
        long   8 days   8e-3
        shrunk from 6 cases, first 2024-02-22 to 2024-02-29

      Convention  Cases  Agreed  Disagreed  Unrepeated  Refused  Faulted
      A              40      15         25           0        0        0

      3 minimal disagreements, 0 faults (seed 1)

      """
  })
}

test "a third calculator's crash is shown in a finding, and listed apart too" with scenarios {
  with_calculators(() => {
    result = run_command("-n 1 --seed 1 -c A {one_day} a=good b=escapes c=crashes-with-escapes")
    expect result == CommandResult {
      exit_code: 1,
      stderr: "referee: c crashed at A 2024-02-29 2024-02-29\n",
      stdout: """
        Disagreement: A 2024-02-29 2024-02-29
          a  0 days   0e-3
          b  refused  \u{fffd}[2J
          c  fault    crashed
          shrunk from 1 case, first 2024-02-29 to 2024-02-29

        Fault: c crashed (4 times)
          first at A 2024-02-29 2024-02-29: exit code 70
          | \u{fffd}[2Jbroken

        Convention  Cases  Agreed  Disagreed  Unrepeated  Refused  Faulted
        A               1       0          1           0        0        0

        1 minimal disagreement, 4 faults (seed 1)

        """,
    }
  })
}

table Steady | program: Str {
  right      | "good"
  one_more   | "one-more"
  rounds     | "rounds"
  no_31st    | "no-31st"
  long_weeks | "long-weeks"
  picky      | "refuses-long"
  two_bugs   | "two-bugs"
}

table Troublemaker | command: Str {
  dead             | "dead"
  now_and_then     | "crashes-third"
  short_periods    | "crashes-under days=7"
  unsteady         | "wrong-when-warm"
  unsteady_if_long | "long-when-warm"
}

test "calculators get the pairs that each two would get alone, whoever else is in the run" (
  steady: [Steady; 3],
  other: Troublemaker?,
  place: u8,
  seed: Int,
) with scenarios {
  options = "-n 2 -c A --seed {seed}"
  var operands = List.filled_by(3, at => "c{at}={steady[at].program}")
  with_calculators(() => {
    var alone = Set<Text>()
    for (first, second) in [(0, 1), (0, 2), (1, 2)] {
      alone.extend(reported(run_command("{options} {operands[first]} {operands[second]}")))
    }

    if other is some(it) { operands.insert(place % 4, "'other={it.command}'") }
    together = Set.of(reported(run_command("{options} {operands.join(" ")}")))
    expect together.has_all(alone)
    if other is none { expect together == alone }
  })
}
