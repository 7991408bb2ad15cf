// The differences that --known sets aside.
import server/scenarios { CommandResult }
import /src/main { asked, late_february, one_day, row, run_knowing, with_calculators }

test "known differences aren't shrunk or run again, and show that a convention was answered"
    with scenarios {
  with_calculators(() => {
    result =
      run_knowing("b * days=1 years=0.001", "--seed 1 -n 3 -c A -c B 'a=good log' b=one-more")
    expect result.exit_code == 0 and row(result, "B") == "B 3 0 3 0 0 0 0" and asked().size == 6
    expect result.stdout.ends_with("\nOnly known differences, in 6 cases (seed 1)\n")

    result_with_typo =
      run_knowing("b * days=1 years=0.001", "--seed 1 -n 3 -c A -c TYPO a=good b=one-more")
    expect result_with_typo.exit_code == 3
      and result_with_typo.stdout.ends_with(
        "\nInconclusive: a convention was never answered (seed 1)\n"
      )
  })
}

test "a file that lists nothing only adds the column" with scenarios {
  with_calculators(() => {
    expect run_knowing(concat(["# caf", [u8(0xe9)], "\n\n"]), "-n 20 --seed 7 -c A a=good b=good")
      == CommandResult {
        stdout: """
          Convention  Cases  Agreed  Known  Disagreed  Unrepeated  Refused  Faulted
          A              20      20      0          0           0        0        0

          The calculators agree (seed 7)

          """,
      }
  })
}

test "every line is listed, in order, and may name either calculator" with scenarios {
  file = """
    # old is a little off

    old   A  years=1e-4
    new B years=any
    old C years=any
    port * days=any years=any
    """
  with_calculators(() => {
    result = run_knowing(file, "--seed 1 -n 40 {late_february} -c A -c B new=good old=rounds")
    expect result.exit_code == 0 and result.stdout == """
      Known: old A years=1e-4
        40 cases, first A 2024-02-23 2024-02-26
      Known: new B years=any
        40 cases, first B 2024-02-23 2024-02-26
      Known: old C years=any
        never seen
      Known: port * days=any years=any
        never seen

      Convention  Cases  Agreed  Known  Disagreed  Unrepeated  Refused  Faulted
      A              40       0     40          0           0        0        0
      B              40       0     40          0           0        0        0

      Only known differences, in 80 cases (seed 1)

      """
  })
}

test "several lines can count one case" with scenarios {
  file = """
    two A spans=*-02-29 years=1
    two * spans=2100-*-* years=1
    two B start=*-02-last end=*-*-last years=1
    two A end=1901-02-28 years=1
    one * years=1
    """
  with_calculators(() => {
    result = run_knowing(file, "--seed 1 -n 600 -c A -c B one=good two=rounds")
    expect result.exit_code == 0 and result.stdout == """
      Known: two A spans=*-02-29 years=1
        305 cases, first A 2014-07-30 2100-11-01
      Known: two * spans=2100-*-* years=1
        198 cases, first A 2014-07-30 2100-11-01
      Known: two B start=*-02-last end=*-*-last years=1
        42 cases, first B 1900-02-28 1901-02-28
      Known: two A end=1901-02-28 years=1
        2 cases, first A 1900-02-28 1901-02-28
      Known: one * years=1
        1,200 cases, first A 2109-02-01 2110-07-31

      Convention  Cases  Agreed  Known  Disagreed  Unrepeated  Refused  Faulted
      A             600       0    600          0           0        0        0
      B             600       0    600          0           0        0        0

      Only known differences, in 1,200 cases (seed 1)

      """
  })
}

test "a line counts a case once, however many calculators it differs from" with scenarios {
  with_calculators(() => {
    result =
      run_knowing("b * years=1\nb * years=1", "--seed 1 -n 1 -c A {one_day} a=good b=rounds c=good")
    expect result.stdout.starts_with(
      "Known: b * years=1\n  1 case, first A 2024-02-29 2024-02-29\n".repeat(2)
    )
    expect result.stdout.ends_with("\nOnly known differences, in 1 case (seed 1)\n")
  })
}

test "two lines are never added together" with scenarios {
  file = each(
    "b * days=1\nb * years=1",
    "a * days=1\nb * years=1",
    "a * years=6e-4 days=1\nb * years=6e-4 days=1",
  )
  with_calculators(() => {
    result = run_knowing(file, "-n 3 -c A a=good b=one-more")
    expect result.exit_code == 1 and row(result, "A") == "A 3 0 0 3 0 0 0"
  })
}

test "a line doesn't cover the difference between two other calculators" with scenarios {
  file = "old * days=any years=any\n"
  with_calculators(() => {
    result =
      run_knowing(file, "--seed 1 -n 40 {late_february} -c A old=rounds new=good port=no-leap-day")
    expect result.exit_code == 1 and result.stdout == """
      Disagreement: A 2024-02-28 2024-02-29
        old   1 day   1.1e-3
        new   1 day   1e-3
        port  0 days  0e-3
        shrunk from 11 cases, first 2024-02-22 to 2024-02-29

      Known: old * days=any years=any
        40 cases, first A 2024-02-23 2024-02-26

      Convention  Cases  Agreed  Known  Disagreed  Unrepeated  Refused  Faulted
      A              40       0     29         11           0        0        0

      1 minimal disagreement, 0 faults (seed 1)

      """
  })
}

test "a line only applies to the calculator with exactly its name" with scenarios {
  file = "old A years=1\nolder2 A years=1\n"
  with_calculators(() => {
    result = run_knowing(file, "--seed 1 -n 1 -c A {one_day} older=rounds one=good")
    expect result.exit_code == 1 and result.stdout == """
      Disagreement: A 2024-02-29 2024-02-29
        older  0 days  0.1e-3
        one    0 days  0e-3
        shrunk from 1 case, first 2024-02-29 to 2024-02-29

      Known: old A years=1
        never seen
      Known: older2 A years=1
        never seen

      Convention  Cases  Agreed  Known  Disagreed  Unrepeated  Refused  Faulted
      A               1       0      0          1           0        0        0

      1 minimal disagreement, 0 faults (seed 1)

      """
  })
}

test "only a line that lets this calculator refuse covers its refusal" with scenarios {
  file = """
    new * refused
    short * days=any years=any
    short A spans=2024-02-29 refused
    """
  with_calculators(() => {
    result = run_knowing(file, "--seed 1 -n 40 {late_february} -c A short=refuses-long new=good")
    expect result.exit_code == 1 and result.stdout == """
      Disagreement: A 2024-02-25 2024-02-28
        short  refused  too long
        new    3 days   3e-3
        shrunk from 14 cases, first 2024-02-23 to 2024-02-26

      Known: new * refused
        never seen
      Known: short * days=any years=any
        never seen
      Known: short A spans=2024-02-29 refused
        10 cases, first A 2024-02-22 2024-02-29

      Convention  Cases  Agreed  Known  Disagreed  Unrepeated  Refused  Faulted
      A              40      16     10         14           0        0        0

      1 minimal disagreement, 0 faults (seed 1)

      """
  })
}

test "no line excuses a fault, though a faulted case still counts for its lines" with scenarios {
  file = """
    dead * days=any years=any refused
    old * years=any
    """
  with_calculators(() => {
    result = run_knowing(file, "--seed 1 -n 40 {late_february} -c A dead=dead new=good old=rounds")
    expect result.exit_code == 3 and result.stdout == """
      Fault: dead crashed (10 times)
        first at A 2024-02-23 2024-02-26: exit code 70
        | no such table

      Given up: dead on A, after 10 faults

      Known: dead * days=any years=any refused
        never seen
      Known: old * years=any
        40 cases, first A 2024-02-23 2024-02-26

      Convention  Cases  Agreed  Known  Disagreed  Unrepeated  Refused  Faulted
      A              40       0      0          0           0        0       40

      Inconclusive: 10 faults (seed 1)

      """
  })
}

test "a known rounding doesn't hide the same calculator's missing leap day" with scenarios {
  file = "both * years=0.0001\n"
  with_calculators(() => {
    result =
      run_knowing(file, "--seed 1 -n 40 {late_february} -c A both=rounds-no-leap-day new=good")
    expect result.exit_code == 1 and result.stdout == """
      Disagreement: A 2024-02-28 2024-02-29
        both  0 days  0.1e-3
        new   1 day   1e-3
        shrunk from 11 cases, first 2024-02-22 to 2024-02-29

      Known: both * years=0.0001
        29 cases, first A 2024-02-23 2024-02-26

      Convention  Cases  Agreed  Known  Disagreed  Unrepeated  Refused  Faulted
      A              40       0     29         11           0        0        0

      1 minimal disagreement, 0 faults (seed 1)

      """
  })
}

test "shrinking stops short of a pair whose difference is known" with scenarios {
  file = """
    port A years=0.001 days=1 end=*-02-last start=*-*-28
    port A days=any years=0.0009
    port A years=any
    """
  with_calculators(() => {
    result = run_knowing(file, "--seed 1 -n 40 {late_february} -c A port=no-leap-day new=good")
    expect result.exit_code == 1 and result.stdout == """
      Disagreement: A 2024-02-27 2024-02-29
        port  1 day   1e-3
        new   2 days  2e-3
        shrunk from 10 cases, first 2024-02-22 to 2024-02-29

      Known: port A years=0.001 days=1 end=*-02-last start=*-*-28
        1 case, first A 2024-02-28 2024-02-29
      Known: port A days=any years=0.0009
        never seen
      Known: port A years=any
        never seen

      Convention  Cases  Agreed  Known  Disagreed  Unrepeated  Refused  Faulted
      A              40      29      1         10           0        0        0

      1 minimal disagreement, 0 faults (seed 1)

      """
  })
}
