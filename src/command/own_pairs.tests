// The pairs that --pairs adds to a run.
import server/scenarios { CommandResult, run_command, write_file }
import /src/main { asked, coupons, late_february, run_with_pairs, with_calculators }

test "with -n 0, my pairs are asked alone, in order, and each for every convention in turn"
    with scenarios {
  file = "# none ends on the 29th\n\n2024-02-21 2024-02-28\n  # twice\n2024-02-21\t2024-02-28\n 2024-02-25   2024-02-25"
  with_calculators(() => {
    result = run_with_pairs(
      file,
      "--seed 1 -n 0 {late_february} -c A -c B port=no-leap-day 'new=good log'",
    )
    expect result == CommandResult {
      stdout: """
        Convention  Cases  Agreed  Disagreed  Unrepeated  Refused  Faulted
        A               3       3          0           0        0        0
        B               3       3          0           0        0        0

        The calculators agree (seed 1)

        """,
    }

    expect asked() == [
      "1 A 2024-02-21 2024-02-28",
      "2 B 2024-02-21 2024-02-28",
      "3 A 2024-02-21 2024-02-28",
      "4 B 2024-02-21 2024-02-28",
      "5 A 2024-02-25 2024-02-25",
      "6 B 2024-02-25 2024-02-25",
    ]
  })
}

test "the generated pairs follow mine, and are the same as without them" (seed: Int)
    with scenarios {
  arguments = "--seed {seed} -n 5 -c B -c A 'a=good log' b=good"
  with_calculators(() => {
    _ = run_command(arguments)
    _ = run_with_pairs(coupons, arguments)
    questions = asked().map(line => line.words().list()[1..].join(" "))
    mine = coupons.lines()[1..].flat_map(dates => ["B {dates}", "A {dates}"])
    expect questions[10..] == mine + questions[..10]
  })
}

test "a bug on one coupon period is found" with scenarios {
  with_calculators(() => {
    result = run_with_pairs(coupons, "--seed 1 -n 40 -c A may=one-coupon one=good")
    expect result.exit_code == 1 and result.stdout == """
      Disagreement: A 2024-05-15 2024-11-15
        may  184 days  0.5
        one  184 days  184e-3
        shrunk from 1 case, first 2024-05-15 to 2024-11-15

      Convention  Cases  Agreed  Disagreed  Unrepeated  Refused  Faulted
      A              43      42          1           0        0        0

      1 minimal disagreement, 0 faults (seed 1)

      """
  })
}

test "a pair of mine is shrunk, is named as the first, and counts twice if it's listed twice"
    with scenarios {
  file = "2024-02-21 2024-02-23\n2024-02-26 2024-02-29\n2024-02-26 2024-02-29\n"
  with_calculators(() => {
    result = run_with_pairs(file, "--seed 1 -n 40 {late_february} -c A port=no-leap-day new=good")
    expect result.exit_code == 1 and result.stdout == """
      Disagreement: A 2024-02-28 2024-02-29
        port  0 days  0e-3
        new   1 day   1e-3
        shrunk from 13 cases, first 2024-02-26 to 2024-02-29

      Convention  Cases  Agreed  Disagreed  Unrepeated  Refused  Faulted
      A              43      30         13           0        0        0

      1 minimal disagreement, 0 faults (seed 1)

      """
  })
}

test "my pairs count for the known lines" with scenarios {
  with_calculators(() => {
    write_file(
      "known.txt",
      "two * years=1\ntwo A start=*-05-15 years=1\ntwo * end=2025-*-* years=1",
    )
    result =
      run_with_pairs(coupons, "--seed 1 -n 40 -c B -c A --known known.txt one=good two=rounds")
    expect result.exit_code == 0 and result.stdout == """
      Known: two * years=1
        86 cases, first B 2023-11-15 2024-05-15
      Known: two A start=*-05-15 years=1
        1 case, first A 2024-05-15 2024-11-15
      Known: two * end=2025-*-* years=1
        2 cases, first B 2024-11-15 2025-05-15

      Convention  Cases  Agreed  Known  Disagreed  Unrepeated  Refused  Faulted
      B              43       0     43          0           0        0        0
      A              43       0     43          0           0        0        0

      Only known differences, in 86 cases (seed 1)

      """
  })
}

test "a pair outside the range is neither asked nor skipped, and a wider range lets it in"
    with scenarios {
  (dates, range) = each(
    ("2024-02-19 2024-02-29", late_february),
    ("2024-02-20 2024-03-01", late_february),
    ("1899-12-31 2024-02-29", ""),
    ("2024-02-20 2200-01-01", ""),
  )
  file = concat(["# caf", [u8(0xe9)], "\n2024-02-21 2024-02-28\n{dates}\n"])
  with_calculators(() => {
    result = run_with_pairs(file, "-n 0 -c A {range} 'a=good log' b=good")
    expect result.exit_code == 2 and result.stdout == "" and Exec.calls.is_empty()
    expect result.stderr.contains("line 3: it has a date before --from or after --to")

    widened =
      run_with_pairs(file, "-n 0 -c A --from 1899-12-31 --to 2200-01-01 'a=good log' b=good")
    expect widened.exit_code == 0 and asked() == ["1 A 2024-02-21 2024-02-28", "2 A {dates}"]
  })
}
