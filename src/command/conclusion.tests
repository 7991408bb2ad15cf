// When a run says that the calculators agree.
import server/scenarios { CommandResult, run_command, write_file }
import /src/main { one_day, row, with_calculators }

test "calculators that agree" with scenarios {
  with_calculators(() => {
    expect run_command("-n 20 --seed 7 -c A -c B -c A a=good b=good") == CommandResult {
      stdout: """
        Convention  Cases  Agreed  Disagreed  Unrepeated  Refused  Faulted
        A              20      20          0           0        0        0
        B              20      20          0           0        0        0

        The calculators agree (seed 7)

        """,
    }
  })
}

test "fractions that are exactly the tolerance apart agree, and by default that's 1e-9"
    with scenarios {
  (option, program, exit_code) = each(
    ("", "off-by units=10", 0),
    ("", "off-by units=11", 1),
    ("--tolerance 11e-10", "off-by units=11", 0),
    ("--tolerance 0", "off-by units=10", 1),
  )
  with_calculators(() => {
    expect run_command("-n 3 -c A {option} a=good 'b={program}'").exit_code == exit_code
  })
}

test "a convention that every calculator refuses isn't taken for agreement" with scenarios {
  with_calculators(() => {
    result = run_command("-n 3 -c A -c TYPO a=good b=good")
    expect result.exit_code == 3 and row(result, "TYPO") == "TYPO 3 0 0 0 3 0"
    expect result.stdout.contains("Inconclusive: a convention was never answered")
  })
}

test "whatever fails, a third calculator that differs is never said to agree" with scenarios {
  with_calculators(() => {
    result = simulate(() => run_command("-n 2 -c A {one_day} a=good b=good c=one-more"))
    expect result.exit_code != 0 and not result.stdout.contains("The calculators agree")
    expect result.exit_code != 101  // That's a panic.
    if result.stdout.contains("Convention") { expect row(result, "A").split(' ').get(2) == "0" }
  })
}

test "whatever fails, a difference on my last pair is never taken for a known one" with scenarios {
  with_calculators(() => {
    write_file("known.txt", "c * years=0.0001")
    write_file("pairs.txt", "2024-02-28 2024-02-28\n2024-02-28 2024-02-29")
    range = "--from 2024-02-28 --to 2024-02-29"
    result = simulate(
      () => run_command(
        "--pairs pairs.txt --known known.txt -n 0 -c A {range} a=good c=rounds-no-leap-day"
      )
    )
    expect result.exit_code != 0 and result.exit_code != 101  // That's a panic.
    expect ["The calculators agree", "Only known"].all(it => not result.stdout.contains(it))
  })
}
