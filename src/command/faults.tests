// A calculator that crashes, hangs or babbles is restarted, and reported apart.
import server/scenarios { run_command }
import /src/main { one_day, row, run_with_pairs, with_calculators }

test "a crash is reported apart, and the calculator is restarted" with scenarios {
  with_calculators(() => {
    result = run_command("-n 9 -c A {one_day} a=good b=crashes-third")
    expect result.exit_code == 3 and row(result, "A") == "A 9 6 0 0 0 3"
    expect result.stdout.starts_with("""
      Fault: b crashed (3 times)
        first at A 2024-02-29 2024-02-29: exit code 70
        | out of  cheese

      """)
  })
}

test "a crash shows what the calculator wrote before its last answer" with scenarios {
  file =
    "2024-05-15 2024-11-15\n2024-11-15 2025-05-15\n2024-08-31 2025-02-28\n2025-02-28 2025-08-31\n"
  with_calculators(() => {
    result = run_with_pairs(file, "--seed 1 -n 0 -c A audit=audit one=good")
    expect result.exit_code == 3 and result.stdout == """
      Fault: audit crashed (1 time)
        first at A 2024-08-31 2025-02-28: exit code 1
        | started
        | audit log is full

      Fault: audit crashed (1 time)
        first after its input was closed: exit code 4
        | started

      Convention  Cases  Agreed  Disagreed  Unrepeated  Refused  Faulted
      A               4       3          0           0        0        1

      Inconclusive: 2 faults (seed 1)

      """
  })
}

test "a calculator that hangs is restarted" with scenarios {
  with_calculators(() => {
    result = run_command("-n 7 -c A --timeout 2s 'a=hangs nth=3' b=good")
    expect result.exit_code == 3 and row(result, "A") == "A 7 5 0 0 0 2"
    expect result.stdout.starts_with("Fault: a didn't answer in time (2 times)\n")
  })
}

test "a calculator gets the whole timeout and no more, which by default is 10s" with scenarios {
  (option, timeout) = each(("", 10s), ("--timeout 2s", 2s), ("--timeout 1m", 1m))
  with_calculators(() => {
    began = Clock.monotonic()
    expect run_command("-n 2 -c A {option} a=good 'b=hangs nth=2'").exit_code == 3
    expect timeout <= Clock.monotonic() - began < timeout + 500ms
  })
}

test "what a calculator writes can't reach the terminal raw" with scenarios {
  with_calculators(() => {
    result = run_command("-n 2 -c A a=good b=banner")
    expect result.stdout.contains("it wrote \"\u{fffd}[1mready\"")
      and row(result, "A") == "A 2 0 0 0 0 2"
  })
}
