// A pair is only reported if it still disagrees after the calculators are restarted.
// A restart uses up a number, so a first case that can't shrink is rerun as questions 3, 5 and 7.
import time { Date }
import server/scenarios { run_command }
import /src/main { lines_after, one_day, reported, row, run_knowing, with_calculators }

test "a finding is run on three fresh sets of calculators, and shows the last" with scenarios {
  with_calculators(() => {
    result = run_command("-n 1 -c A {one_day} a=good b=drifts")
    expect ["good", "drifts"].all(name => Exec.calls.count(call => call[0] == name) == 4)
    expect result.stdout.contains("  b  7 days  7e-3\n")
  })
}

test "a pair that several calculators differ on is only run again three times" with scenarios {
  with_calculators(() => {
    _ = run_command("-n 2 -c A {one_day} a=good b=one-more c=rounds")
    expect Exec.calls.count(call => call[0] == "good") == 4
  })
}

test "a disagreement that a restart cures isn't reported, and isn't agreement" with scenarios {
  with_calculators(() => {
    result = run_command("-n 4 -c A {one_day} a=good b=wrong-when-warm")
    expect result.exit_code == 3
      and reported(result).is_empty()
      and row(result, "A") == "A 4 1 0 3 0 0"
    expect result.stdout.starts_with("""
      Fault: b changed its answer after a restart (3 times)
        first at A 2024-02-29 2024-02-29: "1 1e-3" became "0 0e-3"

      Convention
      """)
  })
}

test "a slip that happens to repeat once isn't reported" with scenarios {
  with_calculators(() => {
    result = run_command("-n 1 -c A {one_day} a=good 'b=slips at=1 at=3'")
    expect reported(result).is_empty() and row(result, "A") == "A 1 0 0 1 0 0"
  })
}

test "a slip that happens to repeat twice isn't reported" with scenarios {
  with_calculators(() => {
    result = run_command("-n 1 -c A {one_day} a=good 'b=slips at=1 at=3 at=5'")
    expect result.exit_code == 3 and row(result, "A") == "A 1 0 0 1 0 0"
    expect reported(result).is_empty()
  })
}

test "a disagreement that goes away is inconclusive, even with nobody to blame" with scenarios {
  with_calculators(() => {
    result = run_command(
      "-n 2 -c A {one_day} --tolerance 1e-10 'a=wobbles-when-warm units=1' 'b=wobbles-when-warm units=-1'"
    )
    expect result.exit_code == 3 and row(result, "A") == "A 2 1 0 1 0 0"
    expect result.stdout.contains("Inconclusive: a disagreement went away after a restart")
  })
}

test "a difference that a restart turns into a known one isn't reported, and is a fault"
    with scenarios {
  with_calculators(() => {
    // When it's warm, b is a day out as well as a's fraction. No line excuses the change.
    result =
      run_knowing("a * years=any\nb * days=any", "-n 2 -c A {one_day} a=rounds b=wrong-when-warm")
    expect result.exit_code == 3 and row(result, "A") == "A 2 0 1 0 1 0 0"
    expect lines_after("Fault: ", result) == ["b changed its answer after a restart (1 time)"]
  })
}

test "an unsteady calculator doesn't hide a real disagreement" with scenarios {
  with_calculators(() => {
    result = run_command("-n 8 --seed 1 -c A a=no-31st b=wrong-when-warm")
    expect result.exit_code == 1 and reported(result) == ["A 2022-12-30 2022-12-31"]
  })
}

test "a case that only disagreed before a restart isn't shown with a real finding" with scenarios {
  with_calculators(() => {
    result = run_command("-n 2 --seed 3 -c A a=no-31st b=long-when-warm")
    expect reported(result) == ["A 2022-12-30 2022-12-31"]
    expect result.stdout.contains("  shrunk from 1 case\n")
    expect result.stdout.contains("Fault: b changed its answer after a restart (1 time)")
  })
}

table Unsteadiness | program: Str {
  long             | "long-when-warm"
  same_day         | "wrong-when-warm"
  refusing         | "refuses-when-warm"
}

// Just after a start, these calculators only differ where a period ends on the 31st.
test "every pair in a finding disagrees on calculators that have just been started" (
  other: Unsteadiness,
  seed: Int,
) with scenarios {
  with_calculators(() => {
    result = run_command("-n 3 --seed {seed} -c A a=no-31st b={other.program}")
    for line in result.stdout.lines() {
      dates = line.words().filter_map(word => Date.parse(word))
      if dates is [start, end] and not line.starts_with("  first at ") {
        expect start < end and end.day == 31
      }
    }
  })
}

test "crashes while a pair is run again hide nobody's answer from its finding" with scenarios {
  // a and b are run again as questions 3, 5 and 7, and then a and c as 9, 11 and 13.
  with_calculators(() => {
    result = run_command("-n 1 -c A {one_day} a=good 'b=one-more crash=13' 'c=rounds crash=7'")
    expect result.stdout.starts_with("""
      Disagreement: A 2024-02-29 2024-02-29
        a  0 days  0e-3
        b  1 day   1e-3
        c  0 days  0.1e-3
        shrunk from 1 case, first 2024-02-29 to 2024-02-29

      """)
    expect lines_after("Fault: ", result) == ["b crashed (1 time)", "c crashed (1 time)"]
  })
}

test "running a finding again for two more calculators leaves the others' rows alone"
    with scenarios {
  with_calculators(() => {
    // Their seventh and fourth questions are the last reruns that are made for each other.
    result = run_command(
      "--seed 1 -n 1 -c A {one_day} one=good 'seventh=rounds crash=13' 'fourth=rounds crash=7'"
    )
    expect result.exit_code == 1 and result.stdout == """
      Disagreement: A 2024-02-29 2024-02-29
        one      0 days  0e-3
        seventh  0 days  0.1e-3
        fourth   0 days  0.1e-3
        shrunk from 1 case, first 2024-02-29 to 2024-02-29

      Fault: fourth crashed (1 time)
        first at A 2024-02-29 2024-02-29: exit code 70

      Fault: seventh crashed (1 time)
        first at A 2024-02-29 2024-02-29: exit code 70

      Convention  Cases  Agreed  Disagreed  Unrepeated  Refused  Faulted
      A               1       0          1           0        0        0

      1 minimal disagreement, 2 faults (seed 1)

      """
  })
}

test "one crash while a pair is run again doesn't get a larger pair reported in its place"
    with scenarios {
  with_calculators(() => {
    result = run_command("-n 20 --seed 1 -c A a=no-31st b=crashes-at-first-rerun")
    expect reported(result) == ["A 2022-12-30 2022-12-31"]
    expect result.stdout.contains("Fault: b crashed (1 time)")
  })
}
