// A calculator's faults neither mislead a shrinking nor cost a restart at each of its steps.
import server/scenarios { run_command, write_file }
import /src/main {
  asked, days_of, lines_after, reported, run_knowing, run_with_pairs, with_calculators,
}

test "crashes along the way don't stop a disagreement from shrinking" with scenarios {
  with_calculators(() => {
    result = run_command("-n 8 --seed 1 -c A a=no-31st b=crashes-third")
    expect result.exit_code == 1 and reported(result) == ["A 2022-12-30 2022-12-31"]
    expect result.stdout.contains("Fault: b crashed")
  })
}

test "wherever a single crash falls, the same pairs are reported" with scenarios {
  set_time_limit(120s)
  program = each("good", "wrong-when-warm")
  third = each("", "c=good")
  with_calculators(() => {
    // Several cases disagree, since the one that meets the crash is only counted as faulted.
    options = "-n 12 --seed 1 -c A --from 2022-12-27 --to 2022-12-31"
    calm = run_command("{options} 'a=no-31st log' b={program} {third}")
    expect reported(calm) == ["A 2022-12-30 2022-12-31"]
    for line in asked() {
      result = run_command("{options} a=no-31st 'b={program} crash={line.cut(' ').0}' {third}")
      expect reported(result) == reported(calm) and result.stdout.contains("Fault: b crashed")
    }
  })
}

test "a length that has met faults is still reached if it disagrees elsewhere" with scenarios {
  with_calculators(() => {
    result = run_command("-n 3 --seed 1 -c A a=one-more b=crashes-in-july")
    expect reported(result) == ["A 2022-12-31 2022-12-31"]
    expect result.stdout.contains("Fault: b crashed")
  })
}

test "a calculator that crashes on empty periods isn't restarted at every shrinking step"
    with scenarios {
  with_calculators(() => {
    result = run_command("-n 20 --seed 1 -c A a=one-more 'b=crashes-under days=1'")
    expect reported(result) == ["A 2022-12-31 2023-01-01"]
    expect Exec.calls.count(call => call[0] == "crashes-under") < 50
  })
}

test "however short the periods that a calculator fails on, more cases cost few more restarts"
    with scenarios {
  least = each(1, 2, 7)
  seed = each(1, 2)
  with_calculators(() => {
    var totals = List<Int>()
    for cases in [20, 40] {
      result =
        run_command("-n {cases} --seed {seed} -c A a=one-more 'b=crashes-under days={least}'")
      expect not reported(result).is_empty() and reported(result).all(it => days_of(it) == least)
      totals.push(Exec.calls.count(call => call[0] == "crashes-under"))
    }

    // The second run repeats the first, and then has 20 more cases.
    expect totals[1] - 2 * totals[0] <= 20
  })
}

test "a calculator isn't restarted at every step of the shrinking for two others" with scenarios {
  with_calculators(() => {
    var totals = List<Int>()
    for cases in [20, 40] {
      result = run_command("-n {cases} --seed 1 -c A a=good b=long-weeks 'c=crashes-under days=7'")
      expect reported(result).map(it => days_of(it)) == [7]
      totals.push(Exec.calls.count(call => call[0] == "crashes-under"))
    }

    expect totals[1] - 2 * totals[0] <= 20
  })
}

test "after a fault in a shrinking for two others, a calculator is spared the rest of it"
    with scenarios {
  with_calculators(() => {
    // The known line keeps c from being one of the two itself.
    result = run_knowing(
      "c * days=any years=any",
      "--seed 1 -n 1 -c A a=good b=one-more 'c=good log crash=2'",
    )
    expect lines_after("Fault: ", result) == ["c crashed (1 time)"]

    // It's asked the case, the question that it crashes on, and the six reruns.
    expect asked().size == 8 and result.stdout.contains("  c  0 days  0e-3\n")
  })
}

test "a calculator that has changed its answer is spared the shrinking for two others"
    with scenarios {
  with_calculators(() => {
    write_file("known.txt", "c * days=any years=any")
    _ = run_with_pairs(
      "2024-02-29 2024-02-29\n2024-05-15 2024-11-15",
      "--known known.txt -n 0 -c A --from 2024-02-29 a=good b=rounds 'c=drifts log'",
    )

    // The second case shrinks to the first one's finding, so it isn't run again.
    expect asked().map(line => Text(line.last_bytes(10)))[4..] == ["2024-11-15"]
  })
}
