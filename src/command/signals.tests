// A run that's stopped, as by Ctrl-C, or suspended, as by Ctrl-Z.
import unix { SignalKind }
import server/scenarios { CommandResult, HostProcess, run_command, start_command, wait, write_file }
import /src/main { coupons, lines_after, one_day, reported, row, with_calculators }

table Stop  | signal: SignalKind | exit_code: Int {
  ctrl_c    | :int               | 130
  terminate | :term              | 143
  hang_up   | :hup               | 129
}

// Expects the referee to end by this signal within a second, and returns its report.
fn interrupt(referee: HostProcess, stop: Stop = :ctrl_c) -> CommandResult {
  referee.signal(stop.signal)
  expect referee.wait_for_exit(1s) == stop.exit_code
  CommandResult { stdout: referee.stdout() }
}

// Interrupts a run halfway to the timeout of a calculator that hangs.
fn run_interrupted(arguments: Str, stop: Stop = :ctrl_c) -> CommandResult {
  referee = start_command(arguments)
  wait(5s)
  interrupt(referee, stop)
}

test "any signal to stop prints the report so far" with scenarios {
  stop = each(Stop.all)
  with_calculators(() => {
    result = run_interrupted("-c A 'a=hangs nth=2' b=good", stop)
    expect row(result, "A") == "A 1 1 0 0 0 0"
    expect not result.stdout.contains("The calculators agree")
  })
}

test "a fault is announced at once, and Ctrl-C reports the run so far" with scenarios {
  with_calculators(() => {
    referee = start_command("-c A --seed 1 {one_day} 'a=hangs nth=3' b=good")
    wait(15s)
    expect referee.stderr() == "referee: a didn't answer in time at A 2024-02-29 2024-02-29\n"

    result = interrupt(referee)
    expect row(result, "A") == "A 5 4 0 0 0 1"
    expect result.stdout.ends_with("with 0 minimal disagreements and 1 fault so far (seed 1)\n")
  })
}

test "Ctrl-C loses no fault of the turn that it cuts short" with scenarios {
  with_calculators(() => {
    result = run_interrupted("-c A --seed 1 'a=hangs nth=2' b=corrects-after-answering")
    expect result.stdout.starts_with("Fault: b answered out of turn")
    expect row(result, "A") == "A 1 0 0 0 0 1"
  })
}

test "a tenth fault gets a calculator given up on, even in a turn that Ctrl-C cuts short"
    with scenarios {
  with_calculators(() => {
    result = run_interrupted("-c A 'a=good hang=10' b=dead")
    expect lines_after("Given up: ", result) == ["b on A, after 10 faults"]
    expect row(result, "A") == "A 9 0 0 0 0 9"
  })
}

test "a case that Ctrl-C cuts short between two shrinkings leaves no finding" with scenarios {
  with_calculators(() => {
    // a and b have their finding by question 7, and c's then hangs at question 9.
    result = run_interrupted("-n 1 -c A {one_day} a=good b=one-more 'c=rounds crash=7 hang=9'")
    expect reported(result).is_empty() and row(result, "A") == "A 0 0 0 0 0 0"
  })
}

test "a case that Ctrl-C cuts short counts for no line" with scenarios {
  with_calculators(() => {
    // a and b have a known difference, and c hangs while its own is run again.
    write_file("known.txt", "b * days=1 years=0.001")
    result = run_interrupted(
      "--known known.txt -n 1 -c A {one_day} a=good b=one-more 'c=rounds crash=3 hang=9'"
    )
    expect result.stdout.contains("Known: b * days=1 years=0.001\n  never seen\n")
  })
}

test "Ctrl-C among my pairs isn't taken for agreement" with scenarios {
  with_calculators(() => {
    write_file("pairs.txt", coupons)
    result = run_interrupted("--pairs pairs.txt --seed 1 -n 0 -c A 'a=hangs nth=2' b=good")
    expect row(result, "A") == "A 1 1 0 0 0 0"
    expect result.stdout.contains("\nInterrupted, ")
  })
}

test "an answer that came while the referee was suspended, as by Ctrl-Z, is in time"
    with scenarios {
  with_calculators(() => {
    process = start_command("-n 2 -c A a=good b=slow")
    wait(500ms)
    process.signal(:stop)
    wait(1m)
    process.signal(:cont)
    expect process.wait_for_exit(5s) == 0 and process.stderr() == ""
  })
}

type Millis = Int where 0 <= it <= 1900

test "a pause of the referee, or of the whole machine, doesn't change the report" (
  after: Millis,
  seconds: u16,
  is_whole_machine: Bool,
  has_hang: Bool,
) with scenarios {
  arguments =
    "-n 2 -c A --seed 1 --timeout 2s a=slow 'b={if has_hang { "hangs nth=2" } else { "good" }}'"
  pause = Duration.from_seconds(seconds)
  with_calculators(() => {
    calm = run_command(arguments)
    process = start_command(arguments)
    wait(Duration.from_ms(after))
    if is_whole_machine { scenarios.main_host().pause(pause) } else { process.signal(:stop) }
    wait(pause)
    if not is_whole_machine { process.signal(:cont) }
    expect process.wait_for_exit(5s) == calm.exit_code and process.stdout() == calm.stdout
  })
}
