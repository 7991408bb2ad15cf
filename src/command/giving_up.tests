// A calculator with a fault on each of a convention's first ten cases isn't asked the rest.
import server/scenarios { read_file, run_command }
import /src/main { late_february, lines_after, one_day, row, run_with_pairs, with_calculators }
import /src/simulated/quirks { Habit }
import ./against_model { PanelSize, Picks, Quirks, check_against_model, varied_habits }

test "a calculator that never answers is given up on, for each convention" with scenarios {
  with_calculators(() => {
    result = run_command("--seed 1 -n 1000 {late_february} -c B -c A new=good dead=dead")
    expect result.exit_code == 3 and result.stdout == """
      Fault: dead crashed (10 times)
        first at B 2024-02-23 2024-02-26: exit code 70
        | no such table

      Fault: dead crashed (10 times)
        first at A 2024-02-23 2024-02-26: exit code 70
        | no such table

      Given up: dead on B, after 10 faults
      Given up: dead on A, after 10 faults

      Convention  Cases  Agreed  Disagreed  Unrepeated  Refused  Faulted
      B            1000       0          0           0        0     1000
      A            1000       0          0           0        0     1000

      Inconclusive: 20 faults (seed 1)

      """
    expect Exec.calls.count(call => call[0] == "dead") == 20
  })
}

test "a calculator that forgets to flush only costs ten timeouts" with scenarios {
  with_calculators(() => {
    options = "--seed 1 -n 1000 {late_february} -c A --timeout 300ms"
    began = Clock.monotonic()
    _ = run_command("{options} new=good other=good")
    calm = Clock.monotonic() - began

    result = run_command("{options} new=good mute=mute")
    expect result.exit_code == 3 and result.stdout == """
      Fault: mute didn't answer in time (10 times)
        first at A 2024-02-23 2024-02-26

      Given up: mute on A, after 10 faults

      Convention  Cases  Agreed  Disagreed  Unrepeated  Refused  Faulted
      A            1000       0          0           0        0     1000

      Inconclusive: 10 faults (seed 1)

      """
    expect Clock.monotonic() - began - calm < calm + 300ms * 11
  })
}

test "a calculator that's given up on is still asked about the other conventions" with scenarios {
  with_calculators(() => {
    result = run_command("--seed 1 -n 50 {late_february} -c A -c B new=good only_a=only-a")
    expect result.exit_code == 3 and result.stdout == """
      Fault: only_a crashed (10 times)
        first at B 2024-02-23 2024-02-26: exit code 70

      Given up: only_a on B, after 10 faults

      Convention  Cases  Agreed  Disagreed  Unrepeated  Refused  Faulted
      A              50      50          0           0        0        0
      B              50       0          0           0        0       50

      Inconclusive: 10 faults (seed 1)

      """
    expect Exec.calls.count(call => call[0] == "only-a") == 11
  })
}

test "a calculator that answers its tenth case is never given up on" with scenarios {
  with_calculators(() => {
    result = run_command("--seed 1 -n 25 {late_february} -c A new=good tenth=answers-tenth")
    expect result.exit_code == 3 and result.stdout == """
      Fault: tenth crashed (24 times)
        first at A 2024-02-23 2024-02-26: exit code 70

      Convention  Cases  Agreed  Disagreed  Unrepeated  Refused  Faulted
      A              25       1          0           0        0       24

      Inconclusive: 24 faults (seed 1)

      """
  })
}

test "the others still disagree after one is given up on" with scenarios {
  with_calculators(() => {
    result = run_command("--seed 2 -n 40 {late_february} -c A dead=dead new=good long=long-weeks")
    expect result.exit_code == 1 and result.stdout == """
      Disagreement: A 2024-02-22 2024-02-29
        dead  fault   given up
        new   7 days  7e-3
        long  8 days  8e-3
        shrunk from 2 cases, first 2024-02-20 to 2024-02-29

      Fault: dead crashed (10 times)
        first at A 2024-02-22 2024-02-27: exit code 70
        | no such table

      Given up: dead on A, after 10 faults

      Convention  Cases  Agreed  Disagreed  Unrepeated  Refused  Faulted
      A              40       0          2           0        0       38

      1 minimal disagreement, 10 faults (seed 2)

      """
  })
}

test "questions asked while shrinking or running again don't count toward the ten" with scenarios {
  // c is spared the shrinking. It's asked the cases, and three reruns of each pair in the finding.
  (options, faults, is_given_up) = each(
    ("-n 1", 1 + 6, false),
    ("-n 7 {one_day}", 7 + 3, false),
    ("-n 9 {one_day}", 9 + 3, false),
    ("-n 11 {one_day}", 10 + 3, true),
  )
  with_calculators(() => {
    result = run_command("--seed 1 {options} -c A a=good b=one-more c=dead")
    expect result.stdout.contains(
      "  c  fault   {if is_given_up { "given up" } else { "crashed" }}\n"
    )
    expect lines_after("Given up: ", result)
      == if is_given_up { ["c on A, after 10 faults"] } else { [] }
    expect lines_after("Fault: ", result) == ["c crashed ({faults} times)"]
    expect Exec.calls.count(call => call[0] == "dead") == faults
  })
}

test "shrinking for two others doesn't get a third given up on, and hide its difference"
    with scenarios {
  with_calculators(() => {
    result = run_with_pairs(
      "2109-02-01 2110-07-31\n2024-02-29 2024-08-29\n",
      "--seed 1 -n 0 -c A far=one-far-period one=good port=port",
    )
    expect result.exit_code == 1 and result.stdout == """
      Disagreement: A 2024-02-29 2024-02-29
        far   0 days  0e-3
        one   0 days  0e-3
        port  1 day   1e-3
        shrunk from 1 case, first 2024-02-29 to 2024-08-29

      Disagreement: A 2109-02-01 2110-07-31
        far   546 days  546e-3
        one   545 days  545e-3
        port  fault     crashed
        shrunk from 1 case, first 2109-02-01 to 2110-07-31

      Fault: port crashed (4 times)
        first at A 2109-02-01 2110-07-31: exit code 70

      Convention  Cases  Agreed  Disagreed  Unrepeated  Refused  Faulted
      A               2       0          2           0        0        0

      2 minimal disagreements, 4 faults (seed 1)

      """
  })
}

test "faults while a pair is run again are listed, on top of those of the ten cases"
    with scenarios {
  file = List.filled_by(12, at => "{2024 + at}-05-15 {2024 + at}-11-15").join("\n")
  with_calculators(() => {
    result = run_with_pairs(file, "--seed 1 -n 0 -c A may=one-coupon one=good dead=dead")
    expect result.exit_code == 1 and result.stdout == """
      Disagreement: A 2024-05-15 2024-11-15
        may   184 days  0.5
        one   184 days  184e-3
        dead  fault     given up
        shrunk from 1 case, first 2024-05-15 to 2024-11-15

      Fault: dead crashed (13 times)
        first at A 2024-05-15 2024-11-15: exit code 70
        | no such table

      Given up: dead on A, after 10 faults

      Convention  Cases  Agreed  Disagreed  Unrepeated  Refused  Faulted
      A              12       0          1           0        0       11

      1 minimal disagreement, 13 faults (seed 1)

      """
  })
}

// A calculator has this kind of fault on one pair, which my file begins with so many times.
data Stumble { calculator: u8, pair: u8, kind: u8, times: u8 }

test "a calculator is given up on by its own first ten cases, whatever the others do" (
  size: PanelSize,
  usual: [u8; 5],
  changes: Quirks,
  stumble: Stumble,
  picks: Picks,
) with scenarios {
  kinds = Habit.all.filter(habit => habit.is_fault)
  bad_pair = stumble.pair % quirks.pairs.size
  var habits = varied_habits(size, usual, changes)
  habits[stumble.calculator % size][bad_pair] = kinds[stumble.kind % kinds.size]

  mine = List.filled([1, 4, 9, 10, 11][stumble.times % 5], quirks.pairs[bad_pair])
    + picks.map(pick => quirks.pairs[pick % quirks.pairs.size])
  check_against_model(habits, 0, 1, mine: mine, generated: 2)
}

// A calculator has faults at its first questions about a convention, and then replies once. Unless
// it relapses, it goes on replying.
data Course { faults: u8, kind: u8, relapses: Bool }

const course_length = 13

fn Course.habits(self, reply: Habit) -> List<Habit> {
  kinds = Habit.all.filter(habit => habit.is_fault)
  leading = [0, 1, 9, 10, 11, course_length][@faults % 6]
  List.filled_by(course_length, at => {
    is_fault = at < leading or (at > leading and @relapses)
    if is_fault { kinds[(@kind + at) % kinds.size] } else { reply }
  })
}

test "a calculator is given up on just where its first ten cases all had faults" (
  on_a: [Course; 3],
  on_b: [Course; 3],
) with scenarios {
  // B is asked first, and the names are out of order, so that no sorting can pass for the order.
  names = ["z", "x", "y"]
  habits = Map.of_pairs([
    ("B", on_b.map(course => course.habits(:refuses))),
    ("A", on_a.map(course => course.habits(:right))),
  ])

  var arguments = "-n {course_length} --timeout 1s -c B -c A"
  for at, name in names {
    lists = ["A", "B"].map(convention => habits[convention][at].map(it => it.name).join(","))
    arguments += " '{name}=in-turn {name} {lists.join(" ")}'"
  }

  with_calculators(() => {
    result = run_command(arguments)
    var given_up = List<Text>(), fault_count = 0
    for convention, courses in habits {
      var faulted = Set<Int>()
      for at, own in courses {
        is_hopeless = own[..10].all(habit => habit.is_fault)
        if is_hopeless {
          given_up.push("{names[at]} on {convention}, after 10 faults")
        }

        questions = if is_hopeless { 10 } else { course_length }
        expect read_file("{names[at]}-{convention}")?.count("\n") == questions
        fault_count += own[..questions].count(habit => habit.is_fault)
        for case, habit in own {
          if habit.is_fault or is_hopeless { faulted.add(case) }
        }
      }

      sound = course_length - faulted.size
      (agreed, refused) = if convention == "A" { (sound, 0) } else { (0, sound) }
      expect row(result, convention)
        == "{convention} {course_length} {agreed} 0 0 {refused} {faulted.size}"
    }

    expect lines_after("Given up: ", result) == given_up
    expect fault_count == 0 or result.stdout.contains("Inconclusive: {fault_count} fault")

    // It's only started again after a fault, and only for a question that it's then asked.
    expect Exec.calls.size <= names.size + fault_count
  })
}
