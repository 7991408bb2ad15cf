// The command line, and the questions that its options lead to.
import exec
import server/scenarios { CommandResult, run_command }
import /src/main { asked, reported, row, with_calculators }

test "the defaults are those in README.md" with scenarios {
  with_calculators(() => {
    stated = "--from 1900-01-01 --to 2199-12-31 -c ACT/360 -c ACT/365F -c ACT/ACT-ISDA -c 30/360-US -c 30E/360"
    for options in ["", stated] {
      _ = run_command("-n 10 --seed 1 {options} 'a=good log' b=good")
    }

    log = asked()
    expect log.size == 100 and log[..50] == log[50..]
    expect row(run_command("-c A a=good b=good"), "A") == "A 1000 1000 0 0 0 0"
  })
}

test "every calculator is asked the same questions, inside the range" with scenarios {
  (options, from, to) = each(
    ("", "1900-01-01", "2199-12-31"),
    ("--from 1950-06-10 --to 1952-03-20", "1950-06-10", "1952-03-20"),
    ("--from 0000-01-01 --to 0000-03-31", "0000-01-01", "0000-03-31"),
    ("--from 9999-01-30 --to 9999-12-31", "9999-01-30", "9999-12-31"),
  )
  with_calculators(() => {
    result = run_command("-n 30 --seed 1 -c A {options} 'a=good log' b=no-31st 'c=good log'")
    expect reported(result).size == 1

    // Shrinking and confirming asked more than the generated cases.
    log = asked()
    expect log.size > 2 * 30 and log.all(line => log.count(it => it == line) == 2)
    for line in log {
      [_, _, start, end] = line.words().list() else panic("a question has four words")
      expect from <= start <= end <= to
    }
  })
}

test "each run has a new seed, which repeats its pairs whatever the conventions" with scenarios {
  with_calculators(() => {
    seeds = [1, 2].map(_ => {
      result = run_command("-n 5 -c A 'a=good log' b=good")
      Text((result.stdout.trim_end().cut_last(' ').1 else "").trim_suffix(")"))
    })

    _ = run_command("-n 5 -c B -c A --seed {seeds[0]} 'a=good log' b=good")
    dates = asked().filter_map(line => Text(try line.cut_text(" A ").1))
    expect dates.size == 15 and dates[10..] == dates[..5] and dates[5..10] != dates[..5]
  })
}

test "a wrong command line starts nothing" with scenarios {
  (arguments, message) = each(
    ("a=good", "at least two"),
    ("a=good a=good", "same name"),
    ("a=good good", "NAME=COMMAND"),
    ("a=good b=", "NAME=COMMAND"),
    ("a=good =good", "NAME=COMMAND"),
    ("a=good 'b c=good'", "NAME=COMMAND"),
    ("a=good \"b='good\"", "unfinished quote"),
    ("a=good b=good -n 0", "at least 1"),
    ("a=good b=good -n -1", "at least 1"),
    ("a=good b=good -n -1 --pairs pairs.txt", "at least 0"),
    ("a=good b=good -c 'A B'", "one word"),
    ("a=good b=good --from 2023-02-29", "--from"),
    ("a=good b=good --from 2024-01-02 --to 2024-01-01", "after --to"),
    ("a=good b=good --tolerance -1", "negative"),
    ("a=good b=good --tolerance NaN", "number of years"),
    ("a=good b=good --timeout 0s", "more than 0s"),
  )
  with_calculators(() => {
    // Without an option in front, a NAME=COMMAND would be taken for an environment variable.
    result = run_command("--seed 1 {arguments}")
    expect result.exit_code == 2 and result.stdout == "" and result.stderr.contains(message)
    expect Exec.calls.is_empty()
  })
}

test "a file that is no program is an error" with scenarios {
  with_calculators(() => {
    Exec.register("gone", exec.Script { runnable: false })
    expect run_command("--seed 1 a=good b=gone")
      == CommandResult { exit_code: 2, stderr: "referee: can't start b: it isn't a program\n" }
  })
}
