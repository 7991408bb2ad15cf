// A second answer, or a fault after an answer, spoils a case that was already counted.
import server/scenarios { run_command }
import /src/main { lines_after, one_day, row, run_knowing, with_calculators }

test "a calculator that answers everything twice never agrees" with scenarios {
  with_calculators(() => {
    cases = each(1, 6, 7)
    result = run_command("-n {cases} -c A a=good b=echoes")
    expect result.exit_code == 3 and row(result, "A") == "A {cases} 0 0 0 0 {cases}"
  })
}

test "a second answer spoils its case, even if it follows the next answer" with scenarios {
  with_calculators(() => {
    result = run_command("-n 3 -c A a=good b=corrects-after-answering")
    expect result.exit_code == 3 and row(result, "A") == "A 3 1 0 0 0 2"
  })
}

test "a second answer is charged to its own convention" with scenarios {
  (conventions, first, second) = each(
    ("-c A -c B", "A 2 1 0 0 0 1", "B 2 1 0 0 0 1"),
    ("-c A -c TYPO", "A 2 1 0 0 0 1", "TYPO 2 0 0 0 1 1"),
  )
  with_calculators(() => {
    result = run_command("-n 2 {conventions} a=good 'b=corrects at=3 earlier=2'")
    expect [first, second].all(expected => row(result, expected.cut(' ').0) == expected)
  })
}

test "a second answer spoils its case, however late it comes" with scenarios {
  with_calculators(() => {
    expect row(run_command("-n 5 -c A a=good 'b=corrects at=4 earlier=1'"), "A") == "A 5 3 0 0 0 2"

    result = run_command("-n 2 --seed 3 -c A a=no-31st b=corrects-while-shrinking c=long-when-warm")
    expect row(result, "A") == "A 2 0 1 0 0 1"
  })
}

test "a late fault spoils a case that every calculator refused, without --known too"
    with scenarios {
  with_calculators(() => {
    result = run_command("--seed 1 -n 3 -c TYPO late=refuses-again no=good")
    expect result.exit_code == 3 and result.stdout == """
      Fault: late answered out of turn (1 time)
        first after its input was closed: it wrote "1 error no"

      Convention  Cases  Agreed  Disagreed  Unrepeated  Refused  Faulted
      TYPO            3       0          0           0        2        1

      Inconclusive: 1 fault (seed 1)

      """
  })
}

test "a late fault takes a case out of Known, as it does out of Agreed and Refused" with scenarios {
  (convention, first) = each(("A", "good"), ("A", "one-more"), ("TYPO", "good"))
  with_calculators(() => {
    result = run_knowing(
      "b * days=any years=any refused",
      "-n 4 -c {convention} a={first} 'b=corrects at=4 earlier=1'",
    )
    counts = if convention == "TYPO" {
      "0 0 0 0 2"
    } else if first == "good" {
      "2 0 0 0 0"
    } else {
      "0 2 0 0 0"
    }

    expect result.exit_code == 3 and row(result, convention) == "{convention} 4 {counts} 2"
  })
}

test "a fault while a calculator sits out is charged to its last question" with scenarios {
  (deed, fault) =
    each(("exit", "crashed"), ("21,9,9;", "answered out of turn"), ("half", "answered out of turn"))
  with_calculators(() => {
    result = run_command("-n 13 -c A -c B {one_day} a=slow \"b=stirs-when-idle '{deed}'\"")
    expect lines_after("Fault: b ", result) == ["crashed (10 times)", "{fault} (1 time)"]
    expect lines_after("  first at ", result).map(it => it[0]) == ['B', 'A']
    expect row(result, "A") == "A 13 12 0 0 0 1" and row(result, "B") == "B 13 0 0 0 0 13"
  })
}

test "a fault while a calculator sits out takes its last case out of Known" with scenarios {
  with_calculators(() => {
    result = run_knowing(
      "c * years=any",
      "-n 13 -c A -c B {one_day} a=slow 'b=stirs-when-idle exit' c=rounds",
    )
    expect row(result, "A") == "A 13 0 12 0 0 0 1" and row(result, "B") == "B 13 0 0 0 0 0 13"
  })
}

type CaseNumber = Int where 1 <= it <= 9
type Named = List<CaseNumber> where it.size <= 4
type Lead = nothing | own_answer | babble

test "a case is faulted just if its turn had a fault, or a later line gave its number again" (
  at: CaseNumber,
  lead: Lead,
  named: Named,
  is_cut_short: Bool,
) with scenarios {
  lines = named.map(number => "{number},9,9")
  output = match lead {
    :nothing => lines
    :own_answer => ["{at},error"] + lines
    :babble => ["oops"] + lines
  }

  // The fault has to fall in this turn, so a lone answer to the open question won't do.
  if output.size == 1 and not is_cut_short and output[0].starts_with("{at},") { return }

  with_calculators(() => {
    text = output.join(";") + if is_cut_short { "" } else { ";" }
    result =
      run_command("-n 3 -c A -c B -c TYPO {one_day} a=good \"b=interjects at={at} '{text}'\"")
    cases = Map.of_pairs([("A", [1, 4, 7]), ("B", [2, 5, 8]), ("TYPO", [3, 6, 9])])
    for convention, numbers in cases {
      spoiled = numbers.count(number => number == at or (number < at and named.has(number)))
      (agreed, refused) = if convention == "TYPO" { (0, 3 - spoiled) } else { (3 - spoiled, 0) }
      expect row(result, convention) == "{convention} 3 {agreed} 0 0 {refused} {spoiled}"
    }
  })
}
