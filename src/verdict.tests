import ./helpers { reply, three_centuries }

// The calculators are called a, b and c.
fn judged(tolerance: Str, answers: [Str], known_file: Str = "") -> Verdict {
  question = Question { convention: "A", pair: three_centuries() }
  judge(question, answers.map(text => reply(text)), Criteria {
    tolerance: protocol.parse_years(tolerance) else panic("it isn't a tolerance"),
    known: known.parse(known_file, ["a", "b", "c"]),
  })
}

test "fractions may differ by exactly the tolerance, and no more" {
  expect judged("0.0001", ["30 0.0833", "30 0.0834"]) == :agreed
  expect judged("0.0001", ["30 0.0833", "30 0.08340000000000000001"]) == :disagreed
  expect judged("0", ["90 0.25", "90 2.50e-1"]) == :agreed
}

test "the tolerance doesn't cover days" {
  expect judged("10", ["30 0.0833", "31 0.0833"]) == :disagreed
}

test "being close to a third calculator doesn't make two agree" {
  expect judged("0.1", ["1 0.2", "1 0.1", "1 0.3"]) == :disagreed
}

test "a refusal disagrees with an answer, but not with another refusal" {
  expect judged("0", ["error no", "90 0.25"]) == :disagreed
  expect judged("0", ["error no", "error never"]) == :refused
}

test "a crash is no agreement, and hides no disagreement" {
  expect judged("0", ["90 0.25", "crash", "90 0.25"]) == :faulted
  expect judged("0", ["crash", "crash"]) == :faulted
  expect judged("0", ["error no", "crash"]) == :faulted
  expect judged("0", ["90 0.25", "crash", "91 0.25"]) == :disagreed
}

test "a case is only known if every difference is, and there's no fault" {
  expect judged("0", ["90 0.25", "91 0.25", "90 0.25"], "b A days=1") == :known
  expect judged("0", ["90 0.25", "91 0.25", "91 0.25"], "b A days=1") == :disagreed
  expect judged("0", ["90 0.25", "91 0.25", "crash"], "b A days=1") == :faulted
}
