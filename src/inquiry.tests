import exec { FakeExec, FakeStreams, Script, Scripts }
import ./helpers { pair, start_panel, three_centuries }

with Exec, Scripts = FakeExec.new(), Net = FakeStreams.new()

const both = Duo { first: 0, second: 1 }

fn question() -> Question {
  Question { convention: "A", pair: pair("2024-01-01", "2024-01-02") }
}

// Gives the same days to each of these questions.
fn answering(numbers: [Int], days: Int) -> Script {
  steps: List<exec.ScriptStep> =
    numbers.flat_map(number => [:read_until("\n"), :stdout("{number} {days} 0\n")])
  Script { steps: steps + [:read_to_end] }
}

fn crashing() -> Script { Script { steps: [:read_until("\n")], code: 1 } }

fn new_inquiry() -> Inquiry { Inquiry.new(three_centuries(), Criteria { tolerance: 0 }) }

fn questions_asked() -> Int { Exec.stdin_of(0).count("\n") }

test "a pair that meets a fault is asked once more, and that answer decides" {
  days = each(1, 2)
  Exec.register("a", answering([1, 2], 1))
  Exec.register_once("b", crashing())
  Exec.register("b", answering([2], days))
  var panel = start_panel(["a", "b"]), inquiry = new_inquiry()
  expect inquiry.disagrees(edit panel, question(), both) == (days == 2)
  expect questions_asked() == 2
}

test "a pair that meets two faults is taken not to disagree" {
  Exec.register("a", answering([1, 2, 3], 1))
  for _ in 0..2 { Exec.register_once("b", crashing()) }
  Exec.register("b", answering([3], 2))
  var panel = start_panel(["a", "b"]), inquiry = new_inquiry()
  expect not inquiry.disagrees(edit panel, question(), both)
  expect questions_asked() == 2
}

test "a pair that meets no fault is asked once, and then remembered for its own convention" {
  days = each(1, 2)
  Exec.register("a", answering([1, 2], 1))
  Exec.register("b", answering([1, 2], days))
  var panel = start_panel(["a", "b"]), inquiry = new_inquiry()
  for _ in 0..2 {
    expect inquiry.disagrees(edit panel, question(), both) == (days == 2)
  }

  expect questions_asked() == 1

  _ = inquiry.disagrees(edit panel, Question { ..question(), convention: "B" }, both)
  expect questions_asked() == 2
}

test "a pair that a restart cured doesn't lure the next shrinking" {
  Exec.register_once("a", answering([1], 1))
  Exec.register_once("b", answering([1], 2))
  for name in ["a", "b"] { Exec.register(name, answering([3], 1)) }
  var panel = start_panel(["a", "b"]), inquiry = new_inquiry()
  expect inquiry.disagrees(edit panel, question(), both)

  var case = Case.new(question().about(three_centuries()), [])
  expect inquiry.rerun_or_dismiss(edit panel, edit case, question(), both) is none
  expect not inquiry.disagrees(edit panel, question(), both)
}

test "one question serves every two calculators, and a third's fault earns no second try" {
  Exec.register("a", answering([1, 2], 1))
  Exec.register("b", answering([1, 2], 1))
  Exec.register_once("c", crashing())
  Exec.register("c", answering([2], 2))
  var panel = start_panel(["a", "b", "c"]), inquiry = new_inquiry()
  expect not inquiry.disagrees(edit panel, question(), both) and questions_asked() == 1
  for first in [0, 1] {
    expect inquiry.disagrees(edit panel, question(), Duo { first, second: 2 })
  }

  expect questions_asked() == 2
}
