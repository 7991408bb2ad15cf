import exec { FakeExec, FakeStreams, Script, ScriptStep, Scripts }
import ./comparison { Fault, FaultKind }
import ./helpers { pair, start_panel }

with Exec, Scripts = FakeExec.new(), Net = FakeStreams.new()

const commands: List<Str> = ["a -x", "b"]

fn question() -> Question {
  Question { convention: "ACT/360", pair: pair("2024-01-01", "2024-03-31") }
}

// Steps that answer these questions properly.
fn answers(numbers: [Int], delay: Duration = 0s) -> List<ScriptStep> {
  numbers.flat_map(number => [:read_until("\n"), :sleep(delay), :stdout("{number} 90 0.25\n")])
}

fn lasting(steps: List<ScriptStep>) -> Script { Script { steps: steps + [:read_to_end] } }

fn kinds(replies: [Reply]) -> List<FaultKind?> {
  replies.map(reply => if reply is :failed(fault) { fault.kind } else { none })
}

test "calculators work at the same time, and keep running between questions" {
  for name in ["a", "b"] { Exec.register(name, lasting(answers([1, 2], 8s))) }
  began = Clock.monotonic()
  var panel = start_panel(commands)
  for _ in 0..2 { expect kinds(panel.ask(question(), :case)) == [none, none] }
  expect panel.close().is_empty() and panel.faults.series().is_empty()
  expect Clock.monotonic() - began < 17s
  expect Exec.calls == [["a", "-x"], ["b"]]
  expect Exec.stdin_of(1) == "1 ACT/360 2024-01-01 2024-03-31\n2 ACT/360 2024-01-01 2024-03-31\n"
}

test "a calculator that fails is restarted, and the other runs on" {
  (step, kind) = each(
    (ScriptStep.stdout("7 90 0.25\n"), FaultKind.out_of_turn),
    (ScriptStep.stdout("1 90 0.25\n1 90 0.25\n"), FaultKind.out_of_turn),
    (ScriptStep.stdout("hello\n"), FaultKind.unreadable),
    (ScriptStep.sleep(1h), FaultKind.silent),
  )
  Exec.register("a", lasting(answers([1, 2])))
  Exec.register_once("b", lasting([:read_until("\n"), step]))
  Exec.register("b", lasting(answers([2])))
  var panel = start_panel(commands)
  expect kinds(panel.ask(question(), :case)) == [none, kind]
  expect kinds(panel.ask(question(), :case)) == [none, none]
  expect Exec.calls == [["a", "-x"], ["b"], ["b"]]
  expect panel.faults.series().map(it => (it.first.calculator, it.count)) == [("b", 1)]
}

test "calculators that crash together are all restarted, and their errors are kept" {
  for name in ["a", "b"] {
    Exec.register(name, Script { steps: [:read_until("\n"), :stderr("{name} broke")], code: 3 })
  }

  var panel = start_panel(commands)
  for _ in 0..3 {
    expect kinds(panel.ask(question(), :case)) == [:crashed, :crashed]
  }

  expect Exec.calls.size == 6
  expect panel.faults.series().map(it => (it.first.errors, it.count))
    == [("a broke", 3), ("b broke", 3)]
}

test "a second answer is caught while another calculator is still working" {
  Exec.register("a", lasting(answers([1]) + [:sleep(1s), :stdout("1 91 0.25\n")]))
  Exec.register("b", lasting(answers([1], 5s)))
  var panel = start_panel(commands)
  expect kinds(panel.ask(question(), :case)) == [:out_of_turn, none]
}

test "a second answer to the last question is caught at the close" {
  Exec.register("a", lasting(answers([1]) + [:sleep(100ms), :stdout("1 91 0.25\n")]))
  Exec.register("b", Script { steps: answers([1]) + [:sleep(1h)] })
  var panel = start_panel(commands)
  expect kinds(panel.ask(question(), :case)) == [none, none]
  expect kinds(panel.close()) == [:out_of_turn] and panel.spoiled_later == Set.of([1])
}

test "a program that can't run stops the start, but later it's only a fault" {
  Exec.register("a", lasting(answers([1, 2])))
  Exec.register("b", Script { runnable: false })
  expect start_panel(commands) fails CannotStart { calculator: "b", .. }

  Exec.register_once("b", Script { code: 1 })
  var panel = start_panel(commands)
  for _ in 0..2 {
    expect kinds(panel.ask(question(), :case)) == [none, :crashed]
  }
}

test "a fault keeps only the last 2,000 bytes of its errors, even from an earlier turn" {
  noise = "x".repeat(each(0, 3000))
  Exec.register("a", lasting(answers([1, 2])))
  Exec.register("b", Script {
    steps: [:stderr("earlier")]
      + answers([1])
      + [:read_until("\n"), :stderr(noise), :stderr("end")],
    code: 1,
  })

  var panel = start_panel(commands)
  for _ in 0..2 { _ = panel.ask(question(), :case) }
  expect panel.faults.series().map(it => it.first.errors)
    == [if noise.is_empty() { "earlierend" } else { "{noise.last_bytes(1997)}end" }]
}

// What a calculator writes to standard error, before or after an answer. A late one follows a
// pause.
data Remark { length: u8, is_late: Bool }
type Remarks = List<(Remark, Remark)> where 1 <= it.size <= 4
type Ending = exits | exits_when_asked | hangs | babbles | fails_at_close

fn Remark.written(self, label: Str) -> Text { "<{label}>".repeat([0, 1, 150, 700][@length % 4]) }

fn Remark.steps(self, label: Str) -> List<ScriptStep> {
  [:sleep(if @is_late { 400ms } else { 0s }), :stderr(@written(label))]
}

test "any fault shows the end of all that its calculator wrote since it was last started" (
  remarks: Remarks,
  last_words: Remark,
  ending: Ending,
) {
  var steps = List<ScriptStep>(), written = ""
  for at, (before, after) in remarks {
    steps += [ScriptStep.read_until("\n")] + before.steps("b{at}")
    steps += [ScriptStep.stdout("{at + 2} 90 0.25\n")] + after.steps("a{at}")
    written += before.written("b{at}") + after.written("a{at}")
  }

  written += last_words.written("end")
  steps += match ending {
    :exits => last_words.steps("end")
    :exits_when_asked => [ScriptStep.read_until("\n")] + last_words.steps("end")
    :hangs => last_words.steps("end") + [:sleep(1h)]
    :babbles => last_words.steps("end") + [:stdout("hello\n"), :sleep(1h)]
    :fails_at_close => [:read_to_end, :stderr(last_words.written("end"))]
  }

  // Neither the other calculator's errors nor those of an earlier process may be shown. The other
  // takes 300ms, so that a remark can fall on either side of its answer.
  Exec.register_once("a", lasting([]))
  Exec.register("a", lasting([ScriptStep.stderr("other")] + answers([2, 3, 4, 5, 6], 300ms)))
  Exec.register_once("b", lasting([:stderr("earlier")]))
  Exec.register("b", Script { steps, code: 1 })
  var panel = start_panel(commands)
  _ = panel.close()
  for _ in remarks { _ = panel.ask(question(), :case) }
  if ending is :fails_at_close {
    _ = panel.close()
  } else if panel.faults.series().is_empty() {
    _ = panel.ask(question(), :case)
  }

  expect panel.faults.series().map(it => it.first.errors) == [written.last_bytes(2000)]
}

test "faults are grouped by calculator, kind and convention" {
  Exec.register("a", lasting(answers([1, 2, 3, 4])))
  Exec.register_once("b", lasting([:stdout("hello\n")]))
  Exec.register("b", Script { code: 1 })
  var panel = start_panel(commands)
  for name in ["A", "A", "B", "A"] {
    _ = panel.ask(Question { ..question(), convention: name }, :case)
  }

  groups = panel.faults.series().map(it => {
    "{it.first.fault.kind.name} {it.first.question?.convention else "none"} {it.count}"
  })

  expect groups == ["unreadable A 1", "crashed A 2", "crashed B 1"]
}

test "an answer to a rerun doesn't save a calculator, even once it sits out another's case" {
  other = Question { ..question(), convention: "B" }
  Exec.register("a", lasting(answers(List.filled_by(22, at => at + 1))))
  for _ in 0..10 { Exec.register_once("b", Script { code: 1 }) }
  Exec.register_once("b", Script { steps: answers([11]) + [:read_until("\n")], code: 1 })
  Exec.register("b", Script { code: 1 })
  var panel = start_panel(commands)
  for _ in 0..10 { _ = panel.ask(other, :case) }
  expect kinds(panel.ask(question(), :rerun)) == [none, none]
  expect panel.ask(other, :case)[1] is :unasked(:given_up)
  for _ in 0..10 {
    expect kinds(panel.ask(question(), :case)) == [none, :crashed]
  }

  expect panel.standings.given_up().map(it => Text(it.convention)) == ["B", "ACT/360"]
}

test "a calculator has one second to exit once its input is closed" {
  (delay, faults) = each((900ms, 1), (1100ms, 0))
  Exec.register("a", lasting([]))
  Exec.register("b", Script { steps: [:read_to_end, :sleep(delay)], code: 1 })
  var panel = start_panel(commands)
  expect panel.close().size == faults and panel.faults.series().size == faults
}

test "a calculator that has answered isn't timed out along with a slow one" {
  Exec.register("a", lasting(answers([1])))
  Exec.register("b", lasting(answers([1], 11s)))
  var panel = start_panel(commands)
  expect kinds(panel.ask(question(), :case)) == [none, :silent]
}

test "an answer at the last moment doesn't cost the next question a fault" {
  Exec.register("a", lasting(answers([1, 2])))
  Exec.register_once("b", lasting(answers([1], 10s + 1ms * each(-2..=2)) + answers([2])))
  Exec.register("b", lasting(answers([2])))
  var panel = start_panel(commands)
  first = kinds(panel.ask(question(), :case))
  expect kinds(panel.ask(question(), :case)) == [none, none]
  expect first == if Exec.calls.size == 2 { [none, none] } else { [none, :silent] }
}

test "a calculator that breaks the protocol is stopped without waiting for its timeout" {
  Exec.register("a", lasting(answers([1])))
  Exec.register("b", lasting([:stdout("hello\n")]))
  began = Clock.monotonic()
  var panel = start_panel(commands)
  expect kinds(panel.ask(question(), :case)) == [none, :unreadable]
  expect Clock.monotonic() - began < 1s
}
