fn after(take turn: Turn, pieces: [Str], status: exec.ExitStatus? = none) -> Reply? {
  for piece in pieces { turn.hear(piece) }
  if status is some(ending) { turn.end(ending) }
  turn.reply
}

fn fault(kind: FaultKind, detail: Str = "") -> Reply { :failed(Fault { kind, detail }) }

test "an answer counts once its line is complete, however it's cut up" {
  line = "17 90 0.25\r\n"
  at = each(0..line.size)
  expect after(Turn.answering(17), [line[..at]]) is none
  expect after(Turn.answering(17), [line[..at], line[at..]]) is some(:answered(:accrual(90, _, _)))
}

test "a second line spoils the answer, however it's cut up" {
  lines = "17 90 0.25\n17 90 0.25\n"
  at = each(0..lines.size)
  expect after(Turn.answering(17), [lines[..at], lines[at..]])
    is some(:failed(Fault { kind: :out_of_turn, .. }))
}

test "a line for another question, or for none, is a fault" {
  expect after(Turn.answering(17), ["18 1 1\n"]) == fault(:out_of_turn, `it wrote "18 1 1"`)
  expect after(Turn.answering(17), ["16 1 1\n17 1 1\n"]) == fault(:out_of_turn, `it wrote "16 1 1"`)
  expect after(Turn.answering(17), ["ok 1 1\n17 1 1\n"]) == fault(:unreadable, `it wrote "ok 1 1"`)
  expect after(Turn.answering(17), ["17 1 NaN\n"]) == fault(:unreadable, `it wrote "17 1 NaN"`)
}

test "a second answer to the previous question is a fault, even after this answer" {
  pieces: List<Str> = each(["17 1 1\n16 9 9\n"], ["17 1 1\n", "16 9 9\n"])
  expect after(Turn.answering(17), pieces) == fault(:out_of_turn, `it wrote "16 9 9"`)
}

test "every answer to an earlier question is noted, however it's cut up" {
  lines = "{each("", "17 1 1\n", "oops\n")}16 9 9\n18 9 9\n3 9 9\n12 9"
  at = each(0..=lines.size)
  var turn = each(Turn.answering(17), Turn.closing(17))
  for piece in [lines[..at], lines[at..]] { turn.hear(piece) }
  turn.end(:exited(0))
  expect turn.answered_again == [16, 3, 12]
}

test "an endless line is a fault before it ends" {
  expect after(Turn.answering(1), ["x".repeat(max_line_bytes), "x"])
    == fault(:unreadable, "it wrote \"{"x".repeat(200)}\"")
}

test "a line may have 1 MiB, and no more" {
  padding = " ".repeat(1_048_576 - "1 1 1".size)
  expect after(Turn.answering(1), ["1 1 1{padding}\n"]) is some(:answered(_))
  expect after(Turn.answering(1), ["1 1 1{padding} \n"]) == fault(:unreadable, `it wrote "1 1 1"`)
}

test "a calculator that ends has crashed, whatever it wrote" {
  output = each("", "17 90 0.2", "17 90 0.25\n")
  expect after(Turn.answering(17), [output], :exited(0)) == fault(:crashed, "exit code 0")
  expect after(Turn.answering(17), [output], :killed(11)) == fault(:crashed, "killed by signal 11")
  expect after(Turn.answering(17), [output], :timed_out) == fault(:silent)
}

test "at the end of its input, a calculator may linger but not write or crash" {
  expect after(Turn.closing(17), [], :exited(0)) is none
  expect after(Turn.closing(17), [], :timed_out) is none
  expect after(Turn.closing(17), [], :exited(1)) == fault(:crashed, "exit code 1")
  expect after(Turn.closing(17), ["17 1 1\n"], :exited(0))
    == fault(:out_of_turn, `it wrote "17 1 1"`)
  expect after(Turn.closing(17), ["16 1 1"], :exited(0)) == fault(:out_of_turn, `it wrote "16 1 1"`)
}
