// What every simulated calculator does: it reads questions, and writes replies.
import io
import tasks
import time { Date }
import /src/helpers { date }

pub data Question {
  number: Int,
  convention: Text,
  start: Date,
  end: Date,
  nth: Int,  // its place, from 1, among those that this process has read
}

// Ends the calculator with exit code 70.
pub data Crash {}

// Handles each question of standard input, and returns the calculator's exit code. Any calculator
// can be given these arguments:
// - `log` adds each question to the file "asked".
// - `crash=N` crashes it at the question with that number, and `hang=N` hangs it there.
pub fn serve<E>(handle: fn(Question) fails E) -> u8 {
  var nth = 0
  io.each_stdin_line(line => {
    nth += 1
    text = line.utf8_lossy()
    question = parse(text, nth)
    if Env.args().any(it => it == "log") { io.append_lines("asked", "{text}\n") }
    if arguments("crash").has(question.number) { fail Crash {} }
    if arguments("hang").has(question.number) { _ = tasks.sleep(forever) }
    handle(question)
  }) catch _ {
    return 70
  }

  0
}

fn parse(line: Str, nth: Int) -> Question {
  [number, convention, start, end] = line.words().list() else panic("a question has four words")
  Question {
    number: number.to_int() else panic("a question begins with its number"),
    convention,
    start: date(start),
    end: date(end),
    nth,
  }
}

// Returns the N of each argument that's written as `name=N`.
pub fn arguments(name: Str) -> List<Int> {
  Env.args().filter_map(it => (try it.strip_prefix("{name}=")).to_int())
}

pub fn argument(name: Str) -> Int { arguments(name).first() else panic("an argument is missing") }

pub fn Question.dates(self) -> Text { "{@start} {@end}" }

pub fn Question.days(self) -> Int { time.days_between(@start, @end) }

pub fn Question.reply(self, answer: Str) { io.write_stdout("{@number} {answer}\n") }
