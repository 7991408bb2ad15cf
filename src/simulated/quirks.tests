// Calculators that a generated test describes, by giving each its habits as arguments.
import io
import tasks
import ./questions { Crash, Question, serve }

// They're asked about three days, which make six pairs.
pub const first_day = "2024-02-28"
pub const last_day = "2024-03-01"

pub const pairs: List<Text> = [
  "2024-02-28 2024-02-28",
  "2024-02-28 2024-02-29",
  "2024-02-28 2024-03-01",
  "2024-02-29 2024-02-29",
  "2024-02-29 2024-03-01",
  "2024-03-01 2024-03-01",
]

// What a calculator does with one pair. A fraction is in tenths, and so is the tolerance.
pub table Habit | days: Int? | tenths: Int | is_fault: Bool {
  right         | 1          | 5           | false
  low           | 1          | 4           | false
  high          | 1          | 6           | false
  far           | 1          | 7           | false
  miscounts     | 2          | 5           | false
  refuses       | none       | 0           | false
  crashes       | none       | 0           | true
  hangs         | none       | 0           | true
  misnumbers    | none       | 0           | true
  babbles       | none       | 0           | true
  repeats       | none       | 0           | true
}

pub fn Habit.named(name: Str) -> Habit { Habit.from_name(name) else panic("there's no such habit") }

// Its arguments name its habit for each of the pairs.
pub fn run() -> u8 {
  habits = Env.args().map(name => Habit.named(name))
  serve(question => {
    act(habits[pairs.find(question.dates()) else panic("a pair is out of range")], question)
  })
}

// Its arguments are its name, and then its habits for its questions about A and about B, in turn
// and joined by commas. It logs the questions, so that a restart doesn't lose its place.
pub fn run_in_turn() -> u8 {
  [name, about_a, about_b] = Env.args() else panic("it takes three arguments")
  serve(question => {
    log: Path = "./{name}-{question.convention}"
    io.append_lines(log, "{question.number}\n")
    habits = (if question.convention == "A" { about_a } else { about_b }).split(',').list()
    act(Habit.named(habits[io.read_text(log).lines().size - 1]), question)
  })
}

// Its arguments are its name, and then its habits for its questions, in turn and over again. It
// logs each question's dates with what it did.
pub fn run_fickle() -> u8 {
  arguments = Env.args()
  log: Path = "./{arguments[0]}"
  serve(question => {
    habit = arguments[1 + io.read_text(log).count("\n") % (arguments.size - 1)]
    io.append_lines(log, "{question.dates()} {habit}\n")
    act(Habit.named(habit), question)
  })
}

fn act(habit: Habit, question: Question) {
  match habit {
    :right | :low | :high | :far | :miscounts =>
      question.reply("{habit.days else 0} 0.{habit.tenths}")
    :refuses => question.reply("error no")
    :crashes => fail Crash {}
    :hangs => _ = tasks.sleep(forever)
    :misnumbers => io.write_stdout("9{question.number} 1 0.5\n")
    :babbles => question.reply("1 NaN")
    :repeats => io.write_stdout("{question.number} 1 0.5\n".repeat(2))
  }
}
