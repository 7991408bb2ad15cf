// The calculators for the tests of the whole command. A program's name says how it behaves, and
// most are a case of one of the families here, with hyphens for its underscores.
import io
import tasks
import /src/helpers { date, is_leap_day }
import ./questions { Crash, Question, argument, arguments, serve }
import ./quirks

pub fn run(program: Str) -> u8 {
  name = program.replace("-", "_")
  if Steady.from_name(name) is some(it) {
    return serve(question => question.reply(it.answer(question)))
  }

  if Unsteady.from_name(name) is some(it) {
    return serve(question => question.reply(it.answer(question)))
  }

  if Failing.from_name(name) is some(it) { return serve(question => it.handle(question)) }
  if OutOfTurn.from_name(name) is some(it) { return serve(question => it.handle(question)) }

  match program {
    "quirky" => quirks.run()
    "in-turn" => quirks.run_in_turn()
    "fickle" => quirks.run_fickle()
    "by-convention" => run_by_convention(has_cache: false)
    "cached" => run_by_convention(has_cache: true)
    "audit" => run_audit()
    "refuses-again" => run_refuses_again()
    else => panic("there's no such calculator")
  }
}

// The right answer counts actual days, and takes a year to have 1,000 of them. It's the same for
// any convention but TYPO, which is refused.
fn accrual(question: Question, extra_days: Int = 0, years: Text? = none) -> Text {
  days = question.days() + extra_days
  fraction = years else "{days}e-3"
  if question.convention == "TYPO" { "error no" } else { "{days} {fraction}" }
}

fn day_if(condition: Bool) -> Int {
  if condition { 1 } else { 0 }
}

// These always give the same answer to a question.
type Steady =
  | good
  | one_more
  | long_weeks
  | one_far_period
  | no_31st
  | no_leap_day
  | two_bugs  // Neither bug can shrink into the other.
  | short_years
  | rounds
  | rounds_no_leap_day
  | off_by  // `units=N` adds N times 1e-10 years.
  | one_coupon
  | refuses_long
  | refuses_same_day
  | escapes

fn Steady.answer(self, question: Question) -> Text {
  (start, end, days) = (question.start, question.end, question.days())
  leap_day = day_if(is_leap_day(end) and days > 0)
  match self {
    :good => accrual(question)
    :one_more => accrual(question, 1)
    :long_weeks => accrual(question, day_if(days >= 7))
    :one_far_period => accrual(question, day_if(question.dates() == "2109-02-01 2110-07-31"))
    :no_31st => accrual(question, -day_if(end.day == 31 and days > 0))
    :no_leap_day => accrual(question, -leap_day)
    :two_bugs => {
      is_wrong = (start.year >= 2100 and days >= 100) or (start.year < 2000 and days == 0)
      accrual(question, day_if(is_wrong))
    }
    :short_years => accrual(question, years: "{2 * days}e-3")
    :rounds => accrual(question, years: "{days}.1e-3")
    :rounds_no_leap_day => accrual(question, -leap_day, "{days - leap_day}.1e-3")
    :off_by => accrual(question, years: "{days * 10_000_000 + argument("units")}e-10")
    :one_coupon if question.dates() == "2024-05-15 2024-11-15" => accrual(question, years: "0.5")
    :refuses_long if days >= 3 => "error too long"
    :refuses_same_day if days == 0 => "error empty period"
    :one_coupon | :refuses_long | :refuses_same_day => accrual(question)
    :escapes => "error \u{1b}[2J"
  }
}

// These may give another answer when they're asked again. One is warm after its first question.
type Unsteady =
  | wrong_when_warm
  | long_when_warm
  | wobbles_when_warm  // `units=N` makes an empty period N times 1e-10 years.
  | refuses_when_warm
  | slips  // Each `at=N` names a question that it gets wrong.
  | drifts
  | drifts_aloud

fn Unsteady.answer(self, question: Question) -> Text {
  (days, is_warm) = (question.days(), question.nth > 1)
  match self {
    :wrong_when_warm => accrual(question, day_if(is_warm and days == 0))
    :long_when_warm => accrual(question, day_if(is_warm and days > 100))
    :wobbles_when_warm if is_warm and days == 0 =>
      accrual(question, years: "{argument("units")}e-10")
    :refuses_when_warm if is_warm => "error tired"
    :wobbles_when_warm | :refuses_when_warm => accrual(question)
    :slips => accrual(question, day_if(arguments("at").has(question.number)))
    :drifts => accrual(question, question.number)
    :drifts_aloud => {
      io.print_error("drifting")
      accrual(question, question.number)
    }
  }
}

// These crash, or are slow to answer.
type Failing =
  | dead
  | crashes_with_escapes
  | crashes_third
  | crashes_at_first_rerun
  | crashes_under  // `days=N` is the shortest period that it answers.
  | crashes_in_july
  | only_a
  | answers_tenth
  | port  // It also adds a day to a period that starts on a leap day.
  | slow
  | hangs  // `nth=N` says at which question after each start.
  | mute

fn Failing.handle(self, question: Question) {
  match self {
    :dead => crash_saying("no such table")
    :crashes_with_escapes => crash_saying("\u{1b}[2Jbroken")
    :crashes_third => if question.nth == 3 { crash_saying("out of\tcheese") }
    :crashes_at_first_rerun => if question.nth == 1
        and question.number > 1
        and not io.exists("crashed") {
      io.save("crashed", "")
      fail Crash {}
    }
    :crashes_under => if question.days() < argument("days") { fail Crash {} }
    :crashes_in_july => if question.start.month == 7 and question.days() == 0 { fail Crash {} }
    :only_a => if question.convention != "A" { fail Crash {} }
    :answers_tenth => {
      io.append_lines("asked", "{question.number}\n")
      if io.read_text("asked").lines().size != 10 { fail Crash {} }
    }
    :port => if question.end.year >= 2100 { fail Crash {} }
    :slow => _ = tasks.sleep(1s)
    :hangs => if question.nth == argument("nth") { _ = tasks.sleep(forever) }
    :mute => return
  }

  question.reply(accrual(question, day_if(self is :port and is_leap_day(question.start))))
}

fn crash_saying(message: Str) {
  _ = Stderr.write("{message}\n")
  fail Crash {}
}

// These write more than their answers. In an argument that's written out, commas stand for spaces
// and a semicolon for a line's end, as in "1,9,9;".
type OutOfTurn =
  | banner
  | echoes
  | corrects  // Before it answers question `at=N`, it answers question `earlier=N` again.
  | corrects_after_answering
  | corrects_while_shrinking
  | interjects  // At question `at=N`, it writes out its second argument and crashes.
  | stirs_when_idle

fn OutOfTurn.handle(self, question: Question) {
  answer = accrual(question)
  match self {
    :banner => if question.nth == 1 { io.write_stdout("\u{1b}[1mready\n") }
    :echoes => {
      question.reply(answer)
      _ = tasks.sleep(10ms)
    }
    :corrects => if question.number == argument("at") {
      io.write_stdout("{argument("earlier")} 9 9\n")
    }
    :corrects_after_answering => if question.number == 2 {
      return question.reply("{answer}\n1 9 9")
    }
    :corrects_while_shrinking => if question.nth > 1 and question.start == date("2022-12-30") {
      io.write_stdout("1 9 9\n")
    }
    :interjects => if question.number == argument("at") {
      write_out(Env.args()[1])
      fail Crash {}
    }
    :stirs_when_idle => return stir_when_idle(question)
  }

  question.reply(answer)
}

// It never answers B. Just after its eleventh answer to A, it writes out its argument, or crashes
// if that's "exit".
fn stir_when_idle(question: Question) {
  Failing.only_a.handle(question)
  if question.number != 21 { return }
  _ = tasks.sleep(1500ms)
  if Env.args()[0] == "exit" { fail Crash {} }
  write_out(Env.args()[0])
}

fn write_out(text: Str) { io.write_stdout(text.replace(",", " ").replace(";", "\n")) }

// Once its input ends, it refuses question 1.
fn run_refuses_again() -> u8 {
  exit_code = serve(question => question.reply(accrual(question)))
  io.write_stdout("1 error no\n") catch _ { return 70 }
  exit_code
}

// Answers 5 days under A, and otherwise the days in its argument. Its cache holds the last dates'
// answer, and forgets the convention.
fn run_by_convention(has_cache: Bool) -> u8 {
  var last_dates = "", days = ""
  serve(question => {
    if not has_cache or question.dates() != last_dates {
      days = if question.convention == "A" { "5" } else { "{Env.args()[0]}" }
    }

    last_dates = question.dates()
    question.reply("{days} 1")
  })
}

// Complains while it answers a start in November, and exits with 1 at its next question. It exits
// with 4 once its input ends.
fn run_audit() -> u8 {
  io.print_error("started")
  var is_full = false
  exit_code = serve(question => {
    if is_full { fail Crash {} }
    if question.start.month == 11 {
      io.print_error("audit log is full")
      is_full = true
      _ = tasks.sleep(100ms)
    }

    question.reply(accrual(question))
  })

  if exit_code == 0 { 4 } else { 1 }
}
