// Simulated calculators for the tests of the whole command. A program's name says how it behaves.
import io
import tasks
import ./questions { Crash, Question, serve }
import ./quirks

// Counts actual days, whatever the convention, and takes a year to have 1,000 of them.
pub fn run(program: Str) -> u8 {
  if program == "quirky" { return quirks.run() }
  if program == "in-turn" { return quirks.run_in_turn() }
  if program == "fickle" { return quirks.run_fickle() }
  if program is "by-convention" | "cached" { return run_by_convention(program == "cached") }
  if program == "audit" { return run_audit() }
  exit_code = serve(question => reply(program, question))
  if program == "refuses-again" {
    io.write_stdout("1 error no\n") catch _ { return 70 }
  }

  exit_code
}

// Answers 5 days under A, and otherwise the days in its argument. Its cache holds the last dates'
// answer, and forgets the convention.
fn run_by_convention(has_cache: Bool) -> u8 {
  var last_dates = "", days = ""
  serve(question => {
    if not has_cache or question.dates() != last_dates {
      days = if question.convention == "A" { "5" } else { "{Env.args()[0]}" }
    }

    last_dates = question.dates()
    question.reply("{days} 1")
  })
}

// Complains while it answers a start in November, and exits with 1 at its next question. It exits
// with 4 once its input ends.
fn run_audit() -> u8 {
  io.print_error("started")
  var is_full = false
  exit_code = serve(question => {
    if is_full { fail Crash {} }
    if question.start.month == 11 {
      io.print_error("audit log is full")
      is_full = true
      _ = tasks.sleep(100ms)
    }

    reply("good", question)
  })

  if exit_code == 0 { 4 } else { 1 }
}

fn reply(program: Str, question: Question) {
  Question { convention, start, end, nth: asked, .. } = question
  number = "{question.number}"
  var days = question.days(), years: Text? = none
  match program {
    "good" | "refuses-again" => {}
    "one-more" => days += 1
    "short-years" => years = "{2 * days}e-3"
    "off-by-1e-9" => years = "{days}000001e-9"
    "off-by-11e-10" => years = "{days}0000011e-10"
    "long-weeks" => if days >= 7 { days += 1 }
    "one-coupon" => if "{start} {end}" == "2024-05-15 2024-11-15" { years = "0.5" }
    "one-far-period" => if "{start} {end}" == "2109-02-01 2110-07-31" { days += 1 }
    "port" => {
      if end.year >= 2100 { fail Crash {} }
      if start.month == 2 and start.day == 29 { days += 1 }
    }
    "rounds" => years = "{days}.1e-3"
    "no-leap-day" => if end.month == 2 and end.day == 29 and days > 0 { days -= 1 }
    "rounds-no-leap-day" => {
      if end.month == 2 and end.day == 29 and days > 0 { days -= 1 }
      years = "{days}.1e-3"
    }
    "refuses-long" => if days >= 3 {
      io.write_stdout("{number} error too long\n")
      return
    }
    "no-31st" => if end.day == 31 and days > 0 { days -= 1 }
    // Neither bug can shrink into the other.
    "two-bugs" => if (start.year >= 2100 and days >= 100) or (start.year < 2000 and days == 0) {
      days += 1
    }
    "refuses-same-day" => if days == 0 {
      io.write_stdout("{number} error empty period\n")
      return
    }
    "wrong-when-warm" => if asked > 1 and days == 0 { days += 1 }
    "long-when-warm" => if asked > 1 and days > 100 { days += 1 }
    "wobbles-when-warm" => if asked > 1 and days == 0 { years = "1e-10" }
    "sags-when-warm" => if asked > 1 and days == 0 { years = "-1e-10" }
    "refuses-when-warm" => if asked > 1 {
      io.write_stdout("{number} error tired\n")
      return
    }
    "slips-twice" => if number is "1" | "3" { days += 1 }  // The first case, and its first rerun.
    "slips-thrice" => if number is "1" | "3" | "5" { days += 1 }  // And its second rerun too.
    "slips-at-rerun" => if number == "3" { days += 1 }
    "drifts" => days += number.to_int() else panic("a question begins with its number")
    "drifts-aloud" => {
      io.print_error("drifting")
      reply("drifts", question)
      return
    }
    "crashes-third" => if asked == 3 {
      io.print_error("out of\tcheese")
      fail Crash {}
    }
    "crashes-at-first-rerun" => if asked == 1 and number != "1" and not io.exists("crashed") {
      io.save("crashed", "")
      fail Crash {}
    }
    "dead" => {
      io.print_error("no such table")
      fail Crash {}
    }
    "mute" => return
    "only-a" => if convention != "A" { fail Crash {} }
    // It never answers B. Just after its eleventh answer to A, it exits or writes its argument.
    "stirs-when-idle" => {
      if convention != "A" { fail Crash {} }
      io.write_stdout("{number} {days} {days}e-3\n")
      if number != "21" { return }
      _ = tasks.sleep(1500ms)
      if Env.args()[0] == "exit" { fail Crash {} }
      io.write_stdout(Env.args()[0].replace(",", " ").replace(";", "\n"))
      return
    }
    "answers-tenth" => {
      io.append_lines("asked", "{number}\n")
      if io.read_text("asked").lines().size != 10 { fail Crash {} }
    }
    "slow" => _ = tasks.sleep(1s)
    "crashes-under" => if Env.args()[0].trim_prefix("days=").to_int() is some(least)
        and days < least {
      fail Crash {}
    }
    "crashes-in-july" => if start.month == 7 and days == 0 { fail Crash {} }
    "hangs-second" => if asked == 2 { _ = tasks.sleep(forever) }
    "hangs-third" => if asked == 3 { _ = tasks.sleep(forever) }
    "hangs-ninth" => if number == "9" { _ = tasks.sleep(forever) } else { days += 2 }
    "echoes" => {
      io.write_stdout("{number} {days} {days}e-3\n")
      _ = tasks.sleep(10ms)
    }
    "corrects-first" => if number == "2" {
      io.write_stdout("2 {days} {days}e-3\n1 9 9\n")
      return
    }
    "corrects-second" => if number == "3" { io.write_stdout("2 9 9\n") }
    "corrects-late" => if number == "4" { io.write_stdout("1 9 9\n") }
    "corrects-while-shrinking" => if asked > 1 and "{start}" == "2022-12-30" {
      io.write_stdout("1 9 9\n")
    }
    // Its arguments are such as "at=4" and "1,9,9;", with commas for spaces and ; for a line's end.
    "interjects" => if Env.args()[0] == "at={number}" {
      io.write_stdout(Env.args()[1].replace(",", " ").replace(";", "\n"))
      fail Crash {}
    }
    "banner" => if asked == 1 { io.write_stdout("\u{1b}[1mready\n") }
    "escapes" => {
      io.write_stdout("{number} error \u{1b}[2J\n")
      return
    }
    "crashes" => {
      _ = Stderr.write("\u{1b}[2Jbroken\n")
      fail Crash {}
    }
    else => panic("there's no such calculator")
  }

  fraction = years else "{days}e-3"
  io.write_stdout(
    if convention == "TYPO" { "{number} error no\n" } else { "{number} {days} {fraction}\n" }
  )
}
