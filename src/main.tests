// Runs the real main on simulated calculators, and reads its report. The tests that use these
// helpers are in command/, with a file for each subject.
import server/scenarios { CommandResult, read_file, run_command, write_file }
import ./helpers { pair }
import ./simulated/calculators

pub const one_day = "--from 2024-02-29 --to 2024-02-29"
pub const late_february = "--from 2024-02-20 --to 2024-02-29"

pub const coupons = """
  # 4.25% of 2054
  2023-11-15 2024-05-15
  2024-05-15 2024-11-15
  2024-11-15 2025-05-15
  """

pub fn with_calculators(scene: fn()) {
  scenarios.run(main, autostart: false, other_programs: name => calculators.run(name), scene)
}

pub fn run_knowing(file: [u8], arguments: Str) -> CommandResult {
  write_file("known.txt", file)
  run_command("--known known.txt {arguments}")
}

pub fn run_with_pairs(file: [u8], arguments: Str) -> CommandResult {
  write_file("pairs.txt", file)
  run_command("--pairs pairs.txt {arguments}")
}

// Returns a convention's row of the table, with single spaces.
pub fn row(result: CommandResult, convention: Str) -> Text {
  lines = result.stdout.lines()
  line = lines.first_where(line => line.starts_with(convention)) else panic("there's no such row")
  line.words().list().join(" ")
}

pub fn lines_after(prefix: Str, result: CommandResult) -> List<Text> {
  result.stdout.lines().filter_map(line => Text(try line.strip_prefix(prefix)))
}

pub fn reported(result: CommandResult) -> List<Text> { lines_after("Disagreement: ", result) }

pub fn days_of(question: Str) -> Int {
  [_, start, end] = question.words().list() else panic("a question has three words")
  pair(start, end).days()
}

// The lines that the calculators that log have been sent.
pub fn asked() -> List<Text> {
  (read_file("asked") else panic("nothing was asked")).lines().map(line => Text(line))
}
