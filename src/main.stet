// referee [OPTIONS] NAME=COMMAND NAME=COMMAND...
import children
import cli
import io
import shlex
import sockets
import system
import time { Date }
import ./known { Criteria }
import ./line_file { BadLine }
import ./own_pairs
import ./pairs { Pair }
import ./panel { Calculator, Panel }
import ./protocol { Convention }
import ./referee { Plan }
import ./report

const usual_conventions: List<Convention> = [
  "ACT/360", "ACT/365F", "ACT/ACT-ISDA", "30/360-US", "30E/360",
]

// What's proved of referee.run and Panel.ask holds for the whole command, since they get the
// analyst's own plan and nothing else writes to a calculator.
claim before referee.run(plan) { last read_plan returned wanted and wanted == plan }
claim never uses Panel.ask except [referee.run]
claim never uses children.Children.send except [Panel.ask]

// Runs accrual calculators side by side on generated pairs of dates, and shrinks each disagreement.
data Options {
  calculators: List<Text>,  // two or more, each as NAME=COMMAND
  // a convention to try, in place of the usual five
  conventions: List<Convention>,
  pairs: List<cli.File>,  // your own pairs to ask first, a start and an end to each line
  cases: Int = 1000,  // how many pairs to generate for each convention
  seed: Int?,  // repeat the pairs of an earlier run
  from: Date = Date { year: 1900, month: 1, day: 1 },  // the earliest date
  to: Date = Date { year: 2199, month: 12, day: 31 },  // the latest date
  tolerance: Text = "1e-9",  // how far year fractions may differ and still agree
  known: List<cli.File>,  // the differences to set aside, one to each line
  timeout: Timeout = 10s,  // how long a calculator may take over one answer
}

Options is cli.Cli {
  calculators as "CALCULATOR"
  conventions as "-c --convention NAME"
  pairs as "--pairs FILE"
  cases as "-n --cases N"
  from as "--from DATE"
  to as "--to DATE"
  tolerance as "--tolerance YEARS"
  known as "--known FILE"
}

type Timeout = Duration where it > 0s, "has to be more than 0s"

fn read_plan() -> Plan {
  claim if succeeds {
    last cli.read<Options> returned options
      and result.range.start == options.from
      and result.range.end == options.to
      and result.criteria.tolerance == protocol.parse_years(options.tolerance)
      and result.calculators.size == options.calculators.size
      and (not options.known.is_empty() or result.criteria.known.is_empty())
      and own_pairs.parse.calls.size == options.pairs.size
      and result.own_pairs == own_pairs.parse.calls.flat_map(call => call.result else [])
      and result.conventions
        == if options.conventions.is_empty() { usual_conventions } else { options.conventions }
  }

  claim if succeeds {
    every pair in result.own_pairs { result.range.covers(pair) }
  }

  // A run always has something to ask.
  claim if succeeds {
    result.cases >= 1 or (result.cases == 0 and not result.own_pairs.is_empty())
  }

  options = cli.read<Options>("referee")
  fewest_cases = if options.pairs.is_empty() { 1 } else { 0 }
  if options.cases < fewest_cases { fail invalid("--cases: has to be at least {fewest_cases}") }

  calculators = options.calculators.map(operand => parse_calculator(operand))
  if calculators.size < 2 {
    fail invalid("it takes at least two calculators to disagree")
  }

  names = calculators.map(calculator => calculator.name)
  if Set.of(names).size < names.size { fail invalid("two calculators have the same name") }

  range = Pair.of(options.from, options.to) else fail invalid("--from is after --to")
  tolerance = protocol.parse_years(options.tolerance)
    else fail invalid("--tolerance has to be a number of years, such as 1e-9")
  if tolerance < 0 { fail invalid("--tolerance can't be negative") }
  lines =
    options.known.flat_map(file => read_entries("--known", file, text => known.parse(text, names)))

  Plan {
    calculators,
    conventions: if options.conventions.is_empty() {
      usual_conventions
    } else {
      options.conventions
    },
    own_pairs: options.pairs.flat_map(file => read_pairs(file, range)),
    cases: options.cases,
    seed: options.seed else Random.below(1_000_000_000),
    range,
    criteria: Criteria { tolerance, known: lines },
    has_known_file: not options.known.is_empty(),
    timeout: options.timeout,
  }
}

// A mistake is named with the option and the file.
fn read_entries<T: Owned, P: Owned + Shown>(
  option: LogLine,
  file: cli.File,
  parse: fn(Str) -> List<T> fails BadLine<P>,
) -> List<T> {
  contents = io.read(file.path()) catch e { fail invalid("{option}: {e}") }

  // A comment in another encoding is still a comment.
  parse(contents.utf8_lossy()) catch bad {
    fail invalid("{option}: {file}: line {bad.number}: {bad.problem}")
  }
}

fn read_pairs(file: cli.File, range: Pair) -> List<Pair> {
  listed = read_entries("--pairs", file, text => own_pairs.parse(text, range))
  if listed.is_empty() { fail invalid("--pairs: {file}: the file has no pairs") }
  listed
}

fn parse_calculator(operand: Str) -> Calculator {
  (name, line) = operand.cut('=')
  if not protocol.is_one_word(name) { fail not_a_calculator() }
  command = shlex.split(line else fail not_a_calculator())
    else fail invalid("a calculator's command has an unfinished quote or escape")
  if command.is_empty() { fail not_a_calculator() }
  Calculator { name, command }
}

fn not_a_calculator() -> cli.Error {
  invalid("write each calculator as NAME=COMMAND, such as old='python3 old.py'")
}

fn invalid(message: LogLine) -> cli.Error { cli.invalid("referee", message) }

fn run(plan: Plan) -> u8 {
  proved require every pair in plan.own_pairs { plan.range.covers(pair) }
  claim if result == 0 { referee.were_own_pairs_asked(plan) }
  claim if result == 0 { referee.was_nothing_new(plan) }
  claim if result == 0 and plan.criteria.known.is_empty() { referee.was_all_well(plan) }

  results = referee.run(plan) catch panel.CannotStart(e) {
    return io.report(2, "referee: can't start {e.calculator}: {system.unquoted_line(e.reason)}")
  }

  Console.print(report.text(results, plan).trim_end())
  results.outcome().exit_code
}

fn main() -> u8 {
  plan = read_plan() catch e { return cli.report(e) }
  (exit_code, received) = sockets.until_signal([:int, :term, :hup], 10s, () => run(plan))
  if received is some(signal) { Signals.exit_with_signal(signal) }
  exit_code
}
