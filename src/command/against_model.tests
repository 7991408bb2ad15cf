// Compares the whole command with a plain model, on calculators with generated quirks.
import random
import server/scenarios { CommandResult, run_command, write_file }
import /src/generate
import /src/helpers { pair }
import /src/main { lines_after, row, run_knowing, with_calculators }
import /src/pairs { Pair }
import /src/shrink
import /src/simulated/quirks { Habit }
import ./plain_model { Column, Model, Rule }

pub type PanelSize = Size where 2 <= it <= 5
pub type Tenths = Int where 0 <= it <= 2
pub data Quirk { calculator: u8, pair: u8, habit: Habit }
pub type Quirks = List<Quirk> where it.size <= 10

pub type Rules = List<Rule> where it.size <= 8

pub type Picks = List<u8> where 1 <= it.size <= 6
type Generated = Size where it <= 4

// Each calculator has a sound habit of its own, so that the lines have plenty to cover.
pub fn varied_habits(size: PanelSize, usual: [u8; 5], changes: Quirks) -> List<List<Habit>> {
  sound = Habit.all.filter(habit => not habit.is_fault)
  var habits =
    List.filled_by(size, at => List.filled(quirks.pairs.size, sound[usual[at] % sound.size]))
  for it in changes {
    habits[it.calculator % size][it.pair % quirks.pairs.size] = it.habit
  }

  habits
}

fn dates_of(it: Pair) -> Text { "{it.start} {it.end}" }

// `planned` has a row for each calculator, with its habit for each pair. `rules` is none for a run
// without --known, and `mine` is empty for one without --pairs.
pub fn check_against_model(
  planned: [List<Habit>],
  tolerance: Int,
  seed: Int,
  rules: List<Rule>? = none,
  mine: List<Text> = [],
  generated: Size = 8,
) {
  var rng = random.new(seed)
  range = pair(quirks.first_day, quirks.last_day)
  drawn = mine.map(dates => pair(dates[..10], dates[11..]))
    + List.filled_by(generated, _ => generate.draw_pair(edit rng, range))

  var arguments = "-n {generated} -c A --seed {seed} --tolerance 0.{tolerance}"
  arguments += " --from {quirks.first_day} --to {quirks.last_day}"
  for at, own in planned {
    arguments += " 'c{at}=quirky {own.map(it => it.name).join(" ")}'"
  }

  if not mine.is_empty() { arguments += " --pairs pairs.txt" }

  with_calculators(() => {
    write_file("pairs.txt", mine.join("\n"))
    result = if rules is some(lines) {
      run_knowing(lines.map(rule => rule.line()).join("\n"), arguments)
    } else {
      run_command(arguments)
    }

    cases = drawn.map(it => dates_of(it))
    var model = Model { habits: planned, tolerance, rules: rules else [] }
    for at in 0..planned.size {
      is_given_up = model.gives_up_on(at, cases)
      expect result.stdout.contains("Given up: c{at} on A, after 10 faults\n") == is_given_up

      // It then answers no case at all.
      if is_given_up { model.habits[at] = planned[at].map(_ => Habit.crashes) }
    }

    counts = Column.all.map(column => cases.count(it => model.column_of(it) == column))
    [agreed, set_aside, disagreed, refused, faulted] = counts else panic("there are five columns")
    exit_code = if disagreed > 0 {
      1
    } else if faulted > 0 or agreed + set_aside == 0 {
      3
    } else {
      0
    }

    known_cell: Text = if rules is none { "" } else { " {set_aside}" }
    expect row(result, "A")
      == "A {cases.size} {agreed}{known_cell} {disagreed} 0 {refused} {faulted}"
    expect result.exit_code == exit_code
    expect result.stdout.contains("The calculators agree") == (exit_code == 0 and set_aside == 0)
    expect result.stdout.contains("Only known differences, in {set_aside} case")
      == (exit_code == 0 and set_aside > 0)
    check_findings(result, model, cases)
    check_nothing_is_hidden(result, model, drawn)
    check_known_lines(result, model, cases)
    for at, own in planned {
      is_listed = result.stdout.contains("Fault: c{at} ")
      if cases.any(it => model.habits_at(it)[at].is_fault) { expect is_listed }
      if not own.any(it => it.is_fault) { expect not is_listed }
    }
  })
}

// Each finding really disagrees and has every calculator's reply, and together they account for
// every case that disagreed, at most once for each two calculators.
fn check_findings(result: CommandResult, model: Model, cases: [Text]) {
  disagreed = cases.count(it => model.column_of(it) is :disagreed)
  lines = result.stdout.lines().map(line => line.words().list().join(" "))
  var shrunk = 0
  for at, line in lines {
    if line.strip_prefix("Disagreement: A ") is some(dates) {
      expect model.column_of(dates) == :disagreed
      for seat, habit in model.habits_at(dates) {
        expect lines[at + 1 + seat].starts_with("c{seat} {plain_model.row_for(habit)}")
      }
    } else if line.strip_prefix("shrunk from ") is some(rest) {
      count = rest.cut(' ').0.to_int() else panic("it isn't a count")
      expect 1 <= count <= disagreed
      shrunk += count
    }
  }

  differences = cases.sum(case => model.twos().count(two => model.is_new(case, two)))
  expect disagreed <= shrunk <= differences
}

// Any two calculators with a new difference on a case have one in some finding. If nobody has
// faults, the findings are just where the cases shrink to for each two.
fn check_nothing_is_hidden(result: CommandResult, model: Model, drawn: [Pair]) {
  range = pair(quirks.first_day, quirks.last_day)
  shown = lines_after("Disagreement: A ", result)
  var sources = Map<Text, List<Pair>>()
  for case in drawn {
    var reached = Set<Text>()
    for two in model.twos() {
      if model.is_new(dates_of(case), two) {
        expect shown.any(dates => model.is_new(dates, two))
        reached.add(dates_of(shrink.shrink(case, range, it => model.is_new(dates_of(it), two))))
      }
    }

    for dates in reached { sources.get_or_insert(dates, []).push(case) }
  }

  if model.habits.any(own => own.any(it => it.is_fault)) { return }
  expect shown.sorted() == sources.keys().sorted()
  for at, line in lines_after("  shrunk from ", result) {
    cases = sources[shown[at]]
    expect line == "{cases.size.with_noun("case", "cases")}, first {cases[0]}"
  }
}

fn check_known_lines(result: CommandResult, model: Model, cases: [Text]) {
  paragraph = model.rules.map(rule => {
    seen = cases.filter(case => model.twos().any(two => model.covers(rule, case, two)))
    count: Text = if seen.is_empty() {
      "never seen"
    } else {
      "{seen.size.with_noun("case", "cases")}, first A {seen[0]}"
    }

    "Known: {rule.line()}\n  {count}\n"
  })

  expect lines_after("Known: ", result).size == paragraph.size
  expect paragraph.is_empty() or result.stdout.contains("{paragraph.join("")}\nConvention")
}

test "any calculators are counted and reported as a plain model says" (
  size: PanelSize,
  changes: Quirks,
  tolerance: Tenths,
  seed: Int,
) with scenarios {
  var habits = List.filled(size, List.filled(quirks.pairs.size, Habit.right))
  for it in changes {
    habits[it.calculator % size][it.pair % quirks.pairs.size] = it.habit
  }

  check_against_model(habits, tolerance, seed)
}

test "each calculator of four counts, whatever it does" with scenarios {
  var habits = List.filled(4, List.filled(quirks.pairs.size, Habit.right))
  habits[each(0..4)] = List.filled(quirks.pairs.size, each(Habit.all))
  check_against_model(habits, 1, 1)
}

test "any known differences are set aside as a plain model says" (
  size: PanelSize,
  usual: [u8; 5],
  changes: Quirks,
  tolerance: Tenths,
  seed: Int,
  rules: Rules,
) with scenarios {
  check_against_model(varied_habits(size, usual, changes), tolerance, seed, rules)
}

test "a line that allows everything sets aside any habit but a fault" with scenarios {
  var habits = List.filled(3, List.filled(quirks.pairs.size, Habit.right))
  seat = each(0..3)
  habits[seat] = List.filled(quirks.pairs.size, each(Habit.all))
  rule = Rule {
    seat,
    scope: :this_one,
    condition: each(:always, :spans_leap),
    days: :unlimited,
    years: :unlimited,
    may_refuse: true,
  }

  check_against_model(habits, 0, 1, [rule])
}

test "my own pairs are counted and reported like generated ones, as a plain model says" (
  size: PanelSize,
  usual: [u8; 5],
  changes: Quirks,
  tolerance: Tenths,
  seed: Int,
  rules: Rules?,
  picks: Picks,
  generated: Generated,
) with scenarios {
  mine = picks.map(pick => quirks.pairs[pick % quirks.pairs.size])
  check_against_model(varied_habits(size, usual, changes), tolerance, seed, rules, mine, generated)
}

test "whatever a calculator does on just one pair of mine, it counts" with scenarios {
  var habits = List.filled(2, List.filled(quirks.pairs.size, Habit.right))
  habits[1][each(0..quirks.pairs.size)] = each(Habit.all)
  check_against_model(habits, 0, 1, mine: quirks.pairs, generated: 0)
}
