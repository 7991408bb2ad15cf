// A plain model of how the cases come out for calculators with quirks. It's written from README.md
// and NOTES.md, and shares no code with the referee.
import /src/simulated/quirks { Habit, pairs }

// How a finding's row for a calculator with this habit begins, after the name.
pub fn row_for(habit: Habit) -> Text {
  if habit.is_fault { return "fault" }
  days = habit.days else return "refused no"
  "{days.with_noun("day", "days")} 0.{habit.tenths}"
}

pub type Column = agreed | known | disagreed | refused | faulted

// Where a case is counted if nothing is known, given each calculator's habit for its pair.
pub fn column(habits: [Habit], tolerance_tenths: Int) -> Column {
  sound = habits.filter(habit => not habit.is_fault)
  tenths = sound.map(habit => habit.tenths)
  spread = (tenths.max() else 0) - (tenths.min() else 0)
  if sound.any(habit => habit.days != sound[0].days) or spread > tolerance_tenths {
    :disagreed
  } else if sound.size < habits.size {
    :faulted
  } else if sound[0] is :refuses {
    :refused
  } else {
    :agreed
  }
}

// `holds` has a y for each of the six pairs that meets the condition.
pub table Condition | terms: Str                     | holds: Str {
  always            | ""                             | "yyyyyy"
  starts_last       | "start=*-02-last"              | "...yy."
  ends_march        | "end=*-03-*"                   | "..y.yy"
  spans_leap        | "spans=*-02-29"                | ".yyyy."
  both_ends         | "end=2024-*-last start=*-*-28" | ".y...."
}

// No two habits are more than 3 apart.
pub table Limit | days: Str  | years: Str  | most: Int {
  unstated      | ""         | ""          | 0
  one           | "days=1"   | "years=0.1" | 1
  two           | "days=2"   | "years=0.2" | 2
  unlimited     | "days=any" | "years=any" | 9
}

pub table Scope   | word: Str {
  all_conventions | "*"
  this_one        | "A"
  another         | "B"
}

pub type Seat = Size where it <= 4

// A line of the --known file.
pub data Rule {
  seat: Seat,
  scope: Scope,
  condition: Condition,
  days: Limit,
  years: Limit,
  may_refuse: Bool,
}

pub fn Rule.line(self) -> Text {
  allowances = "{@days.days} {@years.years} {if @may_refuse { "refused" } else { "" }}"
  terms: Text = if allowances.is_blank() { "years=0" } else { allowances }
  "c{@seat} {@scope.word} {terms} {@condition.terms}".words().list().join(" ")
}

// A run's calculators, each with its habit for each pair, and what they're compared by.
pub data Model { habits: List<List<Habit>>, tolerance: Int, rules: List<Rule> }

fn position(dates: Str) -> Int { pairs.find(dates) else panic("a pair is out of range") }

pub fn Model.habits_at(self, dates: Str) -> List<Habit> { @habits.map(own => own[position(dates)]) }

pub fn Model.gives_up_on(self, calculator: Int, cases: [Text]) -> Bool {
  cases.size >= 10 and cases[..10].all(dates => @habits_at(dates)[calculator].is_fault)
}

// Every two calculators, by position.
pub fn Model.twos(self) -> List<(Int, Int)> {
  List
    .filled_by(@habits.size, second => List.filled_by(second, first => (Int(first), Int(second))))
    .flat_map(it => it)
}

fn Model.differ(self, dates: Str, two: (Int, Int)) -> Bool {
  habits = @habits_at(dates)
  column([habits[two.0], habits[two.1]], @tolerance) is :disagreed
}

pub fn Model.covers(self, rule: Rule, dates: Str, two: (Int, Int)) -> Bool {
  if rule.scope is :another or rule.condition.holds[position(dates)] != 'y' { return false }
  if not @differ(dates, two) or (rule.seat != two.0 and rule.seat != two.1) { return false }

  habits = @habits_at(dates)
  (own, other) = (habits[rule.seat], habits[two.0 + two.1 - rule.seat])
  other_days = other.days else return false
  own_days = own.days else return rule.may_refuse
  (own_days - other_days).abs() <= rule.days.most
    and (own.tenths - other.tenths).abs() <= max(rule.years.most, @tolerance)
}

pub fn Model.is_new(self, dates: Str, two: (Int, Int)) -> Bool {
  @differ(dates, two) and not @rules.any(rule => @covers(rule, dates, two))
}

pub fn Model.column_of(self, dates: Str) -> Column {
  habits = @habits_at(dates)
  if @twos().any(two => @is_new(dates, two)) { return :disagreed }
  if habits.any(habit => habit.is_fault) { return :faulted }
  if @twos().any(two => @differ(dates, two)) { :known } else { column(habits, @tolerance) }
}

// Reads a fickle calculator's log, and returns the first change in its answer to each case, as a
// fault words it. The cases have to grow, so that no shrinking asks one before its turn.
pub fn changes(log: Str, cases: [Text], tolerance_tenths: Int) -> List<Text> {
  var answers = List<List<Habit>>()
  for line in log.lines() {
    (dates, name) = line.cut_last(' ')
    habit = Habit.named(name else "")
    if answers.size < cases.size and dates == cases[answers.size] { answers.push([]) }
    if dates == cases[answers.size - 1] and not habit.is_fault {
      answers[answers.size - 1].push(habit)
    }
  }

  var found = List<Text>()
  for at, given in answers {
    if given.first_where(it => column([given[0], it], tolerance_tenths) is :disagreed)
        is some(later) {
      found.push("{cases[at]}: \"{given[0].written()}\" became \"{later.written()}\"")
    }
  }

  found
}

fn Habit.written(self) -> Text {
  if @days is some(days) { "{days} 0.{@tenths}" } else { "error no" }
}
