// The differences that the analyst already knows of, one to each line of a file.
//
//     old 30/360-US start=*-02-last days=3 years=0.009
import ./comparison { Reply }
import ./line_file
import ./patterns { Pattern }
import ./protocol { Answer, Question, Years }

// How far two counts may differ, in days or in the units of Years.
pub type Allowance = up_to(i128) | unlimited

pub data Line {
  text: Text,         // its words, with single spaces
  calculator: Size?,  // a position on the command line, or none if it isn't in this run
  convention: Text?,  // none for any
  start: Pattern? = none,
  end: Pattern? = none,
  spans: Pattern? = none,
  days: Allowance = :up_to(0),
  years: Allowance = :up_to(0),
  may_refuse: Bool = false,
}

// What a run's answers are compared by.
pub data Criteria { tolerance: Years, known: List<Line> = [] } where tolerance >= 0

// This line names the calculator at `named`, fits the question,
// and allows all that lies between that calculator's answer and the one at `other`.
pub spec fn Line.excuses(
  self,
  question: Question,
  replies: [Reply],
  named: Int,
  other: Int,
  tolerance: Years,
) -> Bool {
  @calculator is some(at)
    and at == named
    and 0 <= named < replies.size
    and 0 <= other < replies.size
    and @fits(question)
    and replies[other] is :answered(:accrual(days, years, _))
    and match replies[named] {
      :answered(:accrual(own_days, own_years, _)) => (@days is :unlimited
          or (@days is :up_to(most) and days - most <= own_days <= days + most))
        and (@years is :unlimited
          or (@years is :up_to(most) and years - most <= own_years <= years + most)
          or years - tolerance <= own_years <= years + tolerance)
      :answered(:refusal(_)) => @may_refuse
      :failed(_) | :unasked(..) => false
    }
}

spec fn Line.fits(self, question: Question) -> Bool {
  (@convention is none or (@convention is some(convention) and convention == question.convention))
    and (@start is none or (@start is some(pattern) and pattern.describes(question.pair.start)))
    and (@end is none or (@end is some(pattern) and pattern.describes(question.pair.end)))
    and (@spans is none or (@spans is some(pattern) and pattern.describes_some(question.pair)))
}

// Returns true if the calculator that this line names differs from the one at `other`, and the line
// allows all of that difference.
pub fn Line.covers(
  self,
  question: Question,
  replies: [Reply],
  other: Size,
  tolerance: Years,
) -> Bool {
  claim result
    == (@calculator is some(named)
      and @excuses(question, replies, named, other, tolerance)
      and comparison.are_at_odds(replies[named], replies[other], tolerance))

  @calculator is some(named)
    and replies[named] is :answered(own)
    and replies[other] is :answered(theirs)
    and comparison.differ(own, theirs, tolerance)
    and @allows(own, theirs, tolerance)
    and @applies_to(question)
}

// Returns true if it covers the difference between any two of the replies.
pub fn Line.covers_any(self, question: Question, replies: [Reply], tolerance: Years) -> Bool {
  for other in 0..replies.size {
    if @covers(question, replies, other, tolerance) { return true }
  }

  false
}

fn Line.allows(self, own: Answer, theirs: Answer, tolerance: Years) -> Bool {
  match (own, theirs) {
    (:accrual(own_days, own_years, _), :accrual(days, years, _)) => {
      years_apart = gap(own_years, years)
      @days.admits(gap(own_days, days)) and (years_apart <= tolerance or @years.admits(years_apart))
    }
    (:refusal(_), _) => @may_refuse
    (_, :refusal(_)) => false
  }
}

fn gap(a: i128, b: i128) -> i128 { max(a, b) - min(a, b) }

fn Allowance.admits(self, apart: i128) -> Bool {
  match self {
    :up_to(most) => apart <= most
    :unlimited => true
  }
}

fn Line.applies_to(self, question: Question) -> Bool {
  claim result == @fits(question)

  if @convention is some(convention) and convention != question.convention { return false }
  if @start is some(pattern) and not pattern.matches(question.pair.start) { return false }
  if @end is some(pattern) and not pattern.matches(question.pair.end) { return false }
  if @spans is some(pattern) and not pattern.occurs_in(question.pair) { return false }
  true
}

pub table Problem | message: LogLine {
  too_short       | "it needs a calculator, a convention and an allowance"
  unknown_term    | "the terms are start=P, end=P, spans=P, days=N, years=Y and refused"
  repeated        | "it has the same term twice"
  bad_pattern     | "a pattern has to match a real date, as *-02-last and 2100-*-* do"
  bad_days        | "days= takes a whole number that isn't negative, or any"
  bad_years       | "years= takes a number of years that isn't negative, or any"
  no_allowance    | "it needs days=N, years=Y or refused"
}

pub Problem is Shown {
  fn text(self) -> LogLine { @message }
}

// `calculators` has the names of those in this run, in order.
pub fn parse(file: Str, calculators: [Text]) -> List<Line> {
  line_file.entries(file).map(entry => {
    parse_line(entry.text, calculators) catch problem { fail entry.bad(problem) }
  })
}

fn parse_line(text: Str, calculators: [Text]) -> Line {
  words = text.words().list()
  [name, convention, _, ..] = words else fail Problem.too_short
  var line = Line {
    text: words.join(" "),
    calculator: calculators.find_where(it => it == name),
    convention: if convention == "*" { none } else { Text(convention) },
  }

  var keys = Set<Text>()
  for term in words[2..] {
    (key, value) = term.cut('=')
    match (key, value) {
      ("start", some(pattern)) => line.start = parse_pattern(pattern)
      ("end", some(pattern)) => line.end = parse_pattern(pattern)
      ("spans", some(pattern)) => line.spans = parse_pattern(pattern)
      ("days", some(days)) => line.days = parse_days(days)
      ("years", some(years)) => line.years = parse_years(years)
      ("refused", none) => line.may_refuse = true
      else => fail Problem.unknown_term
    }

    if not keys.add(key) { fail Problem.repeated }
  }

  if not (keys.has("days") or keys.has("years") or keys.has("refused")) {
    fail Problem.no_allowance
  }

  line
}

fn parse_pattern(text: Str) -> Pattern { patterns.parse(text) else fail Problem.bad_pattern }

fn parse_days(text: Str) -> Allowance {
  if text == "any" { return :unlimited }
  digits = text.trim_prefix("+")
  if digits.is_empty() or not digits.bytes.all(it => it.is_digit()) { fail Problem.bad_days }

  // No two counts of days are further apart than a u64 can hold.
  if digits.to_u64() is some(days) { :up_to(days) } else { :unlimited }
}

fn parse_years(text: Str) -> Allowance {
  if text == "any" { return :unlimited }
  years = protocol.parse_years(text) else fail Problem.bad_years
  if years < 0 { fail Problem.bad_years }
  :up_to(years)
}
