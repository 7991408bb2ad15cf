// The lines that the referee and a calculator exchange.
//
//     17 ACT/360 2024-02-28 2024-03-01      a question: its number, the convention and the dates
//     17 2 0.005555555555555556             an answer: that number, the days and the year fraction
//     17 error unknown convention           a refusal
import decimal
import ./pairs { Pair }

// The referee only passes a convention's name on, so any word will do.
pub type Convention = Text where is_one_word(it), "has to be one word, in printable ASCII"

pub fn is_one_word(name: Str) -> Bool {
  name.size > 0 and name.bytes.all(byte => byte is '!'..='~')
}

pub data Question { convention: Convention, pair: Pair }

pub Question is Shown {
  fn text(self) -> Text { "{@convention} {@pair.start} {@pair.end}" }
}

pub fn Question.about(self, pair: Pair) -> Question { Question { ..self, pair } }

pub fn Question.line(self, number: Int) -> Text { "{number} {self}\n" }

// A number of years, as a count of 10^-24 years. Floats would misjudge a difference that's exactly
// the tolerance, which is common between calculators that round.
pub type Years = i128 where -years_limit < it < years_limit

const places = 24
const whole_digits = 12
const years_limit: i128 = 1_000_000_000_000_000_000_000_000_000_000_000_000

// Reads a number such as 0.25 or 2.5e-1, and ignores its digits past the 24th place.
pub fn parse_years(text: Str) -> Years? {
  written = try decimal.split(text)
  (digits, exponent) = written.significant()
  if digits.is_empty() { return 0 }

  kept = digits.size + exponent + places
  if kept > whole_digits + places { return none }

  var units: i128 = 0
  for at in 0..kept {
    units = units * 10 + if at < digits.size { digits[at] - '0' } else { 0 }
  }

  if written.is_negative { -units } else { units }
}

// `written` is the year fraction as the calculator wrote it.
pub type Answer = accrual(days: Int, years: Years, written: Text) | refusal(reason: Text)

pub Answer is Shown {
  fn text(self) -> Text {
    match self {
      :accrual(days, _, written) => "{days} {written}"
      :refusal(reason) => "error {reason}"
    }
  }
}

// Keeps just what's compared, since the text can be as long as a line.
pub fn Answer.without_text(self) -> Answer {
  match self {
    :accrual(days, years, _) => :accrual(days, years, "")
    :refusal(_) => :refusal("")
  }
}

// Returns the question's number that a line begins with.
pub fn number_of(line: [u8]) -> Int? { (try line.words().first()).to_int() }

// Reads what follows the question's number.
pub fn parse_answer(line: [u8]) -> Answer? {
  text = line.utf8_lossy()
  words = text.words().list()
  match words {
    [_, "error", ..] => :refusal(words[2..].join(" "))
    [_, days, years] => :accrual(try days.to_int(), try parse_years(years), years)
    else => none
  }
}
