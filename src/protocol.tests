import ./helpers { pair }

const one_year: Years = 1_000_000_000_000_000_000_000_000

test "a question is one line" {
  question = Question { convention: "ACT/360", pair: pair("0987-02-03", "2024-02-29") }
  expect question.line(17) == "17 ACT/360 0987-02-03 2024-02-29\n"
  expect Convention.of(each("", "ACT 360", "ACT\n", "30€/360")) is none
}

test "a year fraction may be written as any language prints it" {
  expect parse_years(each("0.25", ".25", "+0.2500", "2.5e-1", "25E-02")) == one_year / 4
  expect parse_years(each("0", "-0.0", "0e999", "1e-25", "1e-99999999999999999999")) == 0
  expect parse_years("-300") == -300 * one_year
  expect parse_years("0.0000000000000000000000019") == 1
  expect parse_years("999999999999.9999999999999999999999999") == years_limit - 1
}

test "what isn't a plausible number of years is refused" {
  expect parse_years(each("", "NaN", "inf", "0,25", "1/4", "1e12", "-1e99999999999999999999"))
    is none
}

test "a fraction reads back exactly" (millionths: i32) {
  expect parse_years(decimal.text(millionths, 6)) == one_year / 1_000_000 * millionths
}

test "an answer has days and a fraction, or is a refusal" {
  expect parse_answer(each("7 90 0.25", " 7\t90  0.25 \r")) == :accrual(90, one_year / 4, "0.25")
  expect parse_answer("7 error no such  convention") == :refusal("no such convention")
  expect parse_answer("7 error") == :refusal("")
  expect parse_answer(each("", "7", "7 90", "7 90.5 0.25", "7 90 0.25 1", "7 90 NaN")) is none
  expect number_of("7 90 0.25") == 7 and number_of("ready") is none and number_of("") is none
}

test "any days and fraction read back as they were written" (number: Int, days: Int, nanos: i32) {
  fraction = decimal.text(nanos, 9)
  line = "{number} {days} {fraction}"
  expect number_of(line) == number
  expect parse_answer(line) == :accrual(days, one_year / 1_000_000_000 * nanos, fraction)
}

test "no line panics" (line: List<u8>, text: Text) {
  _ = (number_of(line), parse_answer(line), parse_years(text))
}
