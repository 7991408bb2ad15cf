import ./helpers { date, pair }

fn pattern(text: Str) -> Pattern { parse(text) else panic("it isn't a pattern") }

test "a pattern is written as a date, with any part open" {
  expect parse("2024-02-29") == Pattern { year: 2024, month: 2, day: :numbered(29) }
  expect parse("*-02-last") == Pattern { year: none, month: 2, day: :last }
  expect parse("0000-*-*") == Pattern { year: 0, month: none, day: :whichever }
  expect parse(each("*-*-*", "*-02-29", "2100-*-29", "2023-*-31", "9999-12-last")) is not none
  expect parse(each("", "*", "*-*", "*-*-*-*", "24-*-*", "*-2-*", "*-*-1", "*-+2-*", "20**-*-*"))
    is none
  expect parse(each("last-*-*", "*-last-*", "*-*-LAST", "10000-*-*", "-*-*", "*/*/*")) is none
}

test "a pattern has to match a real date" {
  expect parse(each("2100-02-29", "*-02-30", "*-04-31", "*-*-32", "*-*-00", "*-00-*", "*-13-last"))
    is none
}

test "the last of February depends on the year" {
  expect pattern("*-02-last").matches(date(each("2024-02-29", "2023-02-28", "2100-02-28")))
  expect not pattern("*-02-last").matches(date(each("2024-02-28", "2000-02-28", "2024-03-31")))
}

test "a span includes both of its ends, and nothing beyond them" {
  expect pattern("2100-*-*")
    .occurs_in(each(pair("2099-06-01", "2100-01-01"), pair("2100-12-31", "2101-06-01")))
  expect not pattern("2100-*-*")
    .occurs_in(each(pair("0000-01-01", "2099-12-31"), pair("2101-01-01", "9999-12-31")))
  expect pattern("*-02-29").occurs_in(pair("2096-03-01", "2104-02-29"))
  expect not pattern("*-02-29").occurs_in(pair("2096-03-01", "2104-02-28"))
}

test "a pattern occurs in a pair just if a walk through its days meets a match" (
  start: Date,
  length: u16,
  years_on: u8?,
  month: time.Month?,
  day: u8,
) {
  end = start.plus_days(length % 1500) else start
  sought = Pattern {
    year: if years_on is some(years) { time.Year.of(start.year + years % 5 - 1) } else { none },
    month,
    day: [Day.whichever, :last, :numbered(1), :numbered(15), :numbered(29), :numbered(31)][day % 6],
  }

  expect sought.occurs_in(Pair { start, end }) == start.through(end).any(it => sought.matches(it))
}
