// Draws pairs of dates. Calculators seldom differ in the middle of a month, so the draws lean
// toward month ends, February, leap years and centuries.
import random { Rng }
import time { Date }
import ./calendar
import ./pairs { Pair }

pub fn draw_pair(edit rng: Rng, range: Pair) -> Pair {
  claim range.covers(result)
  claim calendar.is_on_calendar(result.start.year, result.start.month, result.start.day)
  claim calendar.is_on_calendar(result.end.year, result.end.month, result.end.day)

  first = or_any_date(edit rng, awkward_date(edit rng, range), range)
  second = or_any_date(edit rng, partner(edit rng, first, range), range)
  if second.is_before(first) {
    Pair { start: second, end: first }
  } else {
    Pair { start: first, end: second }
  }
}

// A draw can miss, as February 30 does. Any day of the range then takes its place.
fn or_any_date(edit rng: Rng, drawn: Date?, range: Pair) -> Date {
  claim range.has(result)

  if drawn is some(date) and range.has(date) { return date }
  Date.from_day_number(rng.between(range.start.day_number(), range.end.day_number()))
}

fn awkward_date(edit rng: Rng, range: Pair) -> Date? {
  year = rng.between(range.start.year, range.end.year)
  match rng.below(8) {
    0 => awkward_day(edit rng, year - year % 100, 2)
    1 => awkward_day(edit rng, year - year % 4, 2)
    2 => awkward_day(edit rng, year, 2)
    3 => awkward_day(edit rng, year, 12)
    else => awkward_day(edit rng, year, rng.between(1, 12))
  }
}

fn awkward_day(edit rng: Rng, year: Int, month: time.Month) -> Date? {
  day = match rng.below(8) {
    0 => 1
    1 | 2 | 3 => calendar.last_day(year, month)
    4 | 5 => rng.between(28, 31)
    else => rng.between(1, 31)
  }

  calendar.date_of(year, month, day)
}

// The other date of a pair: days away, a coupon period away, near an anniversary, or anywhere.
fn partner(edit rng: Rng, date: Date, range: Pair) -> Date? {
  match rng.below(8) {
    0 => date.plus_days(rng.between(-3, 3))
    1 => date.plus_days(rng.between(-400, 400))
    2 => date.plus_months(3 * rng.between(-4, 4))
    3 => (try date.plus_months(12 * rng.between(-10, 10))).plus_days(rng.between(-1, 1))
    4 | 5 => {
      nearby = try date.plus_months(rng.between(-24, 24))
      awkward_day(edit rng, nearby.year, nearby.month)
    }
    else => awkward_date(edit rng, range)
  }
}
