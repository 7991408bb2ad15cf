// Which years, months and days make a date in the Gregorian calendar.
import time { Date }

// The claims describe the calendar in other terms than the code does, so that the two don't share
// a slip. Here, a year is a leap year if it adds one to the count of leap days.
spec fn leap_days_through(year: Int) -> Int {
  year.floor_div(4) - year.floor_div(100) + year.floor_div(400)
}

spec fn month_length(year: Int, month: Int) -> Int {
  february = 28 + leap_days_through(year) - leap_days_through(year - 1)
  if month == 2 { february } else if month <= 7 { 30 + month % 2 } else { 31 - month % 2 }
}

pub spec fn is_on_calendar(year: Int, month: Int, day: Int) -> Bool {
  1 <= month <= 12 and 1 <= day <= month_length(year, month)
}

// No Date is off the calendar, whether this module or the library made it.
claim every date: Date { is_on_calendar(date.year, date.month, date.day) }

fn is_leap_year(year: Int) -> Bool { year % 4 == 0 and (year % 100 != 0 or year % 400 == 0) }

pub fn last_day(year: Int, month: time.Month) -> time.Day {
  claim result == month_length(year, month)

  match month {
    2 => if is_leap_year(year) { 29 } else { 28 }
    4 | 6 | 9 | 11 => 30
    else => 31
  }
}

pub fn is_valid(year: Int, month: Int, day: Int) -> Bool {
  claim result == is_on_calendar(year, month, day)
  claim never panics

  1 <= month <= 12 and 1 <= day <= last_day(year, month)
}

// Returns none if there's no such day, or if its year can't be written in four digits.
pub fn date_of(year: Int, month: Int, day: Int) -> Date? {
  claim (result is not none) == (is_on_calendar(year, month, day) and 0 <= year <= 9999)
  claim if result is some(date) {
    date.year == year and date.month == month and date.day == day
  }

  claim never panics

  if not is_valid(year, month, day) { return none }
  Date { year: try time.Year.of(year), month, day }
}

pub fn month_end(date: Date) -> Date { Date { ..date, day: last_day(date.year, date.month) } }
