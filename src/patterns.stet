// Dates with open parts, such as *-02-last or 2100-*-*.
import time { Date }
import ./calendar
import ./pairs { Pair }

pub type Day = whichever | last | numbered(Int)

// A year or a month that's none can be any.
pub data Pattern { year: time.Year?, month: time.Month?, day: Day }

const all_dates = Pair {
  start: Date { year: 0, month: 1, day: 1 },
  end: Date { year: 9999, month: 12, day: 31 },
}

// Returns none if it isn't written as a date is, or if no real date matches it.
pub fn parse(text: Str) -> Pattern? {
  [year, month, day] = text.split('-').list() else return none
  pattern = Pattern {
    year: if year == "*" { none } else { try time.Year.of(try digits(year, 4)) },
    month: if month == "*" { none } else { try time.Month.of(try digits(month, 2)) },
    day: match day {
      "*" => :whichever
      "last" => :last
      else => :numbered(try digits(day, 2))
    },
  }

  if pattern.occurs_in(all_dates) { pattern } else { none }
}

fn digits(text: Str, width: Int) -> Int? {
  if text.size == width { text.parse_digits(10) } else { none }
}

pub spec fn Pattern.describes(self, date: Date) -> Bool {
  (if @year is some(year) { date.year == year } else { true })
    and (if @month is some(month) { date.month == month } else { true })
    and match @day {
      :whichever => true
      :last => not calendar.is_on_calendar(date.year, date.month, date.day + 1)
      :numbered(day) => date.day == day
    }
}

pub spec fn Pattern.describes_some(self, pair: Pair) -> Bool {
  any date: Date { pair.has(date) and @describes(date) }
}

pub fn Pattern.matches(self, date: Date) -> Bool {
  claim result == @describes(date)

  is_day = match @day {
    :whichever => true
    :last => date == calendar.month_end(date)
    :numbered(day) => date.day == day
  }

  is_day and (@year is none or @year == date.year) and (@month is none or @month == date.month)
}

// Returns true if some date from the pair's start to its end matches. A pair can span millions of
// days, so this tries one day of each month that could match. If the year is open, the next match
// is at most eight years away.
pub fn Pattern.occurs_in(self, pair: Pair) -> Bool {
  claim result == @describes_some(pair)

  for year in (@year else pair.start.year)..(@year else pair.end.year) + 1 {
    invariant every date: Date {
      not (pair.has(date) and @describes(date) and date.year < year)
    }

    for month in (@month else 1)..(@month else 12) + 1 {
      invariant every date: Date {
        not (pair.has(date) and @describes(date) and date.year == year and date.month < month)
      }

      day = match @day {
        :whichever => if year == pair.start.year and month == pair.start.month {
          pair.start.day
        } else {
          1
        }
        :last => calendar.last_day(year, month)
        :numbered(number) => number
      }

      if calendar.date_of(year, month, day) is some(date) and pair.has(date) { return true }
    }
  }

  false
}
