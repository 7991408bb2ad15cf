// A pair of dates, which is both what a calculator is asked about and the range that dates are
// drawn from.
import time { Date }

pub data Pair { start: Date, end: Date } where start.day_number() <= end.day_number()

pub Pair is Shown {
  fn text(self) -> Text { "{@start} to {@end}" }
}

// Returns none if the dates are out of order.
pub fn Pair.of(start: Date, end: Date) -> Pair? {
  if end.is_before(start) { none } else { Pair { start, end } }
}

pub fn Pair.days(self) -> Int {
  claim result == time.days_between(@start, @end)

  @end.day_number() - @start.day_number()
}

pub fn Pair.has(self, date: Date) -> Bool {
  @start.day_number() <= date.day_number() <= @end.day_number()
}

pub fn Pair.covers(self, other: Pair) -> Bool {
  claim result == not (other.start.is_before(@start) or @end.is_before(other.end))

  @has(other.start) and @has(other.end)
}
