test "February has 29 days only in a leap year" {
  expect is_valid(each(2024, 2000, 1600, 0, -4, -400), 2, 29)
  expect not is_valid(each(2023, 1900, 2100, -1, -100, Int.max_value()), 2, 29)
}

test "months and days outside the calendar are refused" {
  expect not is_valid(2024, each(0, 13, Int.min_value()), 1)
  expect not is_valid(2024, 1, each(0, 32, Int.max_value()))
  expect not is_valid(2024, each(2, 4, 6, 9, 11), 31)
}

test "four centuries have 146,097 days" {
  var days = 0
  for year in 1800..2200 {
    for month in 0..=13 {
      for day in 0..=32 {
        if is_valid(year, month, day) { days += 1 }
      }
    }
  }

  expect days == 146_097
}

test "the day after a month end is a first" (date: Date) {
  if month_end(date).plus_days(1) is some(next) { expect next.day == 1 }
}
