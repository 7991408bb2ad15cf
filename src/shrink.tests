import random
import ./generate
import ./helpers { ends_february, pair, three_centuries }

// Some ways that real calculators go wrong, and the pair that each should shrink to.
table Bug                | start: Str   | end: Str {
  always                 | "2022-12-31" | "2022-12-31"
  ends_on_31st           | "2022-12-30" | "2022-12-31"
  crosses_new_year       | "2022-12-31" | "2023-01-01"
  starts_at_february_end | "2023-02-28" | "2023-03-01"
  february_end_to_31st   | "2023-02-28" | "2023-03-31"
  holds_leap_day         | "2024-02-28" | "2024-02-29"
  takes_2100_for_leap    | "2100-02-28" | "2100-03-01"
}

fn Bug.shows_at(self, it: Pair) -> Bool {
  match self {
    :always => true
    :ends_on_31st => it.days() > 0 and it.end.day == 31
    :crosses_new_year => it.start.year != it.end.year
    :starts_at_february_end => it.days() > 0 and ends_february(it.start)
    :february_end_to_31st => ends_february(it.start) and it.end.day == 31
    :holds_leap_day => List
      .filled_by(it.end.year - it.start.year + 1, at => it.start.year + at)
      .any(year => {
        Date.of(year, 2, 29) is some(day) and it.start < day <= it.end
      })
    :takes_2100_for_leap => it.covers(pair("2100-02-28", "2100-03-01"))
  }
}

test "each bug shrinks to one simple pair, wherever it was found" {
  bug = each(Bug.all)
  var rng = random.new(1)
  found = List
    .filled_by(300, _ => generate.draw_pair(edit rng, three_centuries()))
    .filter(it => bug.shows_at(it))
  expect found.size > 0
  for first in found.first_items(20) {
    expect shrink(first, three_centuries(), it => bug.shows_at(it)) == pair(bug.start, bug.end)
  }
}

test "a pair stays inside a range that doesn't hold home" {
  range = pair("1950-06-10", "1960-06-20")
  expect shrink(range, range, _ => true) == pair("1960-05-31", "1960-05-31")
}

test "a bug that needs a long period shrinks to the shortest" {
  expect shrink(three_centuries(), three_centuries(), it => it.days() > 1000).days() == 1001
}

test "no proposal disagrees once shrinking ends, however odd the bug" (found: Pair, salt: u8) {
  range = pair("0000-01-01", "9999-12-31")
  smallest = shrink(found, range, it => is_odd(it, salt))
  expect smallest == found or is_odd(smallest, salt)
  expect not proposals(smallest, range).any(it => is_odd(it, salt))
}

fn is_odd(it: Pair, salt: u8) -> Bool { (it.start.day * 7 + it.days() + salt) % 11 == 0 }

test "moving either date in by a day is always proposed" (it: Pair) {
  if it.days() == 0 { return }
  proposed = proposals(it, it)
  expect proposed.any(next => next.start == it.start and next.days() == it.days() - 1)
  expect proposed.any(next => next.end == it.end and next.days() == it.days() - 1)
}
