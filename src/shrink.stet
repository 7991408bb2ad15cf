// Shrinks a pair of dates for as long as the calculators go on disagreeing about it.
import time { Date }
import ./calendar
import ./pairs { Pair }

// Pairs that are otherwise alike move toward this day. Its year is an ordinary one, so a minimal
// pair is in a leap year or a century year only if that matters.
const home = Date { year: 2023, month: 1, day: 1 }

// The fixed measure, compared from left to right: the days between the dates, their days from
// month ends, and the start's distance from home. No two pairs have the same measure.
pub fn measure(pair: Pair) -> (Int, Int, Int) {
  claim result.0 >= 0 and result.1 >= 0 and result.2 >= 0

  offset = pair.start.day_number() - home.day_number()
  distance = if offset >= 0 { 2 * offset } else { 1 - 2 * offset }
  (pair.days(), days_from_month_end(pair.start) + days_from_month_end(pair.end), distance)
}

fn days_from_month_end(date: Date) -> Int { min(date.day, calendar.month_end(date).day - date.day) }

// Returns a pair that disagrees, and none of whose proposals does, if `found` disagrees.
pub fn shrink<E>(found: Pair, range: Pair, disagrees: fn(Pair) -> Bool fails E) -> Pair {
  claim if succeeds {
    result == found or (measure(result) < measure(found) and range.covers(result))
  }

  // It only moves to a pair that disagreed, and only stops once no proposal has.
  claim if succeeds { result == found or try_pair(result) returned true }
  claim if succeeds {
    every proposed in proposals(result, range) { try_pair(proposed) returned false }
  }

  var smallest = found
  loop {
    invariant smallest == found or try_pair(smallest) returned true
    decreases (measure(smallest).0, measure(smallest).1, measure(smallest).2)

    smallest = first_disagreeing(proposals(smallest, range), disagrees) else return smallest
  }
}

// Shrinking ends whatever the answers are, provided that each one comes. This can't be claimed of
// `shrink` itself, whose callers wait for other processes.
pub fn shrink_without_waiting(found: Pair, range: Pair, disagrees: fn(Pair) -> Bool) -> Pair {
  claim terminates

  shrink(found, range, disagrees)
}

fn first_disagreeing<E>(proposed: [Pair], disagrees: fn(Pair) -> Bool fails E) -> Pair? {
  claim if succeeds and result is some(pair) { proposed.has(pair) and try_pair(pair) returned true }
  claim if succeeds and result is none {
    every pair in proposed { try_pair(pair) returned false }
  }

  for pair in proposed {
    if try_pair(pair, disagrees) { return pair }
  }

  none
}

// A claim can't name a closure's calls, so they all go through here.
fn try_pair<E>(pair: Pair, disagrees: fn(Pair) -> Bool fails E) -> Bool { disagrees(pair) }

// One shrinking step's proposals, smallest first. The moves needn't be careful, since only those
// that make the pair smaller get through.
pub fn proposals(pair: Pair, range: Pair) -> List<Pair> {
  claim every proposed in result { measure(proposed) < measure(pair) and range.covers(proposed) }
  claim every proposed in result { proposed.days() <= pair.days() }

  size = measure(pair)
  var moved = moves(pair).sorted_by(it => measure(it))
  moved.dedup()
  moved.filter(it => measure(it) < size and range.covers(it))
}

fn moves(pair: Pair) -> List<Pair> {
  starts = stops_between(pair.start, pair.end).filter_map(start => Pair.of(start, pair.end))
  ends = stops_between(pair.end, pair.start).filter_map(end => Pair.of(pair.start, end))
  starts + ends + slides_by_days(pair) + slides_by_months(pair)
}

// Where one date may go on its way to the other. Many bugs need a certain day of the month, so it
// moves by months as well as by days.
fn stops_between(date: Date, other: Date) -> List<Date> {
  days = time.days_between(date, other)
  months = months_between(date, other)
  month_steps = halvings(months)
    + halvings(months / 12).map(years => years * 12)
    + List.filled_by(13, short => months - short * months.sign())

  var stops = halvings(days).filter_map(step => date.plus_days(step))
  stops += [1, 2, 3].filter_map(short => other.plus_days(-short * days.sign()))
  for step in month_steps {
    if date.plus_months(step) is some(stop) { stops += [stop, calendar.month_end(stop)] }
  }

  stops + [calendar.month_end(date)]
}

// Moves both dates by the same number of days: toward home, or to put one on a month end.
fn slides_by_days(pair: Pair) -> List<Pair> {
  var steps = halvings(time.days_between(pair.start, home)) + [-1, 1]
  for date in [pair.start, pair.end] {
    steps += [-date.day, calendar.month_end(date).day - date.day]
  }

  steps.filter_map(step => Pair.of(try pair.start.plus_days(step), try pair.end.plus_days(step)))
}

// Moves both dates by the same number of months. Strides of whole years keep the month, strides of
// four keep a leap year, and strides of centuries keep a century year.
fn slides_by_months(pair: Pair) -> List<Pair> {
  months = months_between(pair.start, home)
  var steps = List.filled_by(25, at => at - 12)
  for years in [1, 4, 100, 200, 400] {
    stride = years * 12
    steps += halvings(months / stride).map(strides => strides * stride) + [-stride, stride]
  }

  steps.filter_map(
    step => Pair.of(try pair.start.plus_months(step), try pair.end.plus_months(step))
  ) + steps.filter_map(step => Pair.of(try roll(pair.start, step), try roll(pair.end, step)))
}

// Adds months by the end-of-month rule, so that February 28 becomes March 31.
fn roll(date: Date, months: Int) -> Date? {
  moved = try date.plus_months(months)
  if date == calendar.month_end(date) { calendar.month_end(moved) } else { moved }
}

fn months_between(from: Date, to: Date) -> Int {
  (to.year - from.year) * 12 + to.month - from.month
}

// Returns the whole way, half of it, a quarter and so on, down to one step.
fn halvings(way: Int) -> List<Int> {
  var steps = List<Int>(), step = way
  while step != 0 {
    decreases step.abs()

    steps.push(step)
    step /= 2
  }

  steps
}
