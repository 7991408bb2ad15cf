import ./helpers { ends_february, is_leap_day, pair, three_centuries }

fn draw(seed: Int, count: Size, range: Pair) -> List<Pair> {
  var rng = random.new(seed)
  List.filled_by(count, _ => draw_pair(edit rng, range))
}

test "a thousand pairs reach the places where conventions differ" {
  drawn = draw(each(1..=5), 1000, three_centuries())
  expect drawn.any(it => it.days() == 0)
  expect drawn.any(it => it.days() > 36_500)
  expect drawn.any(it => is_leap_day(it.start)) and drawn.any(it => is_leap_day(it.end))
  expect drawn.any(it => it.start.day == 30 and it.end.day == 31)
  expect drawn.any(it => ends_february(it.start) and it.end.day == 31)
  expect drawn.any(it => it.days() > 0 and ends_february(it.start) and ends_february(it.end))
  expect drawn.any(it => it.start.year == 2100 and ends_february(it.start))
  expect drawn.any(it => it.start.day == 15)
}

test "every pair of a short range comes up" {
  drawn = draw(1, 500, pair("2024-02-27", "2024-03-01"))
  expect Set.of(drawn).size == 10
}

test "a range can be one day at either end of the calendar" {
  day = each("0000-01-01", "9999-12-31")
  expect draw(1, 200, pair(day, day)).all(it => it == pair(day, day))
}

test "a seed repeats its pairs" (seed: Int, range: Pair) {
  expect draw(seed, 10, range) == draw(seed, 10, range)
}
