import ./helpers { FileLine, pair, three_centuries }
import ./line_file { BadLine }

test "pairs are kept as written, in order, and as often as they're listed" {
  file = "2024-11-15 2025-05-15\n\t2024-02-29 \t 2024-02-29 \n2024-11-15\t2025-05-15"
  coupon = pair("2024-11-15", "2025-05-15")
  expect parse(file, three_centuries()) == [coupon, pair("2024-02-29", "2024-02-29"), coupon]
}

test "blank lines and comments are skipped, whichever system wrote the file" {
  file = "\u{feff}# Coupons\r\n\r\n \t\n  #2023-11-15 2024-05-15\n2024-05-15 2024-11-15\r\n"
  expect parse(file, three_centuries()) == [pair("2024-05-15", "2024-11-15")]
  expect parse(each("", "# none yet\n\n"), three_centuries()).is_empty()
}

test "the first line that isn't two dates is named, counting every line" {
  line = each(
    "2024-05-15",
    "2024-05-15 2024-11-15 2025-05-15",
    "A 2024-05-15 2024-11-15",
    "2024-05-15 2024-11-15 # a coupon",
    "2024-05-15,2024-11-15",
    "2024-05-15 to 2024-11-15",
    "2024-5-15 2024-11-15",
    "2023-02-29 2024-11-15",
    "2024-05-15 2100-02-29",
    "2024-05-15 2024-11-last",
    "2024-05-15 10000-01-01",
  )
  expect parse(
    "# Coupons\n\n2024-05-15 2024-11-15\n{line}\noops",
    three_centuries(),
  ) fails BadLine { number: 4, problem: :not_two_dates }
}

test "a start after its end isn't turned around" {
  expect parse("2024-05-16 2024-05-15", three_centuries()) fails BadLine {
    number: 1,
    problem: :backward,
  }
}

test "a pair may touch the ends of the range, and the first that passes one is named" {
  whole = "1900-01-01 2199-12-31"
  expect parse(whole, three_centuries()) == [three_centuries()]

  outside = each("1899-12-31 1900-01-01", "2199-12-31 2200-01-01", "0000-01-01 9999-12-31")
  expect parse("{whole}\n\n{outside}\n{outside}\n{whole}", three_centuries()) fails BadLine {
    number: 3,
    problem: :out_of_range,
  }
}

test "a bad line is named before an earlier pair that's outside the range" {
  expect parse("1899-12-31 1900-01-01\n2024-05-15", three_centuries()) fails BadLine {
    number: 2,
    problem: :not_two_dates,
  }
}

test "any pairs are read back" (listed: List<Pair>) {
  file = listed.map(it => "{it.start} {it.end}").join("\n")
  expect parse(file, pair("0000-01-01", "9999-12-31")) == listed
}

fn first_bad(file: Str, range: Pair) -> BadLine<Problem>? {
  _ = parse(file, range) catch e { return e }
  none
}

test "however its lines end, a file gives all its pairs or names its first bad line" (
  lines: List<FileLine>,
) {
  file = helpers.file_of(lines, at => "2000-01-01 {2000 + at}-12-31")
  range = pair("0000-01-01", "9999-12-31")
  if lines.find_where(line => line.kind is :bad) is some(at) {
    expect first_bad(file, range) == BadLine { number: at + 1, problem: :not_two_dates }
  } else {
    expect parse(file, range).map(it => it.end.year - 2000) == helpers.positions_of_entries(lines)
  }
}
