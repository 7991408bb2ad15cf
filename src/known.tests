import ./helpers { FileLine, pair, reply }
import ./line_file { BadLine }

const names: List<Text> = ["new", "old"]

fn line(text: Str) -> Line { parse(text, names)[0] }

test "a line has a calculator, a convention and terms in any order" {
  expect line(
    " old\t30/360-US  years=2e-24 end=*-*-31 refused spans=2100-*-* days=3 start=*-02-last "
  )
    == Line {
      text: "old 30/360-US years=2e-24 end=*-*-31 refused spans=2100-*-* days=3 start=*-02-last",
      calculator: 1,
      convention: "30/360-US",
      start: patterns.parse("*-02-last"),
      end: patterns.parse("*-*-31"),
      spans: patterns.parse("2100-*-*"),
      days: :up_to(3),
      years: :up_to(2),
      may_refuse: true,
    }

  expect line("port * refused")
    == Line { text: "port * refused", calculator: none, convention: none, may_refuse: true }
  expect line(each("* * days=1", "Old * days=1")).calculator is none
}

test "an allowance can be nothing, or anything" {
  expect line("old * days=0").days == :up_to(0) and line("old * years=0").years == :up_to(0)
  expect line(each("old * days=any", "old * days=18446744073709551616")).days == :unlimited
  expect line("old * years=any").years == :unlimited
}

test "blank lines and comments are skipped, whichever system wrote the file" {
  lines =
    parse("\u{feff}# Quirks\r\n\r\n \t\n  #old * days=9\nold * days=1\r\nnew A refused", names)
  expect lines.map(it => it.text) == ["old * days=1", "new A refused"]
  expect parse("", names).is_empty()
}

fn first_bad(file: Str) -> BadLine<Problem>? {
  _ = parse(file, names) catch e { return e }
  none
}

test "the first bad line is named, counting every line" {
  (text, problem) = each(
    ("old", Problem.too_short),
    ("old A", :too_short),
    ("old days=1", :too_short),
    ("old A start=*-*-* end=*-*-* spans=*-*-*", :no_allowance),
    ("old A days", :unknown_term),
    ("old A refused=any", :unknown_term),
    ("old A months=1", :unknown_term),
    ("old A days=1 # why", :unknown_term),
    ("old A days=1 years=1 days=1", :repeated),
    ("old A refused refused", :repeated),
    ("old A end=*-*-30 end=*-*-31 days=1", :repeated),
    ("old A start=2100-02-29 days=1", :bad_pattern),
    ("port A spans= days=1", :bad_pattern),
    ("old A days=", :bad_days),
    ("old A days=-1", :bad_days),
    ("old A days=1.5", :bad_days),
    ("old A years=-1e-9", :bad_years),
    ("old A years=NaN", :bad_years),
  )
  expect first_bad("# Quirks\n\nold * days=1\n{text}\nworse\n") == BadLine { number: 4, problem }
}

test "however its lines end, a file gives all its entries or names its first bad line" (
  lines: List<FileLine>,
) {
  file = helpers.file_of(lines, at => "old * days={at}")
  if lines.find_where(it => it.kind is :bad) is some(at) {
    expect first_bad(file) == BadLine { number: at + 1, problem: :too_short }
  } else {
    expect parse(file, names).map(it => it.text)
      == helpers.positions_of_entries(lines).map(at => "old * days={at}")
  }
}

test "no file panics" (text: Text) { _ = first_bad("old A {text}") }

// The question is A 2024-01-31 2024-03-15, and the tolerance is 0.01.
fn is_covered(text: Str, by_old: Str, by_new: Str) -> Bool {
  question = Question { convention: "A", pair: pair("2024-01-31", "2024-03-15") }
  tolerance = protocol.parse_years("0.01") else panic("it isn't a tolerance")
  line(text).covers(question, [reply(by_new), reply(by_old)], 0, tolerance)
}

test "days and fractions may differ by exactly their allowances, either way" {
  expect is_covered(
    "old A days=2 years=0.1",
    each("42 0.4", "46 0.6", "44 0.6", "46 0.5"),
    "44 0.5",
  )
  expect not is_covered(
    "old A days=2 years=0.1",
    each("41 0.5", "47 0.5", "44 0.39", "45 0.600000000000000000000001"),
    "44 0.5",
  )
}

test "without an allowance, days have to be equal and fractions within the tolerance" {
  expect not is_covered("old A years=any", "45 0.5", "44 0.5")
  expect is_covered(each("old A days=1", "old A days=1 years=0.001"), "45 0.51", "44 0.5")
  expect not is_covered("old A days=any", "45 0.511", "44 0.5")
}

test "the furthest answers that can be read are compared exactly" {
  (low, high) = ("{Int.min_value()} -999999999999", "{Int.max_value()} 999999999999")
  expect is_covered("old A days=18446744073709551615 years=any", low, high)
  expect not is_covered("old A days=18446744073709551614 years=any", low, high)
  expect not is_covered("old A days=any years=999999999999", high, low)
}

test "only `refused` covers a refusal, and only the named calculator's" {
  expect is_covered("old A refused", "error no", "44 0.5")
  expect not is_covered("old A days=any years=any", "error no", "44 0.5")
  expect not is_covered("old A days=any years=any refused", "44 0.5", "error no")
  expect not is_covered("old A refused", "45 0.5", "44 0.5")
}

test "a line covers nothing where there's a fault, or no difference" {
  (by_old, by_new) = each(
    ("crash", "44 0.5"),
    ("error no", "crash"),
    ("44 0.51", "44 0.5"),
    ("error no", "error never"),
  )
  expect not is_covered("old * days=any years=any refused", by_old, by_new)
}

test "the calculator, the convention and every condition have to fit" {
  expect is_covered("old A start=*-*-last end=*-03-* spans=*-02-29 days=1", "45 0.5", "44 0.5")
  expect not is_covered(
    each(
      "port A days=1",
      "old B days=1",
      "old A start=*-03-* end=*-03-* spans=*-02-29 days=1",
      "old A start=*-*-last end=*-*-last spans=*-02-29 days=1",
      "old A start=*-*-last end=*-03-* spans=*-03-16 days=1",
    ),
    "45 0.5",
    "44 0.5",
  )
}
