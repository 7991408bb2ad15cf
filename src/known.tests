const names: List<Text> = ["new", "old"]

fn line(text: Str) -> Line { parse(text, names)[0] }

test "a line has a calculator, a convention and terms in any order" {
  expect line(
    " old\t30/360-US  years=2e-24 end=*-*-31 refused spans=2100-*-* days=3 start=*-02-last "
  )
    == Line {
      text: "old 30/360-US years=2e-24 end=*-*-31 refused spans=2100-*-* days=3 start=*-02-last",
      calculator: 1,
      convention: "30/360-US",
      start: patterns.parse("*-02-last"),
      end: patterns.parse("*-*-31"),
      spans: patterns.parse("2100-*-*"),
      days: :up_to(3),
      years: :up_to(2),
      may_refuse: true,
    }

  expect line("port * refused")
    == Line { text: "port * refused", calculator: none, convention: none, may_refuse: true }
  expect line(each("* * days=1", "Old * days=1")).calculator is none
}

test "an allowance can be nothing, or anything" {
  expect line("old * days=0").days == :up_to(0) and line("old * years=0").years == :up_to(0)
  expect line(each("old * days=any", "old * days=18446744073709551616")).days == :unlimited
  expect line("old * years=any").years == :unlimited
}

test "blank lines and comments are skipped, whichever system wrote the file" {
  lines =
    parse("\u{feff}# Quirks\r\n\r\n \t\n  #old * days=9\nold * days=1\r\nnew A refused", names)
  expect lines.map(it => it.text) == ["old * days=1", "new A refused"]
  expect parse("", names).is_empty()
}

fn first_bad(file: Str) -> BadLine? {
  _ = parse(file, names) catch e { return e }
  none
}

test "the first bad line is named, counting every line" {
  (text, problem) = each(
    ("old", Problem.too_short),
    ("old A", :too_short),
    ("old days=1", :too_short),
    ("old A start=*-*-* end=*-*-* spans=*-*-*", :no_allowance),
    ("old A days", :unknown_term),
    ("old A refused=any", :unknown_term),
    ("old A months=1", :unknown_term),
    ("old A days=1 # why", :unknown_term),
    ("old A days=1 years=1 days=1", :repeated),
    ("old A refused refused", :repeated),
    ("old A end=*-*-30 end=*-*-31 days=1", :repeated),
    ("old A start=2100-02-29 days=1", :bad_pattern),
    ("port A spans= days=1", :bad_pattern),
    ("old A days=", :bad_days),
    ("old A days=-1", :bad_days),
    ("old A days=1.5", :bad_days),
    ("old A years=-1e-9", :bad_years),
    ("old A years=NaN", :bad_years),
  )
  expect first_bad("# Quirks\n\nold * days=1\n{text}\nworse\n") == BadLine { number: 4, problem }
}

test "no file panics" (text: Text) { _ = first_bad("old A {text}") }
