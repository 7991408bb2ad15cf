// Reading the --known and --pairs files: several of each, their line ends and their mistakes.
import server/scenarios { run_command, write_file }
import /src/main {
  asked, coupons, late_february, lines_after, run_knowing, run_with_pairs, with_calculators,
}
import /src/simulated/quirks
import ./against_model { Picks }

// What a run reports if it asks just the three coupon periods.
const coupon_report = """
  Disagreement: A 2024-05-15 2024-11-15
    may  184 days  0.5
    one  184 days  184e-3
    shrunk from 1 case, first 2024-05-15 to 2024-11-15

  Convention  Cases  Agreed  Disagreed  Unrepeated  Refused  Faulted
  A               3       2          1           0        0        0

  1 minimal disagreement, 0 faults (seed 1)

  """

test "a second file of pairs doesn't drop the first" with scenarios {
  with_calculators(() => {
    write_file("a.txt", "2023-11-15 2024-05-15\n2024-05-15 2024-11-15")
    write_file("b.txt", "2024-11-15 2025-05-15\n")
    result = run_command("--seed 1 -n 0 -c A --pairs a.txt --pairs b.txt may=one-coupon one=good")
    expect result.exit_code == 1 and result.stdout == coupon_report
  })
}

test "a second file of known lines drops none, and both kinds keep the command line's order"
    with scenarios {
  with_calculators(() => {
    write_file("a.txt", "2023-11-15 2024-05-15\n2024-05-15 2024-11-15\n")
    write_file("b.txt", "2024-11-15 2025-05-15\n")
    write_file("x.txt", "two A start=*-05-15 years=1\n")
    write_file("y.txt", "two * start=*-11-15 years=1\n")
    files = "--pairs b.txt --known y.txt --pairs a.txt --known x.txt"
    result = run_command("--seed 1 -n 0 -c A {files} one=good two=rounds")
    expect result.exit_code == 0 and result.stdout == """
      Known: two * start=*-11-15 years=1
        2 cases, first A 2024-11-15 2025-05-15
      Known: two A start=*-05-15 years=1
        1 case, first A 2024-05-15 2024-11-15

      Convention  Cases  Agreed  Known  Disagreed  Unrepeated  Refused  Faulted
      A               3       0      3          0           0        0        0

      Only known differences, in 3 cases (seed 1)

      """
  })
}

test "a file that's given twice counts twice" with scenarios {
  with_calculators(() => {
    write_file("a.txt", "2024-05-15 2024-11-15\n")
    write_file("known.txt", "two A years=1\n")
    files = "--pairs a.txt --known known.txt"
    result = run_command("--seed 1 -n 0 -c A {files} {files} one=good two=rounds")
    expect result.exit_code == 0 and result.stdout == """
      Known: two A years=1
        2 cases, first A 2024-05-15 2024-11-15
      Known: two A years=1
        2 cases, first A 2024-05-15 2024-11-15

      Convention  Cases  Agreed  Known  Disagreed  Unrepeated  Refused  Faulted
      A               2       0      2          0           0        0        0

      Only known differences, in 2 cases (seed 1)

      """
  })
}

test "a comment that ends in a bare CR doesn't swallow the pairs after it" with scenarios {
  file = "# book\r2024-05-15 2024-11-15\r2023-11-15 2024-05-15\r\n2024-11-15 2025-05-15\n"
  with_calculators(() => {
    result = run_with_pairs(file, "--seed 1 -n 0 -c A may=one-coupon one=good")
    expect result.exit_code == 1 and result.stdout == coupon_report
  })
}

test "a bad line's number counts a bare CR, and counts CR LF once" with scenarios {
  with_calculators(() => {
    write_file("a.txt", "2023-11-15 2024-05-15\n")
    write_file("b.txt", "# coupons\r\n\r2024-11-15\r")
    files = "--pairs a.txt --pairs b.txt --pairs a.txt"
    result = run_command("--seed 1 -n 0 -c A {files} may=one-coupon one=good")
    expect result.exit_code == 2
      and result.stdout == ""
      and result.stderr.contains("b.txt: line 3:")
  })
}

test "a bad line or an unreadable file starts nothing" with scenarios {
  with_calculators(() => {
    bad = run_knowing(
      "# February\nold * start=*-02-29 days=1\nold * start=2100-02-29 days=1\nold A\n",
      "--seed 1 -n 40 {late_february} -c A new=good old=rounds",
    )
    expect bad.exit_code == 2 and bad.stdout == "" and bad.stderr.contains("line 3:")

    missing = run_command("--known missing.txt a=good b=good")
    expect missing.exit_code == 2
      and missing.stdout == ""
      and missing.stderr.contains("missing.txt")
    expect Exec.calls.is_empty()
  })
}

test "a file of pairs that's bad, empty or unreadable starts nothing" with scenarios {
  (file, message) = each(
    ("# coupons\n2024-05-15 2024-11-15\n2025-05-15 2024-11-15\n2025-05-15\n", "line 3: its start"),
    ("2024-05-15 2024-11-15\nA 2024-11-15 2025-05-15\n", "line 2: it needs"),
    ("# none yet\n\n", "no pairs"),
    ("", "no pairs"),
  )
  with_calculators(() => {
    bad = run_with_pairs(file, "--seed 1 -n 40 -c A one=good two=rounds")
    expect bad.exit_code == 2 and bad.stdout == "" and bad.stderr.contains(message)

    missing = run_command("--pairs missing.txt a=good b=good")
    expect missing.exit_code == 2
      and missing.stdout == ""
      and missing.stderr.contains("missing.txt")
    expect Exec.calls.is_empty()
  })
}

test "a bad file of known lines is named before an earlier bad file of pairs" with scenarios {
  with_calculators(() => {
    write_file("book.txt", "oops\n")
    write_file("quirks.txt", "two A\n")
    result = run_command("-n 0 -c A --pairs book.txt --known quirks.txt one=good two=rounds")
    expect result.exit_code == 2 and result.stdout == ""
    expect result.stderr.contains("--known: quirks.txt: line 1: it needs a calculator")
  })
}

test "a pair outside the range is named with its own file" with scenarios {
  with_calculators(() => {
    write_file("a.txt", "1900-01-01 2199-12-31\n")
    write_file("far.txt", "2199-07-01 2200-01-01\n")
    result = run_command("-n 0 -c A --pairs a.txt --pairs far.txt one=good two=rounds")
    expect result.exit_code == 2 and result.stdout == ""
    expect result.stderr.contains("--pairs: far.txt: line 1: it has a date before --from")
  })
}

// A file for --pairs or for --known, with a line for each pick.
data Listing { is_known: Bool, picks: Picks, has_byte_order_mark: Bool }

type Listings = List<Listing> where 1 <= it.size <= 5

fn Listing.option(self) -> Text {
  if @is_known { "--known" } else { "--pairs" }
}

fn Listing.entries(self) -> List<Text> {
  @picks.map(pick => {
    if @is_known { "b * days={pick}" } else { quirks.pairs[pick % quirks.pairs.size] }
  })
}

// Each file begins with a comment, and its last line has no end, so joining them would lose a line.
fn Listing.contents(self) -> Text {
  "{if @has_byte_order_mark { "\u{feff}" } else { "" }}# mine\n{@entries().join("\n")}"
}

// Writes 0.txt, 1.txt and so on, and returns the options that name them.
fn write_listings(listings: [Listing]) -> Text {
  var options = ""
  for at, listing in listings {
    write_file("{at}.txt", listing.contents())
    options += " {listing.option()} {at}.txt"
  }

  options
}

test "every line of every file counts, in the command line's order" (listings: Listings)
    with scenarios {
  with_calculators(() => {
    result = run_command("-n 1 -c A -c B {write_listings(listings)} 'a=good log' b=good")
    mine = listings.filter(it => not it.is_known).flat_map(it => it.entries())
    questions = asked().map(line => line.words().list()[1..].join(" "))
    expect result.exit_code == 0
    expect questions[..questions.size - 2] == mine.flat_map(dates => ["A {dates}", "B {dates}"])
    expect lines_after("Known: ", result)
      == listings.filter(it => it.is_known).flat_map(it => it.entries())
  })
}

type Flaw = bad_line | outside_range | no_entries | missing

test "a flaw in any one of my files starts nothing, and is named with its file" (
  listings: Listings,
  place: u8,
  flaw: Flaw,
) with scenarios {
  at = place % listings.size
  flawed = listings[at]
  line = "{at}.txt: line {flawed.picks.size + 2}: "
  with_calculators(() => {
    options = write_listings(listings)
    (contents, message): (Text, Text) = match flaw {
      :bad_line => ("{flawed.contents()}\noops", line)
      :outside_range => ("{flawed.contents()}\n1899-12-31 1900-01-01", line)
      :no_entries => ("# none yet\n", "{at}.txt: the file has no pairs")
      :missing => ("", "missing.txt")
    }

    write_file("{at}.txt", contents)
    named = if flaw is :missing { options.replace("{at}.txt", "missing.txt") } else { options }
    result = run_command("-n 1 -c A {named} a=good b=good")
    if flawed.is_known and flaw is :no_entries {
      expect result.exit_code == 0
    } else {
      expect result.exit_code == 2 and result.stdout == "" and Exec.calls.is_empty()
      expect result.stderr.contains("{flawed.option()}: ") and result.stderr.contains(message)
    }
  })
}
