// The pairs that the analyst wants asked, one to each line of a file.
//
//     2024-05-15 2024-11-15
import time { Date }
import ./line_file
import ./pairs { Pair }

pub table Problem | message: LogLine {
  not_two_dates   | "it needs a start and an end, such as 2024-05-15 2024-11-15"
  backward        | "its start is after its end"
  out_of_range    | "it has a date before --from or after --to, so widen those to have it asked"
}

pub Problem is Shown {
  fn text(self) -> LogLine { @message }
}

// Each line that isn't blank or a comment is one of these pairs, even if a bare CR begins it.
spec fn has_every_line(listed: [Pair], file: Str) -> Bool {
  every stretch in file.lines() {
    every text in stretch.split_in("\r") {
      line_file.is_skipped(text) or any pair in listed { is_written_as(pair, text) }
    }
  }
}

spec fn is_written_as(pair: Pair, text: Str) -> Bool {
  words = text.words().list()
  words.size == 2 and Date.parse(words[0]) == pair.start and Date.parse(words[1]) == pair.end
}

// No calculator may get a date outside `range`, and no pair may be left out. So a file with such a
// date is refused, though any mistake in the file itself is named first.
pub fn parse(file: Str, range: Pair) -> List<Pair> {
  claim if succeeds {
    every pair in result { range.covers(pair) }
  }

  claim if succeeds { has_every_line(result, file) }

  entries = line_file.entries(file)
  listed = entries.map(entry => parse_line(entry.text) catch problem { fail entry.bad(problem) })
  if listed.find_where(pair => not range.covers(pair)) is some(at) {
    fail entries[at].bad(Problem.out_of_range)
  }

  listed
}

fn parse_line(text: Str) -> Pair {
  claim if succeeds { is_written_as(result, text) }

  [start, end] = text.words().list() else fail Problem.not_two_dates
  Pair.of(parse_date(start), parse_date(end)) else fail Problem.backward
}

fn parse_date(text: Str) -> Date { Date.parse(text) else fail Problem.not_two_dates }
