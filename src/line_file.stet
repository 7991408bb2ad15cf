// What the --known and --pairs files share: an entry to each line, among blank lines and comments.

// Lines are numbered from 1, counting those that are skipped.
pub data Entry { number: Int, text: Str }

pub data BadLine<P> { number: Int, problem: P }

// A line ends with LF, CR LF or a bare CR.
pub fn entries(file: Str) -> List<Entry> {
  claim every stretch in file.lines() {
    every text in stretch.split_in("\r") {
      is_skipped(text) or any entry in result { entry.text == text }
    }
  }

  lines = file.lines().flat_map(stretch => stretch.split_in("\r"))
  var found = List<Entry>()
  for at, text in lines {
    invariant every earlier in lines[..at] {
      is_skipped(earlier) or any entry in found { entry.text == earlier }
    }

    if not is_skipped(text) { found.push(Entry { number: at + 1, text }) }
  }

  found
}

pub fn is_skipped(text: Str) -> Bool { text.is_blank() or text.trim_start().starts_with("#") }

pub fn Entry.bad<P>(self, take problem: P) -> BadLine<P> { BadLine { number: @number, problem } }
