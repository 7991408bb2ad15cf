import time { Date }
import ./comparison { Fault, Reply }
import ./pairs { Pair }
import ./panel { Calculator, Panel }
import ./protocol

pub fn date(text: Str) -> Date { Date.parse(text) else panic("it isn't a date") }

pub fn pair(start: Str, end: Str) -> Pair { Pair { start: date(start), end: date(end) } }

pub fn three_centuries() -> Pair { pair("1900-01-01", "2199-12-31") }

pub fn is_leap_day(date: Date) -> Bool { date.month == 2 and date.day == 29 }

pub fn ends_february(date: Date) -> Bool { date.month == 2 and date.plus_days(1)?.month == 3 }

// An answer as a calculator writes it, where "crash" stands for a fault.
pub fn reply(text: Str) -> Reply {
  if text == "crash" { return :failed(Fault { kind: :crashed }) }
  :answered(protocol.parse_answer("1 {text}") else panic("it isn't an answer"))
}

// Each calculator is named after its command's first word, and has 10s for an answer.
pub fn start_panel(commands: [Str]) -> Panel {
  calculators = commands.map(command => {
    words = command.words().map(word => Text(word))
    Calculator { name: words[0], command: words }
  })

  Panel.start(calculators, 10s)
}

pub table LineEnd | characters: Str {
  lf              | "\n"
  cr_lf           | "\r\n"
  cr              | "\r"
}

pub type LineKind = entry | comment | blank | bad

pub data FileLine { kind: LineKind, end: LineEnd }

// A --pairs or --known file with these lines, where `entry` writes the one at a position.
pub fn file_of(lines: [FileLine], entry: fn(Int) -> Text) -> Text {
  var file = ""
  for at, line in lines {
    file += match line.kind {
      :entry => entry(at)
      :comment => "# {entry(at)}"
      // An empty line between a CR and an LF would make them one line end.
      :blank => if file.ends_with("\r") and line.end is :lf { " " } else { "" }
      :bad => "oops"
    }

    file += line.end.characters
  }

  file
}

pub fn positions_of_entries(lines: [FileLine]) -> List<Int> {
  List.filled_by(lines.size, at => at).filter(at => lines[at].kind is :entry)
}
