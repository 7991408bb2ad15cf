// Words the results for the analyst. Whatever a calculator wrote is made safe for a terminal.
import printf { replace_control_chars }
import unicode
import ./faults { Series }
import ./results { Results }

pub fn text(results: Results, seed: Int) -> Text {
  sections = results.faults.map(series => fault_section(series))
    + [tally_table(results), "{conclusion(results)} (seed {seed})\n"]
  sections.join("\n")
}

fn fault_section(series: Series) -> Text {
  first = series.first
  var section = "Fault: {first.calculator} {first.fault.kind.description}"
  section += " ({series.count.with_noun("time", "times")})\n"
  section += if first.question is some(question) {
    "  first at {question}"
  } else {
    "  first after its input was closed"
  }

  if not first.fault.detail.is_empty() {
    section += ": {replace_control_chars(first.fault.detail)}"
  }

  section += "\n"
  for line in first.errors.trim_end().lines() {
    section += "  | {replace_control_chars(line.replace("\t", "  "))}\n"
  }

  section
}

fn tally_table(results: Results) -> Text {
  var rows: List<List<Text>> = [
    ["Convention", "Cases", "Agreed", "Disagreed", "Refused", "Faulted"],
  ]
  for convention, tally in results.tallies {
    counts = [tally.cases(), tally.agreed, tally.disagreed, tally.refused, tally.faulted]
    rows.push([Text(convention)] + counts.map(count => "{count}"))
  }

  unicode.format_table(rows, [:left, :right, :right, :right, :right, :right])
}

fn conclusion(results: Results) -> Text {
  fault_count = results.faults.sum(series => series.count).with_noun("fault", "faults")
  match results.outcome() {
    :agreement => "The calculators agree"
    :disagreement => "The calculators disagree, with {fault_count}"
    :inconclusive if results.faults.is_empty() => "Inconclusive: not every convention was answered"
    :inconclusive => "Inconclusive: {fault_count}"
  }
}
