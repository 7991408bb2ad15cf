// Words the results for the analyst. Whatever a calculator wrote is made safe for a terminal.
import printf { replace_control_chars }
import unicode
import ./comparison { Reply }
import ./faults { Series }
import ./findings { Finding }
import ./known
import ./referee { Plan }
import ./results { Results, Sightings }
import ./standing { GivenUp }

pub fn text(results: Results, plan: Plan) -> Text {
  sections = results.findings.map(finding => finding_section(finding, results.given_up, plan))
    + results.faults.map(series => fault_section(series))
    + given_up_sections(results.given_up)
    + known_sections(plan.criteria.known, results.sightings)
    + [tally_table(results, plan.has_known_file), "{conclusion(results)} (seed {plan.seed})\n"]
  sections.join("\n")
}

fn finding_section(finding: Finding, given_up: [GivenUp], plan: Plan) -> Text {
  rows = List.filled_by(finding.replies.size, at => {
    // The finding may be from before the calculator was given up on.
    name = plan.calculators[at].name
    is_given_up =
      given_up.has(GivenUp { calculator: name, convention: finding.question.convention })
    ["", name] + cells(if is_given_up { :unasked(:given_up) } else { finding.replies[at] })
  })

  cases = finding.cases.with_noun("case", "cases")
  first: Text = if finding.first_seen is some(pair) { ", first {pair}" } else { "" }
  "Disagreement: {finding.question}\n{unicode.format_table(rows, []).trim_end()}\n"
    + "  shrunk from {cases}{first}\n"
}

fn cells(reply: Reply) -> List<Text> {
  match reply {
    :answered(:accrual(days, _, written)) => [days.with_noun("day", "days"), written]
    :answered(:refusal(reason)) => ["refused", reason]
    :failed(fault) => ["fault", fault.kind.description]
    :unasked(absence) => ["fault", absence.description]
  }
}

fn fault_section(series: Series) -> Text {
  first = series.first
  var section = "Fault: {first.calculator} {first.fault.kind.description}"
  section += " ({series.count.with_noun("time", "times")})\n"
  section += if first.question is some(question) {
    "  first at {question}"
  } else {
    "  first after its input was closed"
  }

  if not first.fault.detail.is_empty() {
    section += ": {replace_control_chars(first.fault.detail)}"
  }

  section += "\n"
  for line in first.errors.trim_end().lines() {
    section += "  | {replace_control_chars(line.replace("\t", "  "))}\n"
  }

  section
}

fn given_up_sections(given_up: [GivenUp]) -> List<Text> {
  lines = given_up.map(it => {
    "Given up: {it.calculator} on {it.convention}, after {standing.max_first_faults} faults\n"
  })

  if lines.is_empty() { [] } else { [lines.join("")] }
}

fn known_sections(lines: [known.Line], sightings: Map<Size, Sightings>) -> List<Text> {
  var section = ""
  for at, line in lines {
    section += "Known: {replace_control_chars(line.text)}\n"
    section += if sightings.get(at) is some(seen) {
      "  {seen.cases.with_noun("case", "cases")}, first {seen.first}\n"
    } else {
      "  never seen\n"
    }
  }

  if lines.is_empty() { [] } else { [section] }
}

const known_column = 3

fn tally_table(results: Results, has_known_column: Bool) -> Text {
  var rows: List<List<Text>> = [
    ["Convention", "Cases", "Agreed", "Known", "Disagreed", "Unrepeated", "Refused", "Faulted"],
  ]
  for convention, tally in results.tallies {
    counts = [
      tally.cases(),
      tally.agreed,
      tally.known,
      tally.disagreed,
      tally.unrepeated,
      tally.refused,
      tally.faulted,
    ]
    rows.push([Text(convention)] + counts.map(count => "{count}"))
  }

  if not has_known_column {
    for edit row in rows { _ = row.remove(known_column) }
  }

  unicode.format_table(rows, [:left, :right, :right, :right, :right, :right, :right, :right])
}

fn conclusion(results: Results) -> Text {
  claim (result == "The calculators agree") == (results.outcome() is :agreement)

  fault_count = results.faults.sum(series => series.count).with_noun("fault", "faults")
  findings = results.findings.size.with_noun("minimal disagreement", "minimal disagreements")
  if results.is_interrupted {
    return "Interrupted, with {findings} and {fault_count} so far"
  }

  match results.outcome() {
    :agreement => "The calculators agree"
    :only_known => {
      cases = results.tallies.values().sum(tally => tally.known)
      "Only known differences, in {cases.with_noun("case", "cases")}"
    }
    :disagreement => "{findings}, {fault_count}"
    :inconclusive if not results.faults.is_empty() => "Inconclusive: {fault_count}"
    :inconclusive if results.tallies.any((_, tally) => tally.unrepeated > 0) =>
      "Inconclusive: a disagreement went away after a restart"
    :inconclusive => "Inconclusive: a convention was never answered"
  }
}
