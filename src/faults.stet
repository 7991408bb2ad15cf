// The calculators' faults, which are kept apart from their disagreements.
import ./comparison { Fault, FaultKind }
import ./protocol { Convention, Question }

// `question` is the one that was open, or none if the calculator's input had been closed. `errors`
// is the end of what it wrote to standard error since it was last started.
pub data Incident { calculator: Text, fault: Fault, question: Question?, errors: Text = "" }

// A broken calculator can fail at every question, so only the first of each kind is kept whole.
pub data Series { first: Incident, count: Int }

pub type FaultLog { by_kind: Map<(Text, FaultKind, Convention?), Series> = Map() }
  claim every key, series in @by_kind {
    key == (series.first.calculator, series.first.fault.kind, series.first.question?.convention)
  }

pub spec fn FaultLog.lists(
  self,
  calculator: Text,
  kind: FaultKind,
  convention: Convention?,
) -> Bool {
  @by_kind.has((calculator, kind, convention))
}

pub spec fn FaultLog.is_empty(self) -> Bool { @by_kind.is_empty() }

pub fn FaultLog.new() -> FaultLog { FaultLog {} }

// Returns true if this begins a new series.
pub fn FaultLog.add(edit self, incident: Incident) -> Bool {
  key = (incident.calculator, incident.fault.kind, incident.question?.convention)
  edit series = @by_kind.get_or_insert(key, Series { first: incident, count: 0 })
  series.count += 1
  series.count == 1
}

pub fn FaultLog.has_any(self, calculator: Text, convention: Convention) -> Bool {
  claim result == any kind: FaultKind { @lists(calculator, kind, convention) }

  FaultKind.all.any(kind => @by_kind.has((calculator, kind, convention)))
}

pub fn FaultLog.series(self) -> List<Series> {
  claim every _, series in @by_kind { result.has(series) }
  claim result.is_empty() == @is_empty()

  @by_kind.values().sorted_by(series => series.first.calculator[..])
}
