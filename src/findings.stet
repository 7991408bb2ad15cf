// The minimal pairs that the report will show, each with the replies that differ on it.
import ./comparison { Reply }
import ./duos { Duo }
import ./known { Criteria }
import ./pairs { Pair }
import ./protocol { Question }
import ./shrink

// `replies` are from the calculators after a restart. `cases` is how many cases shrank to this
// pair, and `first_seen` is the first of them, if that survived the restarts too. A case is only
// counted once all of its shrinking is done.
pub data Finding {
  question: Question,
  replies: List<Reply>,
  first_seen: Pair? = none,
  cases: Int = 0,
}

pub type Findings {
  pub readonly criteria: Frozen<Criteria>,
  by_question: Map<Question, Finding> = Map(),
}
  claim every _, finding in @by_question {
    duos.has_new_difference(finding.question, finding.replies, @criteria)
  }
  claim every question, finding in @by_question { finding.question == question }

pub fn Findings.new(criteria: Frozen<Criteria>) -> Findings { Findings { criteria } }

// There's a finding for this question, in which these two differ.
pub spec fn Findings.shows(self, minimal: Question, duo: Duo) -> Bool {
  @by_question.get(minimal) is some(finding) and duo.is_at_odds(minimal, finding.replies, @criteria)
}

pub fn Findings.has_difference(self, minimal: Question, duo: Duo) -> Bool {
  claim result == @shows(minimal, duo)

  @by_question.get(minimal) is some(finding) and duo.differs(minimal, finding.replies, @criteria)
}

// If the pair was found for two others, one of these may have had a fault then. Only their own
// replies are replaced, so that a new fault can't hide the others' difference in turn.
pub fn Findings.add(edit self, minimal: Question, replies: [Reply], duo: Duo) {
  proved require duo.is_at_odds(minimal, replies, @criteria)
  claim @shows(minimal, duo)

  edit finding = @by_question.get_or_insert(minimal, Finding { question: minimal, replies })
  finding.replies[duo.first] = replies[duo.first]
  finding.replies[duo.second] = replies[duo.second]
}

// No case has been counted toward this finding, or named in it.
pub fn Findings.awaits_first_case(self, minimal: Question) -> Bool {
  finding = @by_question[minimal]
  finding.cases == 0 and finding.first_seen is none
}

pub fn Findings.name_first_case(edit self, minimal: Question, first: Pair) {
  claim every duo: Duo { @shows(minimal, duo) == (old self).shows(minimal, duo) }

  @by_question[minimal].first_seen = first
}

pub fn Findings.count_case(edit self, minimal: Question) { @by_question[minimal].cases += 1 }

// By convention, and smallest first. A case that was interrupted leaves no finding.
pub fn Findings.sorted(self) -> List<Finding> {
  claim every finding in result {
    duos.has_new_difference(finding.question, finding.replies, @criteria)
  }

  counted = @by_question.values().filter(it => it.cases > 0)
  counted.sorted_by(it => (it.question.convention[..], shrink.measure(it.question.pair)))
}
