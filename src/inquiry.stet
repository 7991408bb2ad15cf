// Turns the cases that calculators disagree on into minimal pairs that are known to repeat.
import ./pairs { Pair }
import ./panel { Panel }
import ./protocol { Question, Years }
import ./shrink
import ./verdict { Fault, Reply }

// The memory only saves questions, so it's emptied when it gets this large.
const max_remembered = 500_000

// How many restarts a finding has to survive. With just one, a calculator that slips at random now
// and then got a pair reported by chance.
const confirmations = 3

// `replies` are from the calculators after a restart. `cases` is how many generated cases shrank to
// this pair, and `first_seen` is the first of them.
pub data Finding { question: Question, replies: List<Reply>, first_seen: Pair, cases: Int = 1 }

pub type Inquiry {
  pub readonly range: Pair,
  pub readonly tolerance: Years,
  findings: Map<Question, Finding> = Map(),
  // Whether each smaller pair that was tried disagrees. Many cases shrink along the same path.
  remembered: Map<Question, Bool> = Map(),
}
  claim every _, finding in @findings { verdict.has_disagreement(finding.replies, @tolerance) }
  claim every question, finding in @findings { finding.question == question }

pub fn Inquiry.new(range: Pair, tolerance: Years) -> Inquiry { Inquiry { range, tolerance } }

// By convention, and smallest first.
pub fn Inquiry.sorted_findings(self) -> List<Finding> {
  claim every finding in result { verdict.has_disagreement(finding.replies, @tolerance) }

  @findings.values().sorted_by(it => (it.question.convention[..], shrink.measure(it.question.pair)))
}

// Shrinks a case that the calculators disagreed on, and counts it toward a finding. Returns false
// if the disagreement doesn't survive a restart.
pub fn Inquiry.investigate(
  edit self,
  edit calculators: Panel,
  found: Question,
  first_replies: [Reply],
) -> Bool {
  // Shrinking keeps to the convention, and doesn't leave the range.
  claim before Panel.ask(_, asked) {
    asked.convention == found.convention and (asked == found or (old @range).covers(asked.pair))
  }

  // Every finding is a pair that was just run again, with the replies that it then got.
  claim before Inquiry.add_finding(_, finding) {
    last Panel.ask_afresh(question: finding.question) returned replies
      and replies == finding.replies
  }

  // There's no other way to become a finding, and a case only counts if it leads to one.
  claim never uses Inquiry.add_finding except [Inquiry.confirm]
  claim identical(@findings, old @findings) or Inquiry.confirm returned true
  claim if succeeds { result == (Inquiry.confirm returned true) }

  range = @range
  smallest =
    shrink.shrink(found.pair, range, pair => @disagrees(edit calculators, found.about(pair)))
  if @confirm(edit calculators, found.about(smallest), found.pair) { return true }

  // An unsteady calculator may have lured the shrinking away from a real disagreement. If there is
  // one, shrink it again, with a restart to check each step.
  fresh_replies = @fresh_replies(edit calculators, found)
  @charge_changes(edit calculators, found, first_replies, fresh_replies)
  if verdict.judge(fresh_replies, @tolerance) is not :disagreed { return false }

  checked = shrink.shrink(found.pair, range, pair => {
    question = found.about(pair)
    @disagrees(edit calculators, question) and @rerun(edit calculators, question) is not none
  })

  @confirm(edit calculators, found.about(checked), found.pair)
}

fn Inquiry.disagrees(edit self, edit calculators: Panel, question: Question) -> Bool {
  // A pair is asked a second time just when its first try met a fault, and never a third time.
  claim before Panel.ask(_, asked) { asked == question }
  claim Panel.ask.calls.size <= 2
  claim before Panel.ask(_, _) {
    every Panel.ask(_, _) returned replies { verdict.is_spoiled(replies, old @tolerance) }
  }

  claim if succeeds and not (old @remembered).has(question) {
    last Panel.ask returned replies
      and result == verdict.has_disagreement(replies, @tolerance)
      and (Panel.ask.calls.size == 2 or not verdict.is_spoiled(replies, @tolerance))
  }

  if @remembered.get(question) is some(known) { return known }

  // A crash may have nothing to do with this pair, so the restarted calculator gets a second try.
  var judged = verdict.judge(calculators.ask(question), @tolerance)
  if judged is :faulted {
    judged = verdict.judge(calculators.ask(question), @tolerance)
  }

  if @remembered.size >= max_remembered { @remembered.clear() }
  @remembered[question] = judged is :disagreed
  judged is :disagreed
}

// Asks calculators that have just been started. Here too, a fault earns the pair a second try.
fn Inquiry.fresh_replies(self, edit calculators: Panel, question: Question) -> List<Reply> {
  replies = calculators.ask_afresh(question)
  if verdict.judge(replies, @tolerance) is :faulted { return calculators.ask_afresh(question) }
  replies
}

// Returns the replies of freshly started calculators, if those still disagree.
fn Inquiry.rerun(edit self, edit calculators: Panel, question: Question) -> List<Reply>? {
  claim if succeeds and result is some(replies) {
    last Panel.ask_afresh(question: question) returned given
      and given == replies
      and verdict.has_disagreement(replies, @tolerance)
  }

  // One fault isn't enough to give up on a pair.
  claim if succeeds and result is none {
    last Panel.ask_afresh returned replies
      and not verdict.has_disagreement(replies, @tolerance)
      and (Panel.ask_afresh.calls.size == 2 or not verdict.is_spoiled(replies, @tolerance))
  }

  replies = @fresh_replies(edit calculators, question)
  if verdict.judge(replies, @tolerance) is :disagreed { return replies }
  @remembered[question] = false
  none
}

fn Inquiry.confirm(
  edit self,
  edit calculators: Panel,
  question: Question,
  first_seen: Pair,
) -> Bool {
  // README.md promises three restarts, so this doesn't take the number from `confirmations`.
  claim before Inquiry.add_finding(_, finding) {
    finding.question == question
      and Inquiry.rerun.calls.size == 3
      and every Inquiry.rerun(_, _, asked) returned replies {
        asked == question and replies is not none
      }
  }

  claim if succeeds and result {
    @findings.has(question) and ((old @findings).has(question) or Inquiry.add_finding called)
  } else {
    identical(@findings, old @findings)
  }

  if edit @findings.get(question) is some(finding) {
    finding.cases += 1
    return true
  }

  for _ in 1..confirmations {
    if @rerun(edit calculators, question) is none { return false }
  }

  replies = @rerun(edit calculators, question) else return false
  @add_finding(Finding { question, replies, first_seen })
  true
}

fn Inquiry.charge_changes(
  self,
  edit calculators: Panel,
  question: Question,
  earlier: [Reply],
  later: [Reply],
) {
  for at, reply in earlier {
    if reply is :answered(was)
        and later[at] is :answered(now)
        and verdict.differ(was, now, @tolerance) {
      calculators.charge(at, question, Fault {
        kind: :unsteady,
        detail: "\"{was}\" became \"{now}\"",
      })
    }
  }
}

fn Inquiry.add_finding(edit self, take finding: Finding) {
  proved require verdict.has_disagreement(finding.replies, @tolerance)

  @findings[finding.question] = finding
}
