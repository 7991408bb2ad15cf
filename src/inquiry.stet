// Turns the cases that calculators disagree on into minimal pairs that are known to repeat.
import ./pairs { Pair }
import ./panel { Panel }
import ./protocol { Convention, Question, Years }
import ./shrink
import ./verdict { Fault, Reply }

// The memory only saves questions, so it's emptied when it gets this large.
const max_remembered = 500_000

// How many restarts a finding has to survive. With just one, a calculator that slips at random now
// and then got a pair reported by chance.
const confirmations = 3

// `replies` are from the calculators after a restart. `cases` is how many generated cases shrank to
// this pair, and `first_seen` is the first of them, if that survived the restarts too.
pub data Finding { question: Question, replies: List<Reply>, first_seen: Pair?, cases: Int = 1 }

// A generated question, and the replies that disagreed about it.
data Case { question: Question, replies: List<Reply> }

pub type Inquiry {
  pub readonly range: Pair,
  pub readonly tolerance: Years,
  findings: Map<Question, Finding> = Map(),
  // Whether each smaller pair that was tried disagrees. Many cases shrink along the same path.
  remembered: Map<Question, Bool> = Map(),
  // The lengths, in days, of the smaller pairs that met a fault at both of their tries.
  faulty_lengths: Set<(Convention, Int)> = Set(),
}
  claim every _, finding in @findings { verdict.has_disagreement(finding.replies, @tolerance) }
  claim every question, finding in @findings { finding.question == question }

pub fn Inquiry.new(range: Pair, tolerance: Years) -> Inquiry { Inquiry { range, tolerance } }

// By convention, and smallest first.
pub fn Inquiry.sorted_findings(self) -> List<Finding> {
  claim every finding in result { verdict.has_disagreement(finding.replies, @tolerance) }

  @findings.values().sorted_by(it => (it.question.convention[..], shrink.measure(it.question.pair)))
}

// Shrinks a case that the calculators disagreed on, and counts it toward a finding. Returns false
// if it leads to no disagreement that survives a restart.
pub fn Inquiry.investigate(
  edit self,
  edit calculators: Panel,
  found: Question,
  first_replies: [Reply],
) -> Bool {
  // Shrinking keeps to the convention, and doesn't leave the range.
  claim before Panel.ask(_, asked) {
    asked.convention == found.convention and (asked == found or (old @range).covers(asked.pair))
  }

  // No rerun goes without its second try.
  claim never uses Panel.ask_afresh except [Inquiry.fresh_replies]

  // Only `confirm` adds a finding, and a case only counts if it leads to one.
  claim never uses Inquiry.add_finding except [Inquiry.confirm]
  claim identical(@findings, old @findings) or Inquiry.confirm returned true
  claim if succeeds { result == (Inquiry.confirm returned true) }

  case = Case { question: found, replies: first_replies }
  smallest = @shrink_quickly(edit calculators, found)
  if @confirm(edit calculators, case, smallest) { return true }

  // An unsteady calculator may have lured the shrinking away from a real disagreement.
  if not @recheck(edit calculators, case) { return false }
  checked = @shrink_with_restarts(edit calculators, found)
  @confirm(edit calculators, case, checked)
}

// Every step proposes the shortest periods first, and a calculator that can't handle those would
// be restarted at each one. So lengths that have met faults wait until nothing else disagrees.
fn Inquiry.shrink_quickly(edit self, edit calculators: Panel, found: Question) -> Pair {
  range = @range
  nearly = shrink.shrink(found.pair, range, pair => {
    not @faulty_lengths.has((found.convention, pair.days()))
      and @disagrees(edit calculators, found.about(pair))
  })

  shrink.shrink(nearly, range, pair => @disagrees(edit calculators, found.about(pair)))
}

// Checks each step on calculators that have just been started.
fn Inquiry.shrink_with_restarts(edit self, edit calculators: Panel, found: Question) -> Pair {
  range = @range
  shrink.shrink(found.pair, range, pair => {
    question = found.about(pair)
    @disagrees(edit calculators, question) and @rerun(edit calculators, question) is not none
  })
}

fn Inquiry.disagrees(edit self, edit calculators: Panel, question: Question) -> Bool {
  // A pair is asked a second time just when its first try met a fault, and never a third time.
  claim before Panel.ask(_, asked) { asked == question }
  claim Panel.ask.calls.size <= 2
  claim before Panel.ask(_, _) {
    every Panel.ask(_, _) returned replies { verdict.is_spoiled(replies, old @tolerance) }
  }

  claim if succeeds and not (old @remembered).has(question) {
    last Panel.ask returned replies
      and result == verdict.has_disagreement(replies, @tolerance)
      and (Panel.ask.calls.size == 2 or not verdict.is_spoiled(replies, @tolerance))
  }

  if @remembered.get(question) is some(known) { return known }

  // A crash may have nothing to do with this pair, so the restarted calculator gets a second try.
  var judged = verdict.judge(calculators.ask(question), @tolerance)
  if judged is :faulted {
    judged = verdict.judge(calculators.ask(question), @tolerance)
  }

  if judged is :faulted {
    @faulty_lengths.add((question.convention, question.pair.days()))
  }

  if @remembered.size >= max_remembered { @remembered.clear() }
  @remembered[question] = judged is :disagreed
  judged is :disagreed
}

// Asks calculators that have just been started. Here too, a fault earns the pair a second try.
fn Inquiry.fresh_replies(self, edit calculators: Panel, question: Question) -> List<Reply> {
  replies = calculators.ask_afresh(question)
  if verdict.judge(replies, @tolerance) is :faulted { return calculators.ask_afresh(question) }
  replies
}

// Returns the replies of freshly started calculators, if those still disagree.
fn Inquiry.rerun(edit self, edit calculators: Panel, question: Question) -> List<Reply>? {
  claim if succeeds and result is some(replies) {
    last Panel.ask_afresh(question: question) returned given
      and given == replies
      and verdict.has_disagreement(replies, @tolerance)
  }

  // One fault isn't enough to give up on a pair.
  claim if succeeds and result is none {
    last Panel.ask_afresh returned replies
      and not verdict.has_disagreement(replies, @tolerance)
      and (Panel.ask_afresh.calls.size == 2 or not verdict.is_spoiled(replies, @tolerance))
  }

  replies = @fresh_replies(edit calculators, question)
  if verdict.judge(replies, @tolerance) is :disagreed { return replies }
  @remembered[question] = false
  none
}

// Returns the last rerun's replies, if every rerun disagreed.
fn Inquiry.survive_restarts(
  edit self,
  edit calculators: Panel,
  question: Question,
) -> List<Reply>? {
  // README.md promises three restarts, so this doesn't take the number from `confirmations`.
  claim if succeeds and result is not none {
    Inquiry.rerun.calls.size == 3
      and every Inquiry.rerun(_, _, asked) returned replies {
        asked == question and replies is not none
      }
  }

  for _ in 1..confirmations { _ = try @rerun(edit calculators, question) }
  @rerun(edit calculators, question)
}

// Counts a case toward the pair that it shrank to. Returns false if that pair doesn't survive.
fn Inquiry.confirm(edit self, edit calculators: Panel, found: Case, smallest: Pair) -> Bool {
  // Every finding is a pair that was just run again, with the replies that it then got.
  claim before Inquiry.add_finding(_, finding) {
    last Panel.ask_afresh(question: finding.question) returned replies
      and replies == finding.replies
  }

  // Both of the pairs that a finding names have survived the restarts.
  claim before Inquiry.add_finding(_, finding) {
    finding.question == found.question.about(smallest)
      and Inquiry.survive_restarts(question: finding.question) returned some(_)
      and if finding.first_seen is some(first) {
        Inquiry.survive_restarts(question: finding.question.about(first)) returned some(_)
      }
  }

  claim if succeeds and result {
    minimal = found.question.about(smallest)
    @findings.has(minimal) and ((old @findings).has(minimal) or Inquiry.add_finding called)
  } else {
    identical(@findings, old @findings)
  }

  question = found.question.about(smallest)
  if edit @findings.get(question) is some(finding) {
    finding.cases += 1
    return true
  }

  replies = @survive_restarts(edit calculators, question) else return false

  // An unsteady calculator's slip can shrink to a real disagreement. The pair is still worth
  // reporting, but the case isn't.
  var first_seen: Pair? = found.question.pair
  if found.question != question and @survive_restarts(edit calculators, found.question) is none {
    first_seen = none
    _ = @recheck(edit calculators, found)
  }

  @add_finding(Finding { question, replies, first_seen })
  true
}

// Returns true if a case still disagrees after a restart. An answer that has changed is a fault.
fn Inquiry.recheck(self, edit calculators: Panel, found: Case) -> Bool {
  later = @fresh_replies(edit calculators, found.question)
  for at, reply in found.replies {
    if reply is :answered(was)
        and later[at] is :answered(now)
        and verdict.differ(was, now, @tolerance) {
      calculators.charge(at, found.question, Fault {
        kind: :unsteady,
        detail: "\"{was}\" became \"{now}\"",
      })
    }
  }

  verdict.judge(later, @tolerance) is :disagreed
}

fn Inquiry.add_finding(edit self, take finding: Finding) {
  proved require verdict.has_disagreement(finding.replies, @tolerance)

  @findings[finding.question] = finding
}
