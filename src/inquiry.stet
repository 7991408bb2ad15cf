// Turns the cases that calculators disagree on into minimal pairs that are known to repeat. Each
// two that differ are followed by themselves, so that no other calculator can hide their
// difference.
import ./duos { Duo }
import ./findings { Findings }
import ./known { Criteria }
import ./memory { Memory }
import ./pairs { Pair }
import ./panel { Panel }
import ./protocol { Question }
import ./shrink
import ./verdict { Fault, Reply }

// How many restarts a finding has to survive. With just one, a calculator that slips at random now
// and then got a pair reported by chance.
const confirmations = 3

// A listed or generated question that the calculators disagreed about.
data Case {
  question: Question,
  replies: List<Reply>,       // each one's first answer, even if that came in a rerun
  changed: Set<Int> = Set(),  // the positions of those that have since given another
}

spec fn Case.is_first_change(self, at: Int, later: [Reply], criteria: Criteria) -> Bool {
  0 <= at < @replies.size
    and at < later.size
    and verdict.are_at_odds(@replies[at], later[at], criteria.tolerance)
    and not @changed.has(at)
}

pub type Inquiry {
  pub readonly range: Pair,
  pub readonly criteria: Criteria,
  pub readonly findings: Findings,
  memory: Memory = Memory.new(),
}
  claim @findings.criteria == @criteria

pub fn Inquiry.new(range: Pair, criteria: Criteria) -> Inquiry {
  Inquiry { range, criteria, findings: Findings.new(criteria) }
}

// Shrinks a case for every two calculators that differed on it, and counts it once toward each
// finding. Returns false if it leads to no disagreement that survives a restart.
pub fn Inquiry.investigate(
  edit self,
  edit calculators: Panel,
  found: Question,
  first_replies: [Reply],
) -> Bool {
  // Shrinking keeps to the convention, and doesn't leave the range.
  claim before Panel.ask(_, asked, _) {
    asked.convention == found.convention and (asked == found or (old @range).covers(asked.pair))
  }

  // None of its questions counts toward giving up on a calculator.
  claim before Panel.ask(_, _, purpose) { purpose is not :case }

  // No rerun goes without its second try, or its look for changed answers.
  claim never uses Panel.ask_afresh except [Inquiry.fresh_replies]
  claim never uses Panel.ask_afresh except [Inquiry.ask_again]

  // Only `confirm` adds a finding, and a case only counts if it leads to one.
  claim never uses Findings.add except [Inquiry.confirm]
  claim never uses Findings.name_first_case except [Inquiry.confirm]
  claim identical(@findings, old @findings)
    or Inquiry.confirm returned true
    or (fails and Findings.add called)

  claim if succeeds { result == (Inquiry.confirm returned true) }

  // No two calculators that differ are passed over.
  claim if succeeds {
    every duo in duos.differing(found, first_replies, @criteria) { Inquiry.follow(duo: duo) called }
  }

  var case = Case { question: found, replies: first_replies }
  var reached = Set<Question>()
  for duo in duos.differing(found, first_replies, @criteria) {
    panel.notice_interrupt()  // A large panel has many duos, which mostly shrink from memory.
    if @follow(edit calculators, edit case, duo) is some(smallest) {
      reached.add(found.about(smallest))
    }
  }

  for minimal in reached { @findings.count_case(minimal) }
  not reached.is_empty()
}

// Shrinks a case for as long as these two differ, and returns the pair of the finding that it
// leads to.
fn Inquiry.follow(edit self, edit calculators: Panel, edit case: Case, duo: Duo) -> Pair? {
  claim if succeeds and result is some(pair) { @findings.shows(case.question.about(pair), duo) }
  claim if succeeds { (result is not none) == (Inquiry.confirm returned true) }
  claim identical(@findings, old @findings)
    or Inquiry.confirm returned true
    or (fails and Findings.add called)

  smallest = @shrink_quickly(edit calculators, case.question, duo)
  if @confirm(edit calculators, edit case, smallest, duo) { return smallest }

  // An unsteady calculator may have lured the shrinking away from a real disagreement.
  if not @recheck(edit calculators, edit case, duo) { return none }
  checked = @shrink_with_restarts(edit calculators, edit case, duo)
  if @confirm(edit calculators, edit case, checked, duo) { checked } else { none }
}

// Every step proposes the shortest periods first, and a calculator that can't handle those would
// be restarted at each one. So lengths that have met faults wait until nothing else disagrees.
fn Inquiry.shrink_quickly(edit self, edit calculators: Panel, found: Question, duo: Duo) -> Pair {
  range = @range
  nearly = shrink.shrink(found.pair, range, pair => {
    not @memory.is_faulty_length(found.convention, duo, pair.days())
      and @disagrees(edit calculators, found.about(pair), duo)
  })

  shrink.shrink(nearly, range, pair => @disagrees(edit calculators, found.about(pair), duo))
}

// Checks each step on calculators that have just been started.
fn Inquiry.shrink_with_restarts(
  edit self,
  edit calculators: Panel,
  edit case: Case,
  duo: Duo,
) -> Pair {
  range = @range
  found = case.question
  shrink.shrink(found.pair, range, pair => {
    question = found.about(pair)
    @disagrees(edit calculators, question, duo)
      and @rerun(edit calculators, edit case, question, duo) is not none
  })
}

fn Inquiry.disagrees(edit self, edit calculators: Panel, question: Question, duo: Duo) -> Bool {
  // A pair is asked a second time just when one of the two had a fault, and never a third time.
  claim before Panel.ask(_, asked, _) { asked == question }
  claim Panel.ask.calls.size <= 2
  claim before Panel.ask(_, _, _) {
    every Panel.ask(_, _, _) returned replies { not duo.has_answered(replies) }
  }

  claim if succeeds and not (old @memory).has_met(question, duo) {
    last Panel.ask returned replies
      and result == duo.is_at_odds(question, replies, @criteria)
      and (Panel.ask.calls.size == 2 or duo.has_answered(replies))
  }

  if @memory.recall(question, duo, @criteria) is some(differs) { return differs }

  // A crash may have nothing to do with this pair, so the restarted calculator gets a second try.
  var replies = calculators.ask(question, :shrinking(duo))
  if not duo.has_answered(replies) { replies = calculators.ask(question, :shrinking(duo)) }
  @memory.remember(question, duo, replies)
  duo.differs(question, replies, @criteria)
}

// Asks calculators that have just been started, about a case or a pair that it shrank to. An answer
// to the case that has changed is a fault, whatever is known, but only the first time.
fn Inquiry.ask_again(
  self,
  edit calculators: Panel,
  edit case: Case,
  question: Question,
) -> List<Reply> {
  claim if succeeds {
    last Panel.ask_afresh(question: question) returned given and given == result
  }

  // A calculator is charged just when its answer to the case has changed for the first time.
  claim before Panel.charge(_, at, charged, fault) {
    charged == (old case).question
      and fault.kind is :unsteady
      and last Panel.ask_afresh(question: charged) returned given
      and (old case).is_first_change(at, given, @criteria)
  }

  claim if succeeds and question == case.question {
    every at in 0..result.size {
      if (old case).is_first_change(at, result, @criteria) {
        Panel.charge(at: at) called and case.changed.has(at)
      }
    }
  }

  replies = calculators.ask_afresh(question)
  if question != case.question { return replies }
  for at, reply in replies {
    invariant case.replies.size == (old case).replies.size
    invariant every other in at..case.replies.size {
      case.replies[other] == (old case).replies[other]
        and case.changed.has(other) == (old case).changed.has(other)
    }

    invariant every other in 0..at {
      if (old case).is_first_change(other, replies, @criteria) {
        Panel.charge(at: other) called and case.changed.has(other)
      }
    }

    :answered(now) = reply else continue
    :answered(was) = case.replies[at] else {
      case.replies[at] = reply
      continue
    }

    if verdict.differ(was, now, @criteria.tolerance) and case.changed.add(at) {
      calculators.charge(at, question, Fault {
        kind: :unsteady,
        detail: "\"{was}\" became \"{now}\"",
      })
    }
  }

  replies
}

// Here too, a fault earns the pair a second try.
fn Inquiry.fresh_replies(
  self,
  edit calculators: Panel,
  edit case: Case,
  question: Question,
  duo: Duo,
) -> List<Reply> {
  replies = @ask_again(edit calculators, edit case, question)
  if not duo.has_answered(replies) { return @ask_again(edit calculators, edit case, question) }
  replies
}

// Returns the replies of freshly started calculators, if these two still differ.
fn Inquiry.rerun(
  edit self,
  edit calculators: Panel,
  edit case: Case,
  question: Question,
  duo: Duo,
) -> List<Reply>? {
  claim if succeeds and result is some(replies) {
    last Panel.ask_afresh(question: question) returned given
      and given == replies
      and duo.is_at_odds(question, replies, @criteria)
  }

  // One fault isn't enough to give up on a pair.
  claim if succeeds and result is none {
    last Panel.ask_afresh returned replies
      and not duo.is_at_odds(question, replies, @criteria)
      and (Panel.ask_afresh.calls.size == 2 or duo.has_answered(replies))
  }

  replies = @fresh_replies(edit calculators, edit case, question, duo)
  if duo.differs(question, replies, @criteria) { return replies }
  @memory.dismiss(question, duo)
  none
}

// Returns the last rerun's replies, if these two differed in every rerun.
fn Inquiry.survive_restarts(
  edit self,
  edit calculators: Panel,
  edit case: Case,
  question: Question,
  duo: Duo,
) -> List<Reply>? {
  // README.md promises three restarts, so this doesn't take the number from `confirmations`.
  claim if succeeds and result is not none {
    Inquiry.rerun.calls.size == 3
      and every Inquiry.rerun(_, _, _, asked, compared) returned replies {
        asked == question and compared == duo and replies is not none
      }
  }

  claim if succeeds and result is some(replies) { duo.is_at_odds(question, replies, @criteria) }

  for _ in 1..confirmations { _ = try @rerun(edit calculators, edit case, question, duo) }
  @rerun(edit calculators, edit case, question, duo)
}

// Makes sure of a finding for the pair that a case shrank to. Returns false if the difference
// between these two doesn't survive there.
fn Inquiry.confirm(
  edit self,
  edit calculators: Panel,
  edit found: Case,
  smallest: Pair,
  duo: Duo,
) -> Bool {
  // Every finding is a pair that has survived the restarts, with the replies that it last got.
  claim before Findings.add(_, minimal, replies, _) {
    minimal == (old found).question.about(smallest)
      and Inquiry.survive_restarts(question: minimal, duo: duo) returned some(_)
      and last Panel.ask_afresh(question: minimal) returned given
      and given == replies
  }

  // So has the first case that it names.
  claim before Findings.name_first_case(_, minimal, first) {
    first == minimal.pair
      or Inquiry.survive_restarts(question: minimal.about(first)) returned some(_)
  }

  claim if succeeds and result {
    minimal = found.question.about(smallest)
    @findings.shows(minimal, duo) and ((old @findings).shows(minimal, duo) or Findings.add called)
  } else {
    identical(@findings, old @findings) or (fails and Findings.add called)
  }

  question = found.question.about(smallest)
  if not @findings.has_difference(question, duo) {
    replies = @survive_restarts(edit calculators, edit found, question, duo) else return false
    @findings.add(question, replies, duo)
  }

  // An unsteady calculator's slip can shrink to a real disagreement. The pair is still worth
  // reporting, but the case isn't.
  if @findings.awaits_first_case(question) {
    if found.question == question
        or @survive_restarts(edit calculators, edit found, found.question, duo) is not none {
      @findings.name_first_case(question, found.question.pair)
    } else {
      _ = @recheck(edit calculators, edit found, duo)
    }
  }

  true
}

// Returns true if these two still differ on a case after a restart.
fn Inquiry.recheck(self, edit calculators: Panel, edit found: Case, duo: Duo) -> Bool {
  later = @fresh_replies(edit calculators, edit found, found.question, duo)
  duo.differs(found.question, later, @criteria)
}
