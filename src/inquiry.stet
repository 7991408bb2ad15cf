// Turns the cases that calculators disagree on into minimal pairs that are known to repeat. Each
// two that differ are followed by themselves, so that no other calculator can hide their
// difference.
import ./comparison { Reply }
import ./duos { Duo }
import ./findings { Findings }
import ./known { Criteria }
import ./memory { Memory }
import ./pairs { Pair }
import ./panel { Panel }
import ./protocol { Question }
import ./reruns { Case }
import ./shrink

// How many restarts a finding has to survive. With just one, a calculator that slips at random now
// and then got a pair reported by chance.
const confirmations = 3

pub type Inquiry {
  pub readonly range: Pair,
  pub readonly criteria: Frozen<Criteria>,  // shared with the findings, since it can be long
  pub readonly findings: Findings,
  memory: Memory = Memory.new(),
}
  claim @findings.criteria == @criteria

pub fn Inquiry.new(range: Pair, criteria: Criteria) -> Inquiry {
  frozen = Frozen.of(criteria)
  Inquiry { range, criteria: frozen, findings: Findings.new(frozen) }
}

// Shrinks a case for every two calculators that differed on it, and counts it once toward each
// finding. Returns false if it leads to no disagreement that survives a restart.
pub fn Inquiry.investigate(
  edit self,
  edit calculators: Panel,
  question: Question,
  first_replies: [Reply],
) -> Bool {
  // Shrinking keeps to the convention, and doesn't leave the range.
  claim before Panel.ask(_, asked, _) {
    asked.convention == question.convention
      and (asked == question or (old @range).covers(asked.pair))
  }

  // None of its questions counts toward giving up on a calculator.
  claim before Panel.ask(_, _, purpose) { purpose is not :case }

  // Every restart looks for changed answers, and is part of a rerun, which has a second try.
  claim never uses Panel.ask_afresh except [Case.ask_and_charge_changes]
  claim never uses Case.ask_and_charge_changes except [Case.rerun]

  // Only `confirm` adds a finding, and a case only counts if it leads to one.
  claim never uses Findings.add except [Inquiry.confirm]
  claim never uses Findings.name_first_case except [Inquiry.confirm]
  claim identical(@findings, old @findings)
    or Inquiry.confirm returned true
    or (fails and Findings.add called)

  claim if succeeds { result == (Inquiry.confirm returned true) }

  // No two calculators that differ are passed over.
  claim if succeeds {
    every duo in duos.differing(question, first_replies, @criteria) {
      Inquiry.follow(duo: duo) called
    }
  }

  var case = Case.new(question, first_replies)
  var reached = Set<Question>()
  for duo in duos.differing(question, first_replies, @criteria) {
    panel.notice_interrupt()  // A large panel has many duos, which mostly shrink from memory.
    if @follow(edit calculators, edit case, duo) is some(smallest) {
      reached.add(question.about(smallest))
    }
  }

  for minimal in reached { @findings.count_case(minimal) }
  not reached.is_empty()
}

// Shrinks a case for as long as these two differ, and returns the pair of the finding that it
// leads to.
fn Inquiry.follow(edit self, edit calculators: Panel, edit case: Case, duo: Duo) -> Pair? {
  claim if succeeds and result is some(pair) { @findings.shows(case.question.about(pair), duo) }
  claim if succeeds { (result is not none) == (Inquiry.confirm returned true) }
  claim identical(@findings, old @findings)
    or Inquiry.confirm returned true
    or (fails and Findings.add called)

  smallest = @shrink_quickly(edit calculators, case.question, duo)
  if @confirm(edit calculators, edit case, smallest, duo) { return smallest }

  // An unsteady calculator may have lured the shrinking away from a real disagreement.
  if case.rerun(edit calculators, case.question, duo, @criteria) is none { return none }
  checked = @shrink_with_restarts(edit calculators, edit case, duo)
  if @confirm(edit calculators, edit case, checked, duo) { checked } else { none }
}

// Every step proposes the shortest periods first, and a calculator that can't handle those would
// be restarted at each one. So lengths that have met faults wait until nothing else disagrees.
fn Inquiry.shrink_quickly(
  edit self,
  edit calculators: Panel,
  question: Question,
  duo: Duo,
) -> Pair {
  range = @range
  nearly = shrink.shrink(question.pair, range, pair => {
    not @memory.is_faulty_length(question.convention, duo, pair.days())
      and @disagrees(edit calculators, question.about(pair), duo)
  })

  shrink.shrink(nearly, range, pair => @disagrees(edit calculators, question.about(pair), duo))
}

// Checks each step on calculators that have just been started.
fn Inquiry.shrink_with_restarts(
  edit self,
  edit calculators: Panel,
  edit case: Case,
  duo: Duo,
) -> Pair {
  range = @range
  original = case.question.pair
  shrink.shrink(original, range, pair => {
    question = case.question.about(pair)
    @disagrees(edit calculators, question, duo)
      and @rerun_or_dismiss(edit calculators, edit case, question, duo) is not none
  })
}

fn Inquiry.disagrees(edit self, edit calculators: Panel, question: Question, duo: Duo) -> Bool {
  // A pair is asked a second time just when one of the two had a fault, and never a third time.
  claim before Panel.ask(_, asked, _) { asked == question }
  claim Panel.ask.calls.size <= 2
  claim before Panel.ask(_, _, _) {
    every Panel.ask(_, _, _) returned replies { not duo.has_answered(replies) }
  }

  claim if succeeds and not (old @memory).has_met(question, duo) {
    last Panel.ask returned replies
      and result == duo.is_at_odds(question, replies, @criteria)
      and (Panel.ask.calls.size == 2 or duo.has_answered(replies))
  }

  if @memory.recall(question, duo, @criteria) is some(differs) { return differs }

  // A crash may have nothing to do with this pair, so the restarted calculator gets a second try.
  var replies = calculators.ask(question, :shrinking(duo))
  if not duo.has_answered(replies) { replies = calculators.ask(question, :shrinking(duo)) }
  @memory.remember(question, duo, replies)
  duo.differs(question, replies, @criteria)
}

// A pair that fails a rerun is dismissed, so that it doesn't lure the next shrinking too.
fn Inquiry.rerun_or_dismiss(
  edit self,
  edit calculators: Panel,
  edit case: Case,
  question: Question,
  duo: Duo,
) -> List<Reply>? {
  claim if succeeds {
    last Case.rerun(question: question, duo: duo) returned replies and replies == result
  }

  replies = case.rerun(edit calculators, question, duo, @criteria)
  if replies is none { @memory.dismiss(question, duo) }
  replies
}

// Returns the last rerun's replies, if these two differed in every rerun.
fn Inquiry.survive_restarts(
  edit self,
  edit calculators: Panel,
  edit case: Case,
  question: Question,
  duo: Duo,
) -> List<Reply>? {
  // README.md promises three restarts, so this doesn't take the number from `confirmations`.
  claim if succeeds and result is not none {
    Inquiry.rerun_or_dismiss.calls.size == 3
      and every Inquiry.rerun_or_dismiss(_, _, _, asked, compared) returned replies {
        asked == question and compared == duo and replies is not none
      }
  }

  claim if succeeds and result is some(replies) { duo.is_at_odds(question, replies, @criteria) }

  for _ in 1..confirmations {
    _ = try @rerun_or_dismiss(edit calculators, edit case, question, duo)
  }

  @rerun_or_dismiss(edit calculators, edit case, question, duo)
}

// Makes sure of a finding for the pair that a case shrank to. Returns false if the difference
// between these two doesn't survive there.
fn Inquiry.confirm(
  edit self,
  edit calculators: Panel,
  edit case: Case,
  smallest: Pair,
  duo: Duo,
) -> Bool {
  // Every finding is a pair that has survived the restarts, with the replies that it last got.
  claim before Findings.add(_, minimal, replies, _) {
    minimal == (old case).question.about(smallest)
      and Inquiry.survive_restarts(question: minimal, duo: duo) returned some(_)
      and last Panel.ask_afresh(question: minimal) returned given
      and given == replies
  }

  // So has the first case that it names.
  claim before Findings.name_first_case(_, minimal, first) {
    first == minimal.pair
      or Inquiry.survive_restarts(question: minimal.about(first)) returned some(_)
  }

  claim if succeeds and result {
    minimal = case.question.about(smallest)
    @findings.shows(minimal, duo) and ((old @findings).shows(minimal, duo) or Findings.add called)
  } else {
    identical(@findings, old @findings) or (fails and Findings.add called)
  }

  minimal = case.question.about(smallest)
  if not @findings.has_difference(minimal, duo) {
    replies = @survive_restarts(edit calculators, edit case, minimal, duo) else return false
    @findings.add(minimal, replies, duo)
  }

  // An unsteady calculator's slip can shrink to a real disagreement. The pair is still worth
  // reporting, but the case isn't.
  if @findings.awaits_first_case(minimal) {
    if case.question == minimal
        or @survive_restarts(edit calculators, edit case, case.question, duo) is not none {
      @findings.name_first_case(minimal, case.question.pair)
    } else {
      // The case stays unnamed however this turns out. It's one more chance to catch the calculator
      // that changed its answer, which faults may have hidden in the rerun that failed.
      _ = case.rerun(edit calculators, case.question, duo, @criteria)
    }
  }

  true
}
