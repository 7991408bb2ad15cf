// Runs a case again, or a pair that it shrank to, on calculators that have just been started, and
// notices when one of them changes its answer to the case.
import ./comparison { Fault, Reply }
import ./duos { Duo }
import ./known { Criteria }
import ./panel { Panel }
import ./protocol { Question, Years }

// A listed or generated question that the calculators disagreed about.
pub type Case {
  pub readonly question: Question,
  replies: List<Reply>,       // each one's first answer, even if that came in a rerun
  changed: Set<Int> = Set(),  // the positions of those that have since given another
}

pub fn Case.new(question: Question, replies: [Reply]) -> Case { Case { question, replies } }

// Returns the replies of freshly started calculators, if these two still differ.
pub fn Case.rerun(
  edit self,
  edit calculators: Panel,
  question: Question,
  duo: Duo,
  criteria: Criteria,
) -> List<Reply>? {
  claim if succeeds and result is some(replies) {
    last Panel.ask_afresh(question: question) returned given
      and given == replies
      and duo.is_at_odds(question, replies, criteria)
  }

  // One fault isn't enough to give up on a pair.
  claim if succeeds and result is none {
    last Panel.ask_afresh returned replies
      and not duo.is_at_odds(question, replies, criteria)
      and (Panel.ask_afresh.calls.size == 2 or duo.has_answered(replies))
  }

  var replies = @ask_and_charge_changes(edit calculators, question, criteria.tolerance)
  if not duo.has_answered(replies) {
    replies = @ask_and_charge_changes(edit calculators, question, criteria.tolerance)
  }

  if duo.differs(question, replies, criteria) { replies } else { none }
}

spec fn Case.is_first_change(self, at: Int, later: [Reply], tolerance: Years) -> Bool {
  0 <= at < @replies.size
    and at < later.size
    and comparison.are_at_odds(@replies[at], later[at], tolerance)
    and not @changed.has(at)
}

// Makes one try of a rerun. An answer to the case that has changed is a fault, whatever is known,
// but only the first time.
fn Case.ask_and_charge_changes(
  edit self,
  edit calculators: Panel,
  question: Question,
  tolerance: Years,
) -> List<Reply> {
  claim if succeeds {
    last Panel.ask_afresh(question: question) returned given and given == result
  }

  // A calculator is charged just when its answer to the case has changed for the first time.
  claim before Panel.charge(_, at, charged, fault) {
    charged == (old self).question
      and fault.kind is :unsteady
      and last Panel.ask_afresh(question: charged) returned given
      and (old self).is_first_change(at, given, tolerance)
  }

  claim if succeeds and question == @question {
    every at in 0..result.size {
      if (old self).is_first_change(at, result, tolerance) {
        Panel.charge(at: at) called and @changed.has(at)
      }
    }
  }

  replies = calculators.ask_afresh(question)
  if question != @question { return replies }
  for at, reply in replies {
    invariant @replies.size == (old self).replies.size
    invariant every other in at..@replies.size {
      @replies[other] == (old self).replies[other]
        and @changed.has(other) == (old self).changed.has(other)
    }

    invariant every other in 0..at {
      if (old self).is_first_change(other, replies, tolerance) {
        Panel.charge(at: other) called and @changed.has(other)
      }
    }

    :answered(now) = reply else continue
    :answered(was) = @replies[at] else {
      @replies[at] = reply
      continue
    }

    if comparison.differ(was, now, tolerance) and @changed.add(at) {
      calculators.charge(at, question, Fault {
        kind: :unsteady,
        detail: "\"{was}\" became \"{now}\"",
      })
    }
  }

  replies
}
