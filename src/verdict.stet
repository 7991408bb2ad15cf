// Decides how a case came out, from all of the calculators' replies to it.
import ./comparison { Reply, all_agree, all_refuse, differ, has_disagreement, has_fault }
import ./duos { has_new_difference }
import ./known { Criteria }
import ./protocol { Question }

// A late fault turns a provisional verdict into `faulted`.
pub table Verdict | is_provisional: Bool {
  agreed          | true
  known           | true
  disagreed       | false
  refused         | true
  faulted         | false
}

// Everyone replied, and some differ, but only in ways that are known.
pub spec fn is_known(question: Question, replies: [Reply], criteria: Criteria) -> Bool {
  has_disagreement(replies, criteria.tolerance)
    and not has_new_difference(question, replies, criteria)
    and not has_fault(replies)
}

// A fault in one calculator doesn't hide a new difference between the others.
pub fn judge(question: Question, replies: [Reply], criteria: Criteria) -> Verdict {
  claim (result is :disagreed) == has_new_difference(question, replies, criteria)
  claim (result is :faulted)
    == (has_fault(replies) and not has_new_difference(question, replies, criteria))
  claim (result is :known) == is_known(question, replies, criteria)
  claim (result is :refused) == all_refuse(replies)
  claim (result is :agreed) == all_agree(replies, criteria.tolerance)

  // Whatever the known lines say, one that failed or wasn't asked is never let off.
  claim if replies.any(reply => reply is :failed(_) | :unasked(_)) {
    result is :disagreed | :faulted
  }

  is_split = replies.any(a => replies.any(b => {
    a is :answered(first) and b is :answered(second) and differ(first, second, criteria.tolerance)
  }))

  if is_split and not duos.differing(question, replies, criteria).is_empty() { return :disagreed }
  if replies.any(reply => reply is not :answered(_)) { return :faulted }
  if is_split { return :known }
  if replies.all(reply => reply is :answered(:refusal(_))) { :refused } else { :agreed }
}
