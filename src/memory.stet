// What's been learned about the pairs that shrinking has tried. Many cases and many duos shrink
// along the same path, so this saves most of their questions.
import ./comparison { Reply }
import ./duos { Duo }
import ./known { Criteria }
import ./protocol { Convention, Question }

// The memory only saves questions, so it's emptied when it holds this many replies.
const max_replies = 1_000_000

pub type Memory {
  replies: Map<Question, List<Reply>> = Map(),
  // The pairs that are taken not to disagree, since they met two faults or a restart cured them.
  dismissed: Set<(Question, Duo)> = Set(),
  // The lengths, in days, of the pairs that met a fault at both of their tries.
  faulty_lengths: Set<(Convention, Duo, Int)> = Set(),
}

pub fn Memory.new() -> Memory { Memory {} }

pub spec fn Memory.has_met(self, question: Question, duo: Duo) -> Bool {
  @replies.has(question) or @dismissed.has((question, duo))
}

// Returns whether these two differ on a question, or none if they have to be asked.
pub fn Memory.recall(self, question: Question, duo: Duo, criteria: Criteria) -> Bool? {
  if @dismissed.has((question, duo)) { return false }
  earlier = try @replies.get(question)
  if duo.has_answered(earlier) { duo.differs(question, earlier, criteria) } else { none }
}

// Takes the replies to the last try of a question that was asked for these two.
pub fn Memory.remember(edit self, question: Question, duo: Duo, replies: [Reply]) {
  if @replies.size * replies.size >= max_replies {
    @replies.clear()
    @dismissed.clear()
  }

  if edit @replies.get(question) is some(kept) {
    // An earlier answer is worth more than a new fault.
    for at, reply in replies {
      if reply is :answered(_) { kept[at] = reply.without_text() }
    }
  } else {
    @replies[question] = replies.map(reply => reply.without_text())
  }

  if not duo.has_answered(replies) {
    @dismiss(question, duo)
    @faulty_lengths.add((question.convention, duo, question.pair.days()))
  }
}

pub fn Memory.dismiss(edit self, question: Question, duo: Duo) { @dismissed.add((question, duo)) }

pub fn Memory.is_faulty_length(self, convention: Convention, duo: Duo, days: Int) -> Bool {
  @faulty_lengths.has((convention, duo, days))
}
