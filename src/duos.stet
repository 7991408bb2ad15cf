// Two calculators that are compared with each other, whatever the rest say.
import ./comparison { Reply }
import ./known { Criteria }
import ./protocol { Question }

// Their positions on the command line.
pub data Duo { first: Size, second: Size } where first < second

pub fn Duo.has(self, at: Int) -> Bool { at == @first or at == @second }

pub fn Duo.has_answered(self, replies: [Reply]) -> Bool {
  replies[@first] is :answered(_) and replies[@second] is :answered(_)
}

// They differ, and no one line covers all of it.
pub spec fn Duo.is_at_odds(self, question: Question, replies: [Reply], criteria: Criteria) -> Bool {
  @first < replies.size
    and @second < replies.size
    and comparison.are_at_odds(replies[@first], replies[@second], criteria.tolerance)
    and not any line in criteria.known {
      line.excuses(question, replies, @first, @second, criteria.tolerance)
        or line.excuses(question, replies, @second, @first, criteria.tolerance)
    }
}

pub spec fn has_new_difference(question: Question, replies: [Reply], criteria: Criteria) -> Bool {
  // With nothing known, every difference is new. Any real list is within this size.
  claim if criteria.known.is_empty() and replies.size <= 1 << 56 {
    result == comparison.has_disagreement(replies, criteria.tolerance)
  } by {
    prove every first in 0..replies.size {
      every second in first + 1..replies.size {
        Duo { first, second }.is_at_odds(question, replies, criteria)
          == comparison.are_at_odds(replies[first], replies[second], criteria.tolerance)
      }
    }
  }

  any duo: Duo { duo.is_at_odds(question, replies, criteria) }
}

// A known difference counts as none.
pub fn Duo.differs(self, question: Question, replies: [Reply], criteria: Criteria) -> Bool {
  claim result == @is_at_odds(question, replies, criteria)
  claim if result { comparison.has_disagreement(replies, criteria.tolerance) }

  a = replies[@first]
  b = replies[@second]
  a is :answered(first)
    and b is :answered(second)
    and comparison.differ(first, second, criteria.tolerance)
    and not criteria.known.any(line => {
      (line.calculator == @first and line.covers(question, replies, @second, criteria.tolerance))
        or (line.calculator == @second
          and line.covers(question, replies, @first, criteria.tolerance))
    })
}

// Returns every two calculators whose difference isn't known.
pub fn differing(question: Question, replies: [Reply], criteria: Criteria) -> List<Duo> {
  claim every duo: Duo {
    result.has(duo) == duo.is_at_odds(question, replies, criteria)
  }

  var duos = List<Duo>()
  for second in 0..replies.size {
    for first in 0..second {
      invariant every it: Duo {
        is_done = it.second < second or (it.second == second and it.first < first)
        duos.has(it) == (is_done and it.is_at_odds(question, replies, criteria))
      }

      duo = Duo { first, second }
      if duo.differs(question, replies, criteria) { duos.push(duo) }
    }
  }

  duos
}
