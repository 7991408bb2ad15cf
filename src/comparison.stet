// What a calculator can reply to a question, and when two replies differ.
import ./protocol { Answer, Years }

pub table FaultKind | description: Str {
  crashed           | "crashed"
  silent            | "didn't answer in time"
  out_of_turn       | "answered out of turn"
  unreadable        | "gave an unreadable answer"
  unsteady          | "changed its answer after a restart"
}

pub data Fault { kind: FaultKind, detail: Text = "" }

// Why a calculator wasn't asked a question.
pub table Absence | description: Str {
  given_up        | "given up"  // This spoils a case, as a fault does.
  spared          | "spared"    // This only happens in a step of the shrinking for two others.
}

pub type Reply = answered(Answer) | failed(Fault) | unasked(Absence)

// Keeps just what's compared, since the text can be long.
pub fn Reply.without_text(self) -> Reply {
  match self {
    :answered(answer) => :answered(answer.without_text())
    :failed(fault) => :failed(Fault { kind: fault.kind })
    :unasked(_) => self
  }
}

// Two calculators that both refuse don't differ, however they word it.
pub fn differ(a: Answer, b: Answer, tolerance: Years) -> Bool {
  match (a, b) {
    (:accrual(days_a, years_a, _), :accrual(days_b, years_b, _)) =>
      days_a != days_b or max(years_a, years_b) - min(years_a, years_b) > tolerance
    (:refusal(_), :refusal(_)) => false
    else => true
  }
}

spec fn is_same_accrual(a: Reply, b: Reply, tolerance: Years) -> Bool {
  a is :answered(:accrual(days_a, years_a, _))
    and b is :answered(:accrual(days_b, years_b, _))
    and days_a == days_b
    and years_b - tolerance <= years_a <= years_b + tolerance
}

pub spec fn all_agree(replies: [Reply], tolerance: Years) -> Bool {
  replies.size > 0 and every a in replies {
    every b in replies { is_same_accrual(a, b, tolerance) }
  }
}

pub spec fn all_refuse(replies: [Reply]) -> Bool {
  every reply in replies { reply is :answered(:refusal(_)) }
}

pub spec fn has_disagreement(replies: [Reply], tolerance: Years) -> Bool {
  any a in replies {
    any b in replies {
      a is :answered(:accrual(_, _, _))
        and b is :answered(_)
        and not is_same_accrual(a, b, tolerance)
    }
  }
}

// Both replied, and they neither gave the same accrual nor both refused.
pub spec fn are_at_odds(a: Reply, b: Reply, tolerance: Years) -> Bool {
  a is :answered(first)
    and b is :answered(second)
    and not (first is :refusal(_) and second is :refusal(_))
    and not is_same_accrual(a, b, tolerance)
}

pub spec fn has_fault(replies: [Reply]) -> Bool {
  any reply in replies { reply is not :answered(_) }
}

pub spec fn is_sound(replies: [Reply], tolerance: Years) -> Bool {
  not has_fault(replies) and not has_disagreement(replies, tolerance)
}
