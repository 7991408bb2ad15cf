// Puts generated cases to the calculators, and keeps the score.
import random
import ./generate
import ./inquiry { Inquiry }
import ./pairs { Pair }
import ./panel { Calculator, Panel }
import ./protocol { Convention, Question, Years }
import ./results { Results, Tally }
import ./verdict { Reply }

pub data Plan {
  calculators: List<Calculator>,
  conventions: List<Convention>,
  cases: Int,
  seed: Int,
  range: Pair,
  tolerance: Years,
  timeout: Duration,
}

type Referee {
  plan: Plan,
  panel: Panel,
  inquiry: Inquiry,
  results: Results,
  // The convention of the latest case, if the calculators agreed on it.
  last_agreed: Convention? = none,
}
  claim @inquiry.tolerance == @plan.tolerance

// If the task is canceled, this returns what was found until then.
pub fn run(plan: Plan) -> Results {
  // Nothing is reported that's within the analyst's tolerance.
  claim if succeeds {
    every finding in result.findings { verdict.has_disagreement(finding.replies, plan.tolerance) }
  }

  var referee = Referee {
    plan,
    panel: Panel.start(plan.calculators, plan.timeout),
    inquiry: Inquiry.new(plan.range, plan.tolerance),
    results: Results { tallies: Map.of(plan.conventions, convention => (convention, Tally {})) },
  }

  referee.try_cases() catch panel.Interrupted(unfinished) {
    referee.review_last_agreement(unfinished.replies)
    referee.results.is_interrupted = true
  }

  Results {
    ..referee.results,
    findings: referee.inquiry.sorted_findings(),
    faults: referee.panel.faults.series(),
  }
}

// Every convention gets the same pairs, so a seed repeats them whichever conventions are chosen.
fn Referee.try_cases(edit self) {
  var rng = random.new(@plan.seed)
  conventions = @results.tallies.keys()
  for _ in 0..@plan.cases {
    pair = generate.draw_pair(edit rng, @plan.range)
    for convention in conventions { @try_case(Question { convention, pair }) }
  }

  @review_last_agreement(@panel.close())
}

fn Referee.try_case(edit self, question: Question) {
  replies = @panel.ask(question)
  @review_last_agreement(replies)
  match verdict.judge(replies, @plan.tolerance) {
    :agreed => {
      @tally(question.convention).agreed += 1
      @last_agreed = question.convention
    }
    :disagreed => if @inquiry.investigate(edit @panel, question, replies) {
      @tally(question.convention).disagreed += 1
    } else {
      @tally(question.convention).unrepeated += 1
    }
    :refused => @tally(question.convention).refused += 1
    :faulted => @tally(question.convention).faulted += 1
  }
}

// A second answer to a case may only arrive in the next turn. The case then wasn't agreed after
// all.
fn Referee.review_last_agreement(edit self, next_replies: [Reply]) {
  convention = @last_agreed.take() else return
  if next_replies.any(reply => reply is :failed(fault) and fault.kind is :answered_again) {
    @tally(convention).agreed -= 1
    @tally(convention).faulted += 1
  }
}

fn Referee.tally(self, convention: Convention) -> edit Tally {
  @results.tallies.get(convention) else panic("every convention of the plan has a tally")
}
