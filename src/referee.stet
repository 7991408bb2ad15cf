// Puts generated cases to the calculators, and keeps the score.
import bitset { BitSet }
import random
import ./generate
import ./inquiry { Inquiry }
import ./pairs { Pair }
import ./panel { Calculator, Panel }
import ./protocol { Convention, Question, Years }
import ./results { Results, Tally }
import ./verdict { Reply }

pub data Plan {
  calculators: List<Calculator>,
  conventions: List<Convention>,
  cases: Int,
  seed: Int,
  range: Pair,
  tolerance: Years,
  timeout: Duration,
}

type Referee {
  plan: Plan,
  panel: Panel,
  inquiry: Inquiry,
  results: Results,
  // The question numbers of the agreed cases. They're bits, since a run can have many millions.
  agreed_numbers: Map<Convention, BitSet> = Map(),
}
  claim @inquiry.tolerance == @plan.tolerance and @inquiry.range == @plan.range
  claim @panel.size() == @plan.calculators.size
  claim every _, tally in @results.tallies {
    tally.disagreed >= 0 and tally.unrepeated >= 0 and tally.faulted >= 0
  }

// Every question so far got a reply from each calculator, with no fault and no disagreement.
pub spec fn was_all_well(plan: Plan) -> Bool {
  every Panel.ask(_, _, _) returned replies {
    replies.size == plan.calculators.size and verdict.is_sound(replies, plan.tolerance)
  }
}

// If the task is canceled, this returns what was found until then.
pub fn run(plan: Plan) -> Results {
  // No question has a date outside the range, whether it was generated, shrunk or run again.
  claim before Panel.ask(_, question, _) { plan.range.covers(question.pair) }

  // Nothing is reported that's within the analyst's tolerance.
  claim if succeeds {
    every finding in result.findings { verdict.has_disagreement(finding.replies, plan.tolerance) }
  }

  // The analyst is never told that all is well if any calculator ever failed or differed, even
  // after its input was closed.
  claim if succeeds and result.outcome() is :agreement { was_all_well(plan) }
  claim if succeeds and result.outcome() is :agreement {
    last Panel.close returned faults and faults.is_empty()
  }

  var referee = Referee {
    plan,
    panel: Panel.start(plan.calculators, plan.timeout),
    inquiry: Inquiry.new(plan.range, plan.tolerance),
    results: Results { tallies: Map.of(plan.conventions, convention => (convention, Tally {})) },
  }

  referee.try_cases() catch panel.Interrupted(_) { referee.results.is_interrupted = true }
  for number in copy referee.panel.spoiled_later { referee.take_back_agreement(number) }

  Results {
    ..referee.results,
    findings: referee.inquiry.sorted_findings(),
    faults: referee.panel.faults.series(),
    given_up: referee.panel.given_up,
  }
}

// Every convention gets the same pairs, so a seed repeats them whichever conventions are chosen.
fn Referee.try_cases(edit self) {
  claim if succeeds { @results.has_trouble() or was_all_well(@plan) }
  claim if succeeds {
    last Panel.close returned faults and (faults.is_empty() or not @panel.faults.is_empty())
  }

  var rng = random.new(@plan.seed)
  conventions = @results.tallies.keys()
  for _ in 0..@plan.cases {
    pair = generate.draw_pair(edit rng, @plan.range)
    for convention in conventions { @try_case(Question { convention, pair }) }
  }

  _ = @panel.close()
}

fn Referee.try_case(edit self, question: Question) {
  claim before Panel.ask(_, asked, _) { asked == question or (old @plan).range.covers(asked.pair) }

  // The case is counted once, by all of the replies that the calculators gave to it.
  claim before Referee.count(_, counted, replies) {
    counted == question and last Panel.ask(question: question) returned given and given == replies
  }

  claim if succeeds { Referee.count.calls.size == 1 }
  claim if succeeds {
    @results.has_trouble() or (not (old @results).has_trouble() and was_all_well(@plan))
  }

  replies = @panel.ask(question)
  @count(question, replies)
}

fn Referee.count(edit self, question: Question, replies: [Reply]) {
  claim if succeeds {
    was = (old @results).tallies[question.convention]
    now = @results.tallies[question.convention]
    now.agreed == was.agreed + one_if(verdict.all_agree(replies, @plan.tolerance))
      and now.faulted == was.faulted + one_if(verdict.is_spoiled(replies, @plan.tolerance))
      and now.disagreed + now.unrepeated
        == was.disagreed
          + was.unrepeated
          + one_if(verdict.has_disagreement(replies, @plan.tolerance))
      and now.refused == was.refused + one_if(verdict.all_refuse(replies))
  }

  claim every convention: Convention {
    convention == question.convention
      or @results.tallies.get(convention) == (old @results).tallies.get(convention)
  }

  claim if succeeds {
    @results.has_trouble()
      or (not (old @results).has_trouble() and verdict.is_sound(replies, @plan.tolerance))
  }

  claim if not verdict.has_disagreement(replies, old @plan.tolerance) { Panel.ask never called }

  match verdict.judge(replies, @plan.tolerance) {
    :agreed => {
      @tally(question.convention).agreed += 1
      @agreed_numbers.get_or_insert(question.convention, BitSet.new()).add(@panel.turn_number)
    }
    :disagreed => if @inquiry.investigate(edit @panel, question, replies) {
      @tally(question.convention).disagreed += 1
    } else {
      @tally(question.convention).unrepeated += 1
    }
    :refused => @tally(question.convention).refused += 1
    :faulted => @tally(question.convention).faulted += 1
  }
}

spec fn one_if(condition: Bool) -> Int {
  if condition { 1 } else { 0 }
}

// A case that got a second answer or a late fault wasn't agreed after all.
fn Referee.take_back_agreement(edit self, number: Int) {
  claim if (old self).agreed_convention(number) is some(convention) {
    was = (old @results).tallies[convention]
    @results.tallies[convention]
      == Tally { ..was, agreed: was.agreed - 1, faulted: was.faulted + 1 }
  } else {
    identical(@results, old @results)
  }

  claim if (old @results).has_trouble() { @results.has_trouble() }

  convention = @agreed_convention(number) else return
  @tally(convention).agreed -= 1
  @tally(convention).faulted += 1
}

// Returns the convention of the question with this number, if that was an agreed case.
fn Referee.agreed_convention(self, number: Int) -> Convention? {
  for convention, numbers in @agreed_numbers {
    if numbers.has(number) { return convention }
  }

  none
}

fn Referee.tally(self, convention: Convention) -> edit Tally {
  @results.tallies.get(convention) else panic("every convention of the plan has a tally")
}
