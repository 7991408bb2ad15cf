// Puts the analyst's own cases and the generated ones to the calculators, and keeps the score.
import bitset { BitSet }
import random
import ./comparison { Reply }
import ./duos
import ./generate
import ./inquiry { Inquiry }
import ./known { Criteria }
import ./pairs { Pair }
import ./panel { Calculator, Panel }
import ./protocol { Convention, Question }
import ./results { Results, Sightings, Tally }
import ./verdict { Verdict }

pub data Plan {
  calculators: List<Calculator>,
  conventions: List<Convention>,
  own_pairs: List<Pair>,
  cases: Int,  // how many pairs to generate
  seed: Int,
  range: Pair,
  criteria: Criteria,
  has_known_file: Bool,  // even if it lists nothing
  timeout: Duration,
}

type Referee {
  plan: Plan,
  panel: Panel,
  inquiry: Inquiry,
  results: Results,
  // The question numbers of the cases with provisional verdicts. They're bits, since a run can have
  // many millions.
  numbers: Map<(Convention, Verdict), BitSet> = Map(),
}
  claim @inquiry.criteria == @plan.criteria and @inquiry.range == @plan.range
  claim @panel.size() == @plan.calculators.size
  claim every (_, judged), _ in @numbers { judged.is_provisional }

// Every question so far got a reply from each calculator, with no fault and no disagreement.
pub spec fn was_all_well(plan: Plan) -> Bool {
  every Panel.ask(_, _, _) returned replies {
    replies.size == plan.calculators.size and comparison.is_sound(replies, plan.criteria.tolerance)
  }
}

// The same, except that known differences are allowed.
pub spec fn was_nothing_new(plan: Plan) -> Bool {
  every Panel.ask(_, question, _) returned replies {
    replies.size == plan.calculators.size
      and not comparison.has_fault(replies)
      and not duos.has_new_difference(question, replies, plan.criteria)
  }
}

// The table owns up to every reply so far, and still shows what it showed `earlier`. So if it has
// no trouble then nothing was new, and if it has no known case either then all was well. Each step
// of a run claims this, which is how `run` can tell from the table alone what the replies were.
spec fn hides_nothing(earlier: Results, now: Results, plan: Plan) -> Bool {
  if now.has_trouble() {
    true
  } else {
    not earlier.has_trouble()
      and was_nothing_new(plan)
      and (now.has_known() or (not earlier.has_known() and was_all_well(plan)))
  }
}

// The calculators have replied about this pair, for each of these conventions.
spec fn was_asked(pair: Pair, conventions: [Convention]) -> Bool {
  every convention in conventions {
    Panel.ask(question: Question { convention, pair }) returned _
  }
}

pub spec fn were_own_pairs_asked(plan: Plan) -> Bool {
  every pair in plan.own_pairs { was_asked(pair, plan.conventions) }
}

// If the task is canceled, this returns what was found until then.
pub fn run(plan: Plan) -> Results {
  proved require every pair in plan.own_pairs { plan.range.covers(pair) }

  // No question has a date outside the range, whether it was listed, generated, shrunk or run
  // again.
  claim before Panel.ask(_, question, _) { plan.range.covers(question.pair) }

  // Nothing is reported that's within the analyst's tolerance, or known.
  claim if succeeds {
    every finding in result.findings {
      duos.has_new_difference(finding.question, finding.replies, plan.criteria)
    }
  }

  // The analyst is never told that all is well if any calculator ever failed or differed, even
  // after its input was closed.
  claim if succeeds and result.outcome() is :agreement { was_all_well(plan) }
  claim if succeeds and result.outcome() is :only_known { was_nothing_new(plan) }
  claim if succeeds and result.outcome() is :agreement | :only_known {
    last Panel.close returned faults and faults.is_empty()
  }

  // Nor if a pair of the analyst's own was left out, for any convention.
  claim if succeeds and result.outcome() is :agreement | :only_known { were_own_pairs_asked(plan) }

  var referee = Referee {
    plan,
    panel: Panel.start(plan.calculators, plan.timeout),
    inquiry: Inquiry.new(plan.range, plan.criteria),
    results: Results { tallies: Map.of(plan.conventions, convention => (convention, Tally {})) },
  }

  referee.try_cases() catch panel.Interrupted(_) { referee.results.is_interrupted = true }
  for number in copy referee.panel.spoiled_later { referee.take_back(number) }

  Results {
    ..referee.results,
    findings: referee.inquiry.findings.sorted(),
    faults: referee.panel.faults.series(),
    given_up: referee.panel.standings.given_up(),
  }
}

// Every convention gets the same pairs, so a seed repeats them whichever conventions are chosen.
fn Referee.try_cases(edit self) {
  claim if succeeds {
    every pair in @plan.own_pairs { was_asked(pair, (old @results).tallies.keys()) }
  }

  claim if succeeds { hides_nothing(old @results, @results, @plan) }
  claim if succeeds {
    last Panel.close returned faults and (faults.is_empty() or not @panel.faults.is_empty())
  }

  conventions = @results.tallies.keys()
  for pair in copy @plan.own_pairs { @try_pair(pair, conventions) }

  var rng = random.new(@plan.seed)
  for _ in 0..@plan.cases {
    @try_pair(generate.draw_pair(edit rng, @plan.range), conventions)
  }

  _ = @panel.close()
}

fn Referee.try_pair(edit self, pair: Pair, conventions: [Convention]) {
  claim if succeeds { was_asked(pair, conventions) }
  claim if succeeds { hides_nothing(old @results, @results, @plan) }

  for convention in conventions { @try_case(Question { convention, pair }) }
}

fn Referee.try_case(edit self, question: Question) {
  claim before Panel.ask(_, asked, _) { asked == question or (old @plan).range.covers(asked.pair) }

  // The case is counted once, by all of the replies that the calculators gave to it.
  claim before Referee.count(_, counted, replies) {
    counted == question and last Panel.ask(question: question) returned given and given == replies
  }

  claim if succeeds { Panel.ask(question: question) returned _ }
  claim if succeeds { Referee.count.calls.size == 1 }
  claim if succeeds { hides_nothing(old @results, @results, @plan) }

  replies = @panel.ask(question, :case)
  @count(question, replies)
  @note_sightings(question, replies)  // This comes last, so that it leaves out an interrupted case.
}

fn Referee.note_sightings(edit self, question: Question, replies: [Reply]) {
  for at, line in @plan.criteria.known {
    if line.covers_any(question, replies, @plan.criteria.tolerance) {
      @results.sightings.get_or_insert(at, Sightings { first: question, cases: 0 }).cases += 1
    }
  }
}

fn Referee.count(edit self, question: Question, replies: [Reply]) {
  claim if succeeds {
    was = (old @results).tallies[question.convention]
    now = @results.tallies[question.convention]
    is_new = duos.has_new_difference(question, replies, @plan.criteria)
    now.agreed == was.agreed + one_if(comparison.all_agree(replies, @plan.criteria.tolerance))
      and now.known == was.known + one_if(verdict.is_known(question, replies, @plan.criteria))
      and now.faulted == was.faulted + one_if(comparison.has_fault(replies) and not is_new)
      and now.disagreed + now.unrepeated == was.disagreed + was.unrepeated + one_if(is_new)
      and now.refused == was.refused + one_if(comparison.all_refuse(replies))
  }

  claim every convention: Convention {
    convention == question.convention
      or @results.tallies.get(convention) == (old @results).tallies.get(convention)
  }

  // This is what `hides_nothing` needs of the case's own replies, which came before this call.
  claim if succeeds and not @results.has_trouble() {
    not (old @results).has_trouble()
      and not comparison.has_fault(replies)
      and not duos.has_new_difference(question, replies, @plan.criteria)
      and (@results.has_known()
        or (not (old @results).has_known()
          and comparison.is_sound(replies, @plan.criteria.tolerance)))
  }

  // A known difference isn't shrunk.
  claim if not duos.has_new_difference(question, replies, old @plan.criteria) {
    Panel.ask never called
  }

  judged = verdict.judge(question, replies, @plan.criteria)
  if judged is :disagreed and not @inquiry.investigate(edit @panel, question, replies) {
    @tally(question.convention).unrepeated += 1
    return
  }

  @tally(question.convention).column(judged) += 1
  if judged.is_provisional {
    @numbers.get_or_insert((question.convention, judged), BitSet.new()).add(@panel.turn_number)
  }
}

spec fn one_if(condition: Bool) -> Int {
  if condition { 1 } else { 0 }
}

// A case that got a second answer or a late fault was faulted after all. Each number is only taken
// back once, from the column that counted it, so no count falls below 0.
fn Referee.take_back(edit self, number: Int) {
  claim if (old self).place_of(number) is some((convention, judged)) {
    was = (old @results).tallies[convention]
    @results.tallies[convention] == Tally {
      ..was,
      agreed: was.agreed - one_if(judged is :agreed),
      known: was.known - one_if(judged is :known),
      refused: was.refused - one_if(judged is :refused),
      faulted: was.faulted + 1,
    }
  } else {
    identical(@results, old @results)
  }

  // Taking a case back never makes the run look better.
  claim if (old @results).has_trouble() { @results.has_trouble() }
  claim if (old @results).has_known() { @results.has_known() or @results.has_trouble() }

  (convention, judged) = @place_of(number) else return
  edit tally = @tally(convention)
  tally.column(judged) -= 1
  tally.faulted += 1
}

// Returns where the question with this number is counted, if it's a case that can be taken back.
fn Referee.place_of(self, number: Int) -> (Convention, Verdict)? {
  for place, numbers in @numbers {
    if numbers.has(number) { return place }
  }

  none
}

fn Referee.tally(self, convention: Convention) -> edit Tally {
  @results.tallies.get(convention) else panic("every convention of the plan has a tally")
}
