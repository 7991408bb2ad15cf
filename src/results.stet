// What a run has found so far.
import ./faults { Series }
import ./findings { Finding }
import ./protocol { Convention, Question }
import ./standing { GivenUp }
import ./verdict { Verdict }

pub type Count = Int where it >= 0

// How a convention's cases came out. The questions asked while shrinking aren't counted.
// A case is `unrepeated` if it led to no disagreement that survived a restart.
pub data Tally {
  agreed: Count = 0,
  known: Count = 0,
  disagreed: Count = 0,
  unrepeated: Count = 0,
  refused: Count = 0,
  faulted: Count = 0,
}

pub fn Tally.column(self, judged: Verdict) -> edit Count {
  match judged {
    :agreed => @agreed
    :known => @known
    :disagreed => @disagreed
    :refused => @refused
    :faulted => @faulted
  }
}

pub fn Tally.cases(self) -> Int {
  @agreed + @known + @disagreed + @unrepeated + @refused + @faulted
}

// The cases on which one line of the --known file covered a difference.
pub data Sightings { first: Question, cases: Int }

pub data Results {
  tallies: Map<Convention, Tally>,
  findings: List<Finding> = [],
  faults: List<Series> = [],
  given_up: List<GivenUp> = [],
  sightings: Map<Size, Sightings> = Map(),  // by position among the known lines
  is_interrupted: Bool = false,
}

// Some case had a disagreement or a fault.
pub spec fn Results.has_trouble(self) -> Bool {
  any _, tally in @tallies {
    tally.disagreed > 0 or tally.unrepeated > 0 or tally.faulted > 0
  }
}

pub spec fn Results.has_known(self) -> Bool {
  any _, tally in @tallies { tally.known > 0 }
}

pub table Outcome | exit_code: u8 {
  agreement       | 0
  only_known      | 0
  disagreement    | 1
  inconclusive    | 3
}

pub fn Results.outcome(self) -> Outcome {
  // All is well only if the run finished, nothing failed, and every convention was really compared.
  claim (result is :agreement)
    == (not @is_interrupted and @faults.is_empty() and every _, tally in @tallies {
      tally.agreed > 0
        and tally.known == 0
        and tally.disagreed == 0
        and tally.unrepeated == 0
        and tally.faulted == 0
    })

  claim (result is :agreement | :only_known)
    == (not @is_interrupted and @faults.is_empty() and every _, tally in @tallies {
      (tally.agreed > 0 or tally.known > 0)
        and tally.disagreed == 0
        and tally.unrepeated == 0
        and tally.faulted == 0
    })

  claim (result is :disagreement) == any _, tally in @tallies { tally.disagreed != 0 }

  if @tallies.any((_, tally) => tally.disagreed != 0) { return :disagreement }
  has_doubt = @tallies.any((_, tally) => {
    (tally.agreed == 0 and tally.known == 0) or tally.unrepeated != 0 or tally.faulted != 0
  })

  if has_doubt or @is_interrupted or not @faults.is_empty() { return :inconclusive }
  if @tallies.any((_, tally) => tally.known > 0) { :only_known } else { :agreement }
}
