// Decides when to give up on a calculator, which is done for one convention at a time.
import ./comparison { Reply }
import ./protocol { Convention }

pub const max_first_faults = 10

pub data GivenUp { calculator: Text, convention: Convention }

// How a calculator has done with one convention's cases. Its other questions don't count, since
// those depend on the other calculators.
type Standing { faults: Int = 0, has_answered: Bool = false }

fn Standing.is_given_up(self) -> Bool { not @has_answered and @faults >= max_first_faults }

// Both lists go by the calculators' positions.
pub type Standings { names: List<Text>, by_convention: Map<Convention, List<Standing>> = Map() }

pub fn Standings.new(names: [Text]) -> Standings { Standings { names } }

// Takes a calculator's reply to a case.
pub fn Standings.note(edit self, at: Int, convention: Convention, reply: Reply) {
  size = @names.size
  edit standings = @by_convention.get_or_insert_by(convention, () => List.filled(size, Standing {}))
  match reply {
    :answered(_) => standings[at].has_answered = true
    :failed(_) => standings[at].faults += 1
    :unasked(_) => {}
  }
}

pub fn Standings.is_given_up(self, at: Int, convention: Convention) -> Bool {
  @by_convention.get(convention) is some(standings) and standings[at].is_given_up()
}

// The conventions are in the order of their first cases.
pub fn Standings.given_up(self) -> List<GivenUp> {
  var given_up = List<GivenUp>()
  for convention, standings in @by_convention {
    for at, standing in standings {
      if standing.is_given_up() {
        given_up.push(GivenUp { calculator: @names[at], convention })
      }
    }
  }

  given_up
}
