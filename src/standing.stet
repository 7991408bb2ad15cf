// Decides when to give up on a calculator, which is done for one convention at a time.
import ./comparison { Reply }
import ./protocol { Convention }

pub const max_first_faults = 10

// How a calculator has done with one convention's cases. Its other questions don't count, since
// those depend on the other calculators.
pub type Standing { faults: Int = 0, has_answered: Bool = false }

pub data GivenUp { calculator: Text, convention: Convention }

pub fn Standing.new() -> Standing { Standing {} }

pub fn Standing.is_given_up(self) -> Bool { not @has_answered and @faults >= max_first_faults }

pub fn Standing.note(edit self, reply: Reply) {
  match reply {
    :answered(_) => @has_answered = true
    :failed(_) => @faults += 1
    :unasked(_) => {}
  }
}
