// Decides when to give up on a calculator, which is done for one convention at a time.
import ./protocol { Convention }
import ./verdict { Reply }

pub const max_first_faults = 10

// How a calculator has done with its questions about one convention.
pub type Standing { faults: Int = 0, has_answered: Bool = false }

pub data GivenUp { calculator: Text, convention: Convention }

pub fn Standing.new() -> Standing { Standing {} }

pub fn Standing.is_given_up(self) -> Bool { not @has_answered and @faults >= max_first_faults }

// It has had a fault, but will never be given up on.
pub fn Standing.is_erratic(self) -> Bool { @has_answered and @faults > 0 }

pub fn Standing.note(edit self, reply: Reply) {
  match reply {
    :answered(_) => @has_answered = true
    :failed(_) => @faults += 1
    :unasked => {}
  }
}
