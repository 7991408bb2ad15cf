// Two calculators that are compared with each other, whatever the rest say.
import ./protocol { Years }
import ./verdict { Reply }

// Their positions on the command line.
pub data Duo { first: Size, second: Size }

pub fn Duo.has(self, at: Int) -> Bool { at == @first or at == @second }

pub fn Duo.has_answered(self, replies: [Reply]) -> Bool {
  replies[@first] is :answered(_) and replies[@second] is :answered(_)
}

pub spec fn Duo.is_at_odds(self, replies: [Reply], tolerance: Years) -> Bool {
  @first < replies.size
    and @second < replies.size
    and verdict.are_at_odds(replies[@first], replies[@second], tolerance)
}

pub fn Duo.differs(self, replies: [Reply], tolerance: Years) -> Bool {
  claim result == @is_at_odds(replies, tolerance)
  claim if result { verdict.has_disagreement(replies, tolerance) }

  a = replies[@first]
  b = replies[@second]
  a is :answered(first) and b is :answered(second) and verdict.differ(first, second, tolerance)
}

// Returns every two calculators that differ.
pub fn differing(replies: [Reply], tolerance: Years) -> List<Duo> {
  claim every duo: Duo {
    result.has(duo) == (duo.first < duo.second and duo.is_at_odds(replies, tolerance))
  }

  var duos = List<Duo>()
  for second in 0..replies.size {
    for first in 0..second {
      invariant every it: Duo {
        is_done = it.first < it.second < second or (it.second == second and it.first < first)
        duos.has(it) == (is_done and it.is_at_odds(replies, tolerance))
      }

      duo = Duo { first, second }
      if duo.differs(replies, tolerance) { duos.push(duo) }
    }
  }

  duos
}
