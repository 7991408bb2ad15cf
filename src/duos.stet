// Two calculators that are compared with each other, whatever the rest say.
import ./protocol { Years }
import ./verdict { Reply }

// Their positions on the command line.
pub data Duo { first: Size, second: Size }

pub fn Duo.has(self, at: Int) -> Bool { at == @first or at == @second }

pub fn Duo.has_answered(self, replies: [Reply]) -> Bool {
  replies[@first] is :answered(_) and replies[@second] is :answered(_)
}

pub fn Duo.differs(self, replies: [Reply], tolerance: Years) -> Bool {
  claim result == verdict.has_disagreement([replies[@first], replies[@second]], tolerance)
  claim if result { verdict.has_disagreement(replies, tolerance) }

  replies[@first] is :answered(first)
    and replies[@second] is :answered(second)
    and verdict.differ(first, second, tolerance)
}

// Returns every two calculators that differ.
pub fn differing(replies: [Reply], tolerance: Years) -> List<Duo> {
  claim every second in 0..replies.size {
    every first in 0..second {
      if verdict.has_disagreement([replies[first], replies[second]], tolerance) {
        result.has(Duo { first, second })
      }
    }
  }

  var duos = List<Duo>()
  for second in 0..replies.size {
    for first in 0..second {
      duo = Duo { first, second }
      if duo.differs(replies, tolerance) { duos.push(duo) }
    }
  }

  duos
}
