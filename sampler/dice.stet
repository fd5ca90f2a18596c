// Where the chain gets its randomness. It's a trait so that tests can try every outcome and proofs
// can choose one.

import random { Rng }

pub trait Dice {
  // The faces that loaded dice will show next, until which they flip true. Fair dice have none.
  spec loaded(self) -> [Int] { [] }

  // Returns a number from 0 to `sides - 1`, each equally likely.
  roll(edit self, sides: Int) -> Int
    require sides >= 1
    claim 0 <= result < sides
    claim if (old self).loaded().first() is some(face) and 0 <= face < sides {
      result == face and @loaded() == (old self).loaded()[1..]
    }

  // Returns true with this probability, or always if it's 1 or more.
  flip(edit self, probability: F64) -> Bool
    claim if (old self).loaded().size > 0 and probability > 0.0 {
      result and @loaded() == (old self).loaded()
    }
}

pub Rng is Dice {
  fn roll(edit self, sides: Int) -> Int { @below(sides) }
  fn flip(edit self, probability: F64) -> Bool { @chance(probability) }
}
