// Where the chain gets its randomness. It's a trait so that tests can try every outcome and proofs
// can choose one.

import random { Rng }

pub trait Dice {
  // The faces that loaded dice will show next, until which they flip true. Fair dice have none, so
  // `stet prove` calls the claims that use this empty for `Rng`. proved.stet relies on them.
  spec loaded(self) -> [Int] { [] }

  // Returns a number from 0 to `sides - 1`, each equally likely.
  roll(edit self, sides: Int) -> Int
    require sides >= 1
    claim 0 <= result < sides
    claim if (old self).loaded().first() is some(face) and 0 <= face < sides {
      result == face and @loaded() == (old self).loaded()[1..]
    }

  // Returns true with this probability, or always if it's 1 or more.
  flip(edit self, probability: F64) -> Bool
    claim if result { probability > 0.0 } else { not probability >= 1.0 }
    claim if (old self).loaded().size > 0 and probability > 0.0 {
      result and @loaded() == (old self).loaded()
    }
}

// These are the dice that `sample` uses. They show just what the generator draws, so they're as
// fair as it is.
pub Rng is Dice {
  fn roll(edit self, sides: Int) -> Int {
    claim Rng.below.calls.size == 1 and Rng.below(_, sides) returned result

    @below(sides)
  }

  fn flip(edit self, probability: F64) -> Bool {
    claim Rng.chance.calls.size == 1 and Rng.chance(_, probability) returned result

    @chance(probability)
  }
}
