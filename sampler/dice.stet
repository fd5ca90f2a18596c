// Where the chain gets its randomness. It's a trait so that tests can try every outcome and proofs
// can choose one.

import random { Rng }

pub trait Dice {
  // Returns a number from 0 to `sides - 1`, each equally likely.
  roll(edit self, sides: Int) -> Int
    require sides >= 1
    claim 0 <= result < sides

  // Returns true with this probability, or always if it's 1 or more.
  flip(edit self, probability: F64) -> Bool
}

pub Rng is Dice {
  fn roll(edit self, sides: Int) -> Int { @below(sides) }
  fn flip(edit self, probability: F64) -> Bool { @chance(probability) }
}
