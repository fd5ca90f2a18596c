// Runs a long series with the default options, and checks the answer against the planted levels.

import changepoints { Measurements }
import random

const size = 100_000
const piece_length = 1000

data WrongAnswer { what: Text }

fn planted_level(at: Int) -> F64 { F64(at / piece_length % 3) * 2.0 }

fn main() {
  var rng = random.new(1)
  values = List.filled_by(size, at => planted_level(at) + rng.normal())
  posterior = changepoints.sample(Measurements(values), min_length: 5)

  for at in piece_length..size by piece_length {
    if posterior.change_chance_between(at - 10, at + 11) < 0.9 {
      fail WrongAnswer { what: "missed the change at {at}" }
    }
  }

  planted = size / piece_length
  if posterior.piece_counts().any(count => count.pieces > planted + 2 and count.chance > 0.1) {
    fail WrongAnswer { what: "found too many pieces" }
  }

  var inside = 0
  for at, point in posterior.curve() {
    if point.low <= planted_level(at) <= point.high { inside += 1 }
  }

  if not 0.88 < F64(inside) / F64(size) < 0.995 {
    fail WrongAnswer { what: "the 95% band holds {inside} of {size} levels" }
  }
}
