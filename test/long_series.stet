// Runs long series with the default steps, and checks the answers against the planted levels.

import changepoints { Measurements, Options }
import random

const size = 100_000
const piece_length = 1000

data WrongAnswer { what: Text }

fn planted_level(at: Int) -> F64 { F64(at / piece_length % 3) * 2.0 }

fn main() {
  check_long_pieces()
  check_short_pieces()
}

fn check_long_pieces() {
  var rng = random.new(1)
  values = List.filled_by(size, at => planted_level(at) + rng.normal())
  posterior = changepoints.sample(Measurements(values), min_length: 5)

  for at in piece_length..size by piece_length {
    if posterior.change_chance_between(at - 10, at + 11) < 0.9 {
      fail WrongAnswer { what: "missed the change at {at}" }
    }
  }

  planted = size / piece_length
  if posterior.piece_counts().any(count => count.pieces > planted + 2 and count.chance > 0.1) {
    fail WrongAnswer { what: "found too many pieces" }
  }

  var inside = 0
  for at, point in posterior.curve() {
    if point.low <= planted_level(at) <= point.high { inside += 1 }
  }

  if not 0.88 < F64(inside) / F64(size) < 0.995 {
    fail WrongAnswer { what: "the 95% band holds {inside} of {size} levels" }
  }
}

// No part of this square wave is worth cutting up until all of it is, so a chain that starts from
// one piece has to place nearly 10,000 boundaries in one move.
fn check_short_pieces() {
  var rng = random.new(1)
  wave = Measurements(List.filled_by(size, at => F64(at / 10 % 2) * 3.4 + rng.normal()))
  posterior = changepoints.sample(wave, 7, Options { samples: 100, start: :fewest_pieces })
  for count in posterior.piece_counts() {
    if not 9500 <= count.pieces <= 10_000 {
      fail WrongAnswer { what: "{count.pieces} pieces have a chance of {count.chance}" }
    }
  }
}
