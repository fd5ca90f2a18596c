// Compares runs on series with a few clear shifts with their exact chances.

import random { Rng }
import ./trial { Trial, all_pass, scattered }

fn main() -> u8 {
  if all_pass(200, draw_trial) { 0 } else { 1 }
}

// The series has three to five pieces, with levels from 100 to 300 and a Poisson's scatter. In some
// series, pieces may be shorter than the minimum length.
fn draw_trial(edit rng: Rng) -> Trial {
  min_length = [3, 7, 14, 40][rng.below(4)]
  shortest = if rng.chance(0.5) { min_length } else { min_length.ceil_div(2) }
  var values = List<F64>()
  for _ in 0..rng.between(3, 5) {
    level = 100.0 + 200.0 * rng.float()
    for _ in 0..rng.between(shortest, 2 * min_length) { values.push(scattered(level, edit rng)) }
  }

  Trial(values, min_length, edit rng)
}
