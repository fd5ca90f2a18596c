// Uses the package from outside, with the model that README.md shows.

import changepoints { Model, draw_gamma }
import math
import random { Rng }

// Exponential waits between events. A piece's rate has a gamma prior with shape 1 and rate 1.
data Waits { hours: List<F64> }

fn Waits.posterior(self, start: Int, end: Int) -> (F64, F64) {
  (1.0 + F64(end - start), 1.0 + math.sum(@hours[start..end]))
}

Waits is Model {
  fn size(self) -> Size { @hours.size }

  fn log_evidence(self, start: Int, end: Int) -> F64 {
    (shape, rate) = @posterior(start, end)
    shape.ln_gamma() - shape * rate.ln()
  }

  fn draw_level(self, start: Int, end: Int, edit rng: Rng) -> F64 {
    (shape, rate) = @posterior(start, end)
    draw_gamma(shape, rate, edit rng)
  }
}

test "a caller's own model finds its change, and its rates" {
  waits = Waits { hours: List.filled(30, 4.0) + List.filled(30, 0.1) }
  found =
    changepoints.sample(waits, 5, changepoints.Options { steps_per_sample: 50, burn_in: 1000 })
  expect found.change_chances()[30] > 0.8

  // A rate of 31 / 121 has a standard deviation of 0.046.
  early = found.curve()[15]
  expect early.mean.is_near(31.0 / 121.0, 0.02) and (early.high - early.low).is_near(0.19, 0.04)
}
