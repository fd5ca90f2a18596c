// Counts of events, with a Poisson rate for each piece.

import random { Rng }
import ../problem { Problem }
import ./gamma
import ./model { Model }

// A gamma distribution for each piece's rate.
pub data CountPrior {
  // The default is the largest count, or 1 if they're all 0. A smaller mean would drag down the
  // rate of a short burst.
  mean: F64? = none,
  // A larger shape holds the rates closer to the mean.
  shape: F64 = 0.5,
}

// `totals[i]` is the sum of the first i counts.
pub type Counts { totals: List<Int>, shape: F64, rate: F64, prior_log_integral: F64 }
  where totals.size >= 2

pub fn Counts.new(counts: [Int], prior: CountPrior = CountPrior {}) -> Counts fails Problem {
  largest = counts.max() else fail :no_data
  var totals: List<Int> = [0]
  for at, count in counts {
    if count < 0 { fail :negative_count(at) }
    if count > gamma.max_shape - totals[at] { fail :counts_too_large }
    totals.push(totals[at] + count)
  }

  shape = prior.shape
  if not gamma.is_valid_shape(shape) { fail :bad_setting("shape") }
  rate = shape / (prior.mean else F64(max(largest, 1)))
  if not (rate > 0.0 and rate.is_finite()) { fail :bad_setting("mean") }
  Counts { totals, shape, rate, prior_log_integral: gamma.log_integral(shape, rate) }
}

pub Counts is Model {
  fn size(self) -> Size { @totals.size - 1 }

  // This leaves out the factorial of each count.
  fn log_evidence(self, start: Int, end: Int) -> F64 {
    (shape, rate) = @posterior(start, end)
    gamma.log_integral(shape, rate) - @prior_log_integral
  }

  fn draw_level(self, start: Int, end: Int, edit rng: Rng) -> F64 {
    (shape, rate) = @posterior(start, end)
    gamma.draw(shape, edit rng) / rate
  }
}

fn Counts.posterior(self, start: Int, end: Int) -> (F64, F64) {
  (@shape + F64(@totals[end] - @totals[start]), @rate + F64(end - start))
}
