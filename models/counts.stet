// Counts of events, with a Poisson rate for each piece.

import random { Rng }
import ../problem { Problem }
import ./gamma
import ./gaps { Gaps, leave_data }
import ./model { Model }

// A gamma distribution for each piece's rate.
pub data CountPrior {
  // The default is the largest count, or 1 if they're all 0. A smaller mean would drag down the
  // rate of a short burst.
  mean: F64? = none,
  // A larger shape holds the rates closer to the mean.
  shape: F64 = 0.5,
}

// `totals[i]` is the sum of the observed counts before position i.
pub type Counts { gaps: Gaps, totals: List<Int>, shape: F64, rate: F64, prior_log_integral: F64 }
  where totals.size >= 2

// Whatever is stored at a missing position is ignored.
pub fn Counts.new(counts: [Int], prior: CountPrior = CountPrior {}, missing: [Int] = []) -> Counts
    fails Problem {
  // It holds every observed count, as it was given.
  spec seen = range_list(0, counts.size).map(at => if missing.has(at) { 0 } else { counts[at] })
  claim if succeeds {
    result.size() == counts.size
      and result.marked_missing() == missing
      and every at, count in seen { result.total_between(at, at + 1) == count }
  }

  // Bad counts are refused, and good ones only for their prior.
  spec are_valid = leave_data(missing, counts.size)
    and (every count in seen { count >= 0 })
    and seen.sum() <= 1_000_000_000_000
  claim (succeeds or fails :bad_setting(_)) == are_valid

  // A refusal never blames a mean that the caller didn't give.
  claim if fails :bad_setting(name) {
    name == "shape" or (name == "mean" and prior.mean is not none)
  }

  gaps = Gaps(counts.size, missing)
  observed = List.filled_by(counts.size, at => if gaps.is_missing(at) { 0 } else { counts[at] })
  largest = observed.max() else fail :no_data
  var totals: List<Int> = [0]
  for at, count in observed {
    invariant totals.size == at + 1 and totals[at] == observed[..at].sum() <= gamma.max_shape
    invariant every i in 0..at {
      observed[i] >= 0 and totals[i + 1] - totals[i] == observed[i]
    }

    if count < 0 { fail :negative_count(at) }
    if count > gamma.max_shape - totals[at] { fail :counts_too_large }
    totals.push(totals[at] + count)
  }

  shape = prior.shape
  if not gamma.is_valid_shape(shape) { fail :bad_setting("shape") }
  rate = shape / (prior.mean else F64(max(largest, 1)))
  if not (rate > 0.0 and rate.is_finite()) {
    fail :bad_setting(if prior.mean is none { "shape" } else { "mean" })
  }

  Counts { gaps, totals, shape, rate, prior_log_integral: gamma.log_integral(shape, rate) }
}

pub Counts is Model {
  fn size(self) -> Size { @totals.size - 1 }
  fn marked_missing(self) -> List<Int> { @gaps.missing }

  // This leaves out the factorial of each count.
  fn log_evidence(self, start: Int, end: Int) -> F64 {
    (shape, rate) = @posterior(start, end)
    gamma.log_integral(shape, rate) - @prior_log_integral
  }

  fn draw_level(self, start: Int, end: Int, edit rng: Rng) -> F64 {
    (shape, rate) = @posterior(start, end)
    gamma.draw(shape, edit rng) / rate
  }
}

fn Counts.posterior(self, start: Int, end: Int) -> (F64, F64) {
  (@shape + F64(@total_between(start, end)), @rate + F64(@gaps.observed_between(start, end)))
}

fn Counts.total_between(self, start: Int, end: Int) -> Int { @totals[end] - @totals[start] }
