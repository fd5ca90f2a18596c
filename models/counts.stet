// Counts of events, with a Poisson rate for each piece.

import random { Rng }
import ../problem { Problem }
import ./exposure { Exposure, unexposed }
import ./gamma
import ./gaps { Gaps }
import ./model { Model }

// A gamma distribution for each piece's rate, which is per unit of exposure.
pub data CountPrior {
  // The default is the largest count per unit, or one over the largest exposure if every count
  // is 0. A smaller mean would drag down the rate of a short burst.
  mean: F64? = none,
  // A larger shape holds the rates closer to the mean.
  shape: F64 = 0.5,
}

// `totals[i]` is the sum of the observed counts before position i. With no exposure, each observed
// position has one unit, and `scale` is 1.
pub type Counts {
  gaps: Gaps,
  totals: List<Int>,
  exposure: Exposure?,
  scale: F64,
  shape: F64,
  rate: F64,
  prior_log_integral: F64,
} where totals.size >= 2

// A count's mean is its piece's rate times its exposure. A count of 0 with an exposure of 0 is
// missing, and whatever is stored at a position that's marked as missing is ignored.
pub fn Counts.new(
  counts: [Int],
  prior: CountPrior = CountPrior {},
  missing: [Int] = [],
  exposure: [F64]? = none,
) -> Counts fails Problem {
  // It holds every observed count and exposure, as they were given.
  spec seen = range_list(0, counts.size).map(at => if missing.has(at) { 0 } else { counts[at] })
  claim if succeeds {
    result.size() == counts.size
      and every at, count in seen { result.total_between(at, at + 1) == count }
  }

  claim if succeeds and exposure is some(given) {
    result.exposure is some(stored) and every at, amount in given {
      is_missing(at, counts, missing, exposure) or identical(stored.sums.value_at(at), amount)
    }
  }

  claim if succeeds {
    every at: Int {
      result.marked_missing().has(at) == is_missing(at, counts, missing, exposure)
    }
  }

  // Bad data is refused, and good data only for its prior or its extreme exposures.
  spec are_valid = (every at in missing { 0 <= at < counts.size })
    and (any at in 0..counts.size { not is_missing(at, counts, missing, exposure) })
    and (every count in seen { count >= 0 })
    and seen.sum() <= 1_000_000_000_000
    and if exposure is some(given) {
      given.size == counts.size and every at, amount in given {
        is_missing(at, counts, missing, exposure) or 0.0 < amount < F64.infinity()
      }
    }

  claim (succeeds or fails :bad_setting(_) or fails :exposures_too_extreme) == are_valid
  claim if fails :exposures_too_extreme { exposure is not none }

  // A refusal never blames a mean that the caller didn't give.
  claim if fails :bad_setting(name) {
    name == "shape" or (name == "mean" and prior.mean is not none)
  }

  if exposure is some(given) and given.size != counts.size { fail :wrong_number_of_exposures }
  marks = Gaps(counts.size, missing)
  observed = marks.blank_out(counts, 0)
  amounts = exposure.map(given => marks.blank_out(given, 0.0))
  prove observed == seen
  from_blanked(observed, amounts, prior, marks)
}

// Each marked position has a count of 0 here, and an exposure of 0 if there are any.
fn from_blanked(counts: [Int], exposure: List<F64>?, prior: CountPrior, marks: Gaps) -> Counts
    fails Problem {
  gaps = if exposure is some(given) { Gaps(counts.size, unexposed(counts, given)) } else { marks }
  largest = counts.max() else fail :no_data
  var totals: List<Int> = [0]
  for at, count in counts {
    invariant totals.size == at + 1 and totals[at] == counts[..at].sum() <= gamma.max_shape
    invariant every i in 0..at { counts[i] >= 0 and totals[i + 1] - totals[i] == counts[i] }

    if count < 0 { fail :negative_count(at) }
    if count > gamma.max_shape - totals[at] { fail :counts_too_large }
    totals.push(totals[at] + count)
  }

  checked: Exposure? = if exposure is some(given) { Exposure(counts, given) } else { none }
  shape = prior.shape
  if not gamma.is_valid_shape(shape) { fail :bad_setting("shape") }
  mean = prior.mean else checked?.largest_rate else F64(max(largest, 1))
  rate = shape / mean
  if not (rate > 0.0 and rate.is_finite()) {
    if prior.mean is not none { fail :bad_setting("mean") }

    // Otherwise it blames whichever of the shape and the default mean is farther from 1.
    if exposure is none or shape.ln().abs() > mean.ln().abs() { fail :bad_setting("shape") }
    fail :exposures_too_extreme
  }

  scale = if checked is some(it) { it.scale(rate, shape + F64(totals[counts.size])) } else { 1.0 }
  prior_log_integral = gamma.log_integral(shape, rate * scale)
  Counts { gaps, totals, exposure: checked, scale, shape, rate, prior_log_integral }
}

spec fn is_missing(at: Int, counts: [Int], marked: [Int], exposure: [F64]?) -> Bool {
  marked.has(at) or (exposure is some(given) and counts.get(at) == 0 and given.get(at) == 0.0)
}

pub Counts is Model {
  fn size(self) -> Size { @totals.size - 1 }
  fn marked_missing(self) -> List<Int> { @gaps.missing }

  // This leaves out `count * ln(exposure * scale) - ln(count!)` for each count.
  fn log_evidence(self, start: Int, end: Int) -> F64 {
    (shape, rate) = @posterior(start, end)
    gamma.log_integral(shape, rate * @scale) - @prior_log_integral
  }

  fn draw_level(self, start: Int, end: Int, edit rng: Rng) -> F64 {
    (shape, rate) = @posterior(start, end)
    gamma.draw(shape, edit rng) / rate
  }
}

fn Counts.posterior(self, start: Int, end: Int) -> (F64, F64) {
  (@shape + F64(@total_between(start, end)), @rate + @exposure_between(start, end))
}

fn Counts.exposure_between(self, start: Int, end: Int) -> F64 {
  if @exposure is some(given) { return given.sums.between(start, end) }
  F64(@gaps.observed_between(start, end))
}

fn Counts.total_between(self, start: Int, end: Int) -> Int { @totals[end] - @totals[start] }
