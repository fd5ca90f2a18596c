// Measurements with normal noise. Each piece has its own mean and its own amount of noise.

import random { Rng }
import ../problem { Problem }
import ./gamma
import ./gaps { Gaps, leave_data }
import ./model { Model }
import ./moments { MomentTree }

// A normal-inverse-gamma distribution for each piece's mean and variance. The defaults come from
// the observed values, so the answer doesn't depend on their units.
pub data MeasurementPrior {
  // A typical mean. The default is the median of the data.
  center: F64? = none,
  // The standard deviation of the means around the center, for pieces with typical noise. The
  // default is the distance to the farthest value, or the noise if that's more.
  spread: F64? = none,
  // A typical standard deviation within a piece. The default comes from neighbors' differences.
  noise: F64? = none,
  // How many values `noise` counts for. A large weight gives every piece the same noise, as long as
  // that's well over the resolution.
  noise_weight: F64 = 2.0,
  // The step that the values were rounded to, in their own units, or 0 if they're exact. Each value
  // then stands for any within half a step, which adds to the noise of every piece.
  resolution: F64 = 0.0,
}

// The tree holds each observed value as `(value - origin) / noise`. In those units the prior's mean
// is `center`, which counts for `center_weight` values, and its precision has `shape` as both its
// shape and its rate. `noise` and the tree's scatter both include what the resolution adds.
pub type Measurements {
  gaps: Gaps,
  tree: MomentTree,
  origin: F64,
  noise: F64,
  center: F64,
  center_weight: F64,
  shape: F64,
  prior_log_integral: F64,
}

// The precision has a gamma distribution, and the mean's precision is `weight` times that.
data Belief { mean: F64, weight: F64, shape: F64, rate: F64 }

// Whatever is stored at a missing position is ignored.
pub fn Measurements.new(
  values: [F64],
  prior: MeasurementPrior = MeasurementPrior {},
  missing: [Int] = [],
) -> Measurements fails Problem {
  claim if succeeds {
    result.size() == values.size >= 1 and result.marked_missing() == missing
  }

  // It holds every observed reading in its place, with nothing changed but the units.
  claim if succeeds {
    every at, value in values {
      missing.has(at) or identical(result.value_at(at), (value - result.origin) / result.noise)
    }
  }

  // Subtracting the origin makes no reading larger, so it can't round one away.
  claim if succeeds {
    every at, value in values {
      missing.has(at) or min(value, 0.0) <= result.origin <= max(value, 0.0)
    }
  }

  // A reading that isn't marked is never skipped or filled in.
  spec has_bad_reading = any at, value in values { not missing.has(at) and not value.is_finite() }
  claim if has_bad_reading and leave_data(missing, values.size) { fails :not_finite(_) }
  claim if fails :not_finite(at) {
    0 <= at < values.size and not missing.has(at) and not values[at].is_finite()
  }

  gaps = Gaps(values.size, missing)
  blanked = gaps.blank_out(values, 0.0)
  if blanked.find_where(value => not value.is_finite()) is some(at) { fail :not_finite(at) }
  from_observed(gaps.take_out(blanked), prior, gaps)
}

spec fn Measurements.value_at(self, at: Int) -> F64 { @tree.value_at(@gaps.observed_before(at)) }

fn from_observed(values: [F64], prior: MeasurementPrior, take gaps: Gaps) -> Measurements
    fails Problem {
  proved require values.size >= 1 and values.all(value => value.is_finite())
  claim never fails :not_finite(_)
  claim if succeeds {
    identical(result.gaps, gaps) and result.tree.size() == values.size
  }

  claim if succeeds {
    every at, value in values {
      identical(result.tree.value_at(at), (value - result.origin) / result.noise)
    }
  }

  claim if succeeds {
    every value in values { min(value, 0.0) <= result.origin <= max(value, 0.0) }
  }

  prior.check()

  center = prior.center else median(values)

  // `rounding` is the standard deviation of values that are spread evenly over a step.
  rounding = prior.resolution / (12.0).sqrt()
  noise = (prior.noise else estimate_noise(values, center)).hypot(rounding)
  var farthest = 1.0
  for value in values { farthest = max(farthest, ((value - center) / noise).abs()) }

  // This bounds every piece's scatter.
  if not (noise.is_finite() and (4.0 * F64(values.size) * farthest * farthest).is_finite()) {
    fail :measurements_too_far_apart
  }

  center_weight = (prior.spread.map(spread => noise / spread) else (1.0 / farthest)).powi(2)
  if not center_weight.is_finite() { fail :bad_setting("spread") }

  // With next to no noise, the weight rounds to 0, so its log has to come from the spread.
  log_spread = prior.spread.map(spread => spread.ln() - noise.ln()) else farthest.ln()

  // Rounding a quiet level gives equal values if it's on a step, and flickers if it's between two.
  // A prior that was sure of the noise would take those for changes. So where rounding is all of
  // the variance, the noise counts for at most 2 values, and that limit rises as its share falls.
  rounding_variance = (rounding / noise).powi(2)
  shape = min(prior.noise_weight / 2.0, 1.0 / rounding_variance.powi(2))
  origin = nearest_to_zero(values)
  Measurements {
    gaps,
    tree: MomentTree(values.map(value => (value - origin) / noise), rounding_variance),
    origin,
    noise,
    center: (center - origin) / noise,
    center_weight,
    shape,
    prior_log_integral: gamma.log_integral(shape, shape) + log_spread,
  }
}

// Returns the point in the values' range that's nearest to 0. Subtracting it makes no value larger,
// so none loses its digits, as it would to a far center.
fn nearest_to_zero(values: [F64]) -> F64 {
  claim if values.all(value => value.is_finite()) {
    every value in values { min(value, 0.0) <= result <= max(value, 0.0) }
  }

  var least = F64.infinity(), most = -F64.infinity()
  for at, value in values {
    invariant if values.all(each => each.is_finite()) {
      not least.is_nan() and not most.is_nan() and every i in 0..at { least <= values[i] <= most }
    }

    (least, most) = (min(least, value), max(most, value))
  }

  (0.0).clamp(least, most)
}

pub Measurements is Model {
  fn size(self) -> Size { @gaps.size }
  fn marked_missing(self) -> List<Int> { @gaps.missing }

  // This leaves out `-ln(noise * sqrt(2 pi))` for each value.
  fn log_evidence(self, start: Int, end: Int) -> F64 {
    if @gaps.observed_between(start, end) == 0 { return 0.0 }
    @posterior(start, end).log_integral() - @prior_log_integral
  }

  fn draw_level(self, start: Int, end: Int, edit rng: Rng) -> F64 {
    belief = @posterior(start, end)
    deviation = belief.rate.sqrt() / (belief.weight * gamma.draw(belief.shape, edit rng)).sqrt()
    @origin + @noise * (belief.mean + deviation * rng.normal())
  }
}

fn Measurements.posterior(self, start: Int, end: Int) -> Belief {
  piece = @tree.between(@gaps.observed_before(start), @gaps.observed_before(end))
  weight = @center_weight + piece.count
  center_share = @center_weight / weight
  surprise = (piece.mean - @center).powi(2) * piece.count * center_share
  Belief {
    mean: piece.mean * (piece.count / weight) + @center * center_share,
    weight,
    shape: @shape + piece.count / 2.0,
    rate: @shape + (piece.scatter + surprise) / 2.0,
  }
}

fn Belief.log_integral(self) -> F64 { gamma.log_integral(@shape, @rate) - @weight.ln() / 2.0 }

fn MeasurementPrior.check(self) fails Problem {
  if @center is some(center) and not center.is_finite() { fail :bad_setting("center") }
  if @spread is some(spread) and not is_positive(spread) { fail :bad_setting("spread") }
  if @noise is some(noise) and not is_positive(noise) { fail :bad_setting("noise") }
  if not gamma.is_valid_shape(@noise_weight / 2.0) { fail :bad_setting("noise_weight") }
  if not (@resolution >= 0.0 and @resolution.is_finite()) { fail :bad_setting("resolution") }
}

fn is_positive(number: F64) -> Bool { number > 0.0 and number.is_finite() }

// For normal noise with a standard deviation of 1, this is the median distance between two values.
const median_step = 0.9538725524089398

// A shift affects only one step between neighbors, so the median step measures the noise alone.
fn estimate_noise(values: [F64], center: F64) -> F64 {
  steps = List.filled_by(values.size - 1, i => (values[i + 1] - values[i]).abs())
  if steps.all(step => step == 0.0) {
    // A constant series has no noise but its rounding.
    return max(max(values[0].abs(), center.abs()) * F64.epsilon(), F64.smallest_normal())
  }

  typical = median(steps)
  if typical != 0.0 { return typical / median_step }

  // Most neighbors are equal, as with a coarse instrument, so use the root mean square step.
  var length = 0.0
  for step in steps { length = length.hypot(step) }
  length / (2.0 * F64(steps.size)).sqrt()
}

// Returns the upper of two middle values, since averaging them could overflow.
fn median(values: [F64]) -> F64 { values.sorted()[values.size / 2] }
