import math { tau }
import random { Rng }

const readings: List<F64> = [10.2, 9.1, 13.5, 12.0, 12.6]
const known = MeasurementPrior { center: 11.0, spread: 3.0, noise: 1.5, noise_weight: 4.0 }

fn normal_density(x: F64, mean: F64, variance: F64) -> F64 {
  (-(x - mean).powi(2) / (2.0 * variance)).exp() / (tau * variance).sqrt()
}

// Sums the prior times the likelihood over a grid of means and precisions, for the `known` prior.
// Returns the evidence, and the posterior mean and variance of the level.
fn integrate(values: [F64]) -> (F64, F64, F64) {
  var total = 0.0, first = 0.0, second = 0.0
  for i in 0..400 {
    precision = (F64(i) + 0.5) * 0.01
    for j in 0..400 {
      mean = -9.0 + (F64(j) + 0.5) * 0.1
      var mass = 4.5 * 4.5 * precision * (-4.5 * precision).exp() * 0.01
      mass *= normal_density(mean, 11.0, 4.0 / precision) * 0.1
      for value in values { mass *= normal_density(value, mean, 1.0 / precision) }
      total += mass
      first += mass * mean
      second += mass * mean * mean
    }
  }

  (total, first / total, second / total - (first / total).powi(2))
}

test "the evidence and the levels agree with numerical integration" {
  (start, end) = each((0, 5), (2, 5), (0, 2))
  model = Measurements(readings, known)
  (evidence, mean, variance) = integrate(readings[start..end])
  left_out = -F64(end - start) * (1.5 * tau.sqrt()).ln()
  expect (model.log_evidence(start, end) + left_out).is_near(evidence.ln(), 1e-4)

  var rng = random.new(1), sum = 0.0, squares = 0.0
  for _ in 0..40_000 {
    error = model.draw_level(start, end, edit rng) - mean
    sum += error
    squares += error * error
  }

  expect (sum / 40_000.0).is_near(0.0, 0.02)
  expect (squares / 40_000.0 / variance).is_near(1.0, 0.04)
}

test "the default prior is the one that its fields describe" {
  (values, center, spread, noise) = each<(List<F64>, F64, F64, F64)>(
    (readings, 12.0, 2.9, 1.5 / median_step),
    ([1.0, 1.0, 1.0, 1.0, 5.0], 1.0, 4.0, (2.0).sqrt()),
    ([1.0, 2.0, 1.0], 1.0, 1.0 / median_step, 1.0 / median_step),
  )
  spelled_out = Measurements(values, MeasurementPrior { center, spread, noise, noise_weight: 2.0 })
  for end in 1..=values.size {
    expect Measurements(values).log_evidence(0, end).is_near(spelled_out.log_evidence(0, end), 1e-9)
  }
}

test "the default prior doesn't depend on the units" {
  (scale, offset) = each((1e-200, 0.0), (1e200, 0.0), (-1.8, 32.0), (1.0, 1e6))
  converted = Measurements(readings.map(value => value * scale + offset))
  expect converted.log_evidence(1, 4).is_near(Measurements(readings).log_evidence(1, 4), 1e-6)
}

test "with a resolution, the answer still doesn't depend on the units" {
  (scale, offset) = each((1e-200, 0.0), (1e200, 0.0), (-1.8, 32.0), (1.0, 1e6 + 0.3))
  values = each<List<F64>>(readings, [20.0, 20.0, 21.0, 20.0, 20.0], List.filled(5, 20.0))
  prior = MeasurementPrior { noise_weight: each(2.0, 1000.0), resolution: 1.0 }
  converted = Measurements(values.map(value => value * scale + offset), MeasurementPrior {
    ..prior,
    resolution: scale.abs(),
  })

  expect converted.log_evidence(1, 4).is_near(Measurements(values, prior).log_evidence(1, 4), 1e-6)
}

// Returns the mean and standard deviation of a piece's level.
fn level_of(model: Measurements, start: Int, end: Int) -> (F64, F64) {
  var rng = random.new(1)
  levels = List.filled_by(200, _ => model.draw_level(start, end, edit rng))
  mean = math.sum(levels) / 200.0
  (mean, (math.sum_of(levels, level => (level - mean).powi(2)) / 200.0).sqrt())
}

test "readings keep their level after a longer run of fill values" {
  model = Measurements(List.filled(6, 1e20) + readings, MeasurementPrior { noise: 1.5 })
  expect level_of(model, 6, 11).0.is_near(11.48, 0.2)
}

type Far = Int where -100 <= it <= 100

// Returns a power of ten from 1,000 up, with either sign.
fn far_value(far: Far) -> F64 {
  (10.0).powi(3 + far.abs()) * if far < 0 { -1.0 } else { 1.0 }
}

test "a piece's level comes from its own values, however far the others and the center are" (
  others: Far,
  center: Far?,
) {
  prior = MeasurementPrior { center: center.map(far_value), noise: 1.5, noise_weight: 1000.0 }
  model = Measurements(readings + List.filled(each(1, 6), far_value(others)), prior)
  (mean, deviation) = level_of(model, 0, 5)
  expect mean.is_near(11.48, 0.2) and deviation.is_near(1.5 / (5.0).sqrt(), 0.15)
}

// Returns up to five runs of readings, each at a level of any size and either sign.
fn far_readings(edit rng: Rng) -> List<F64> {
  var values = List<F64>()
  largest_power = [3, 12, 40, 140][rng.below(4)]
  for _ in 0..rng.between(1, 5) {
    level = (10.0).powi(rng.between(-3, largest_power)) * rng.normal()
    noise = max(1.0, level.abs() / 1000.0)
    longest = [1, 20, 500][rng.below(3)]
    for _ in 0..rng.between(1, longest) { values.push(level + noise * rng.normal()) }
  }

  values
}

// The textbook's formulas, which work straight from a piece's readings in their own units.
data PlainModel { center: F64, spread: F64, noise: F64, noise_weight: F64, resolution: F64 }

// The level is the mean, plus the deviation times a draw from Student's t.
data PlainAnswer { log_evidence: F64, mean: F64, deviation: F64, degrees: F64 }

fn PlainModel.new(values: [F64], prior: MeasurementPrior) -> PlainModel {
  center = prior.center else median(values)
  resolution = prior.resolution
  rounding_variance = resolution.powi(2) / 12.0
  variance = (prior.noise else estimate_noise(values, center)).powi(2) + rounding_variance
  noise = variance.sqrt()
  noise_weight = min(prior.noise_weight, 2.0 * (variance / rounding_variance).powi(2))
  farthest = values.map(value => (value - center).abs()).max() else panic("there are values")
  spread = prior.spread else max(farthest, noise)
  PlainModel { center, spread, noise, noise_weight, resolution }
}

fn PlainModel.answer(self, piece: [F64]) -> PlainAnswer {
  (count, center_weight) = (F64(piece.size), (@noise / @spread).powi(2))
  weight = count + center_weight
  mean = math.sum(piece) / count
  degrees = @noise_weight + count
  squares = @noise_weight
    + math.sum_of(piece, value => @mean_square_distance(value, mean))
    + ((mean - @center) / @noise).powi(2) * count * center_weight / weight

  after = (degrees / 2.0).ln_gamma() - degrees / 2.0 * (squares / 2.0).ln()
  before = (@noise_weight / 2.0).ln_gamma() - @noise_weight / 2.0 * (@noise_weight / 2.0).ln()
  PlainAnswer {
    log_evidence: after - before + @noise.ln() - @spread.ln() - weight.ln() / 2.0,
    mean: (count * mean + center_weight * @center) / weight,
    deviation: @noise * (squares / degrees / weight).sqrt(),
    degrees,
  }
}

// Averages over the values within half a step of a reading, in units of the noise. Simpson's rule
// is exact for a square.
fn PlainModel.mean_square_distance(self, reading: F64, from: F64) -> F64 {
  (middle, half_step) = ((reading - from) / @noise, @resolution / 2.0 / @noise)
  ((middle - half_step).powi(2) + 4.0 * middle.powi(2) + (middle + half_step).powi(2)) / 6.0
}

fn draw_t(degrees: F64, edit rng: Rng) -> F64 {
  (degrees / 2.0 / gamma.draw(degrees / 2.0, edit rng)).sqrt() * rng.normal()
}

test "every piece's evidence and level come from its readings as they were given" (seed: Int) {
  var rng = random.new(seed)
  values = far_readings(edit rng)
  prior = MeasurementPrior {
    center: if rng.chance(0.5) { 0.0 } else { none },
    spread: if rng.chance(0.5) { 1e145 } else { none },
    noise: if rng.chance(0.5) { 1.0 } else { none },
    noise_weight: [2.0, 1000.0][rng.below(2)],
    resolution: [0.0, 0.0, 0.7, 30.0][rng.below(4)],
  }

  (model, plain) = (Measurements(values, prior), PlainModel(values, prior))
  for start in 0..values.size {
    // Each reading is tried alone, and with some of those that follow it.
    for end in [start + 1, rng.between(start + 1, values.size)] {
      PlainAnswer { log_evidence, mean, deviation, degrees } = plain.answer(values[start..end])
      expect model.log_evidence(start, end).is_near(log_evidence, 1e-6)

      var same_rng = copy rng
      level = mean + deviation * draw_t(degrees, edit same_rng)
      expect model.draw_level(start, end, edit rng).is_near(level, 1e-9 * mean.hypot(deviation))
    }
  }
}

test "shifts aren't mistaken for noise" {
  var rng = random.new(1)
  values = List.filled_by(4000, i => F64(i / 500) * 1000.0 + 2.0 * rng.normal())
  expect Measurements(values).noise.is_near(2.0, 0.15)
}

test "series with no noise are accepted" {
  values = each<List<F64>>([0.0], [0.0, 0.0], [7.5, 7.5, 7.5], [1.0, 1.0, 1.0, 4.0, 4.0, 4.0])
  model = Measurements(values)
  expect model.log_evidence(0, 1).is_finite() and model.log_evidence(0, values.size).is_finite()
}

test "a series of zeros is accepted with a spread" {
  expect Measurements([0.0, 0.0, 0.0], MeasurementPrior { spread: 1.0 }) succeeds
}

test "an ordinary prior is accepted, whichever fields it sets and however quiet the series is" {
  scale = each(0.0, 1e-200, 1e-20, 1.0)
  values = each<List<F64>>([1.0], [1.0, 1.0, 1.0], [0.0, 0.0, 0.0, 1.0], readings)
  prior = MeasurementPrior {
    center: each<F64?>(none, 0.0),
    spread: each<F64?>(none, 0.001, 1000.0),
    noise: each<F64?>(none, 0.001, 1000.0),
    resolution: each(0.0, 1e-300, 1.0, 1000.0),
  }

  model = Measurements(values.map(value => value * scale), prior)
  var rng = random.new(1)
  for end in 1..=values.size {
    expect model.log_evidence(0, end).is_finite() and model.draw_level(0, end, edit rng).is_finite()
  }
}

test "any values are either refused or have finite evidence" (values: List<F64>) {
  model = Measurements(values) catch _ { return }
  for end in 1..=values.size { expect model.log_evidence(end / 2, end).is_finite() }
}

test "any resolution is either refused or gives finite evidence" (
  values: List<F64>,
  resolution: F64,
) {
  model = Measurements(values, MeasurementPrior { resolution }) catch _ { return }
  for end in 1..=values.size { expect model.log_evidence(end / 2, end).is_finite() }
}

test "a resolution that's negative or isn't finite is refused" {
  resolution = each(-1.0, -F64.smallest_normal(), F64.nan(), F64.infinity(), -F64.infinity())
  expect Measurements(readings, MeasurementPrior { resolution }) fails :bad_setting("resolution")
}

test "bad measurements and priors are refused" {
  expect Measurements([]) fails :no_data
  expect Measurements([1.0, F64.nan()]) fails :not_finite(1)
  expect Measurements([-F64.infinity()]) fails :not_finite(0)
  expect Measurements([-1e308, 1e308]) fails :measurements_too_far_apart
  expect Measurements([1.0, 2.0, 1.0, 2.0, 1e200]) fails :measurements_too_far_apart
  expect Measurements(readings, MeasurementPrior { center: F64.nan() }) fails :bad_setting("center")

  bad = each(0.0, -1.0, F64.nan(), F64.infinity())
  expect Measurements(readings, MeasurementPrior { spread: bad }) fails :bad_setting("spread")
  expect Measurements(readings, MeasurementPrior { noise: bad }) fails :bad_setting("noise")
  expect Measurements(readings, MeasurementPrior { noise_weight: bad }) fails :bad_setting(
    "noise_weight"
  )
}

type Readings = List<(i8, F64?)> where 1 <= it.size <= 12

// Each reading may have a gap after it, which stores anything at all.
test "missing readings count for as much as if they were taken out" (drawn: Readings) {
  var values = List<F64>(), missing = List<Int>(), positions = List<Int>()
  for (reading, stored) in drawn {
    positions.push(values.size)
    values.push(F64(reading))
    if stored is some(anything) {
      missing.push(values.size)
      values.push(anything)
    }
  }

  prior = MeasurementPrior { resolution: each(0.0, 1.0) }
  model = Measurements(values, prior, missing)
  taken_out = Measurements(positions.map(at => values[at]), prior)
  expect model.size() == values.size and model.marked_missing() == missing
  for start in 0..values.size {
    for end in start + 1..=values.size {
      (first, last) = (positions.count(at => at < start), positions.count(at => at < end))
      if first == last {
        expect model.log_evidence(start, end) == 0.0
      } else {
        expect model.log_evidence(start, end) == taken_out.log_evidence(first, last)
        expect level_of(model, start, end) == level_of(taken_out, first, last)
      }
    }
  }
}

test "only a marked reading is ignored" {
  values = [1.0, F64.nan(), 2.0, F64.nan()]
  expect Measurements(values, missing: [1]) fails :not_finite(3)
  expect Measurements(values, missing: [3, 1]) succeeds
  expect Measurements(values, missing: [1, 3, 4]) fails :missing_outside_data(4)
  expect Measurements(values, missing: [0, 1, 2, 3]) fails :no_data
}
