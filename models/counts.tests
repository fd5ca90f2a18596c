import math
import random

test "the evidence is the likelihood, averaged numerically over the prior" {
  counts = [9, 3, 0, 5, 1]
  model = Counts(counts, CountPrior { mean: 4.0, shape: 2.0 })
  (start, end) = each((0, 5), (1, 4), (2, 3))

  step = 0.001
  var average = 0.0
  for i in 0..60_000 {
    rate = (F64(i) + 0.5) * step
    var density = 0.25 * rate * (-0.5 * rate).exp()
    for count in counts[start..end] { density *= rate.powi(count) * (-rate).exp() }
    average += density * step
  }

  expect model.log_evidence(start, end).is_near(average.ln(), 1e-6)
}

fn mean_level(model: Counts, start: Int, end: Int) -> F64 {
  var rng = random.new(1), sum = 0.0
  for _ in 0..10_000 { sum += model.draw_level(start, end, edit rng) }
  sum / 10_000.0
}

test "a level weighs the prior against the piece's counts" {
  model = Counts([9, 3, 0, 5, 1], CountPrior { mean: 4.0, shape: 2.0 })
  expect mean_level(model, 1, 4).is_near((2.0 + 8.0) / (0.5 + 3.0), 0.03)
}

test "the default prior is the one that its fields describe" {
  (counts, mean) = each<(List<Int>, F64)>(([3, 9, 0], 9.0), ([0, 0], 1.0))
  expect Counts(counts) == Counts(counts, CountPrior { mean, shape: 0.5 })
}

test "the default prior doesn't flatten a burst in a quiet series" {
  var counts = List.filled(1000, 0)
  counts[500] = 100
  expect mean_level(Counts(counts), 500, 501).is_near(100.0, 1.0)
}

test "counts may all be zero, or add up to the limit" {
  expect Counts([0, 0, 0]).log_evidence(0, 3).is_finite()
  expect Counts([gamma.max_shape - 1, 1]).log_evidence(0, 2).is_finite()
}

test "bad counts and priors are refused" {
  expect Counts([]) fails :no_data
  expect Counts([1, -1]) fails :negative_count(1)
  expect Counts([gamma.max_shape, 1]) fails :counts_too_large
  expect Counts([1, Int.max_value()]) fails :counts_too_large

  bad = each(0.0, -1.0, F64.nan(), F64.infinity())
  expect Counts([1], CountPrior { mean: bad }) fails :bad_setting("mean")
  expect Counts([1], CountPrior { shape: bad }) fails :bad_setting("shape")
}

test "missing counts count for as much as if they were taken out" (stored: Int) {
  model = Counts([stored, 9, 3, stored, stored, 5], missing: [4, 0, 3])
  taken_out = Counts([9, 3, 5])
  expect model.log_evidence(0, 6) == taken_out.log_evidence(0, 3)
  expect model.log_evidence(2, 4) == taken_out.log_evidence(1, 2)
  expect mean_level(model, 4, 6) == mean_level(taken_out, 2, 3)
  expect model.log_evidence(3, 5) == 0.0
}

test "only a marked count is ignored" {
  expect Counts([-1, 4, -5], missing: [0]) fails :negative_count(2)
  expect Counts([3, 4, 5], missing: [3]) fails :missing_outside_data(3)
  expect Counts([3, 4, 5], missing: [-1]) fails :missing_outside_data(-1)
  expect Counts([3, 4, 5], missing: [0, 1, 2]) fails :no_data
}

// Returns the log odds that the data gives for a change at `at`, against none from `start` to
// `end`.
fn log_odds(model: Counts, start: Int, at: Int, end: Int) -> F64 {
  model.log_evidence(start, at) + model.log_evidence(at, end) - model.log_evidence(start, end)
}

test "with exposure, the odds are those of the likelihood, averaged numerically over the prior" {
  (counts, exposure) = ([9, 3, 0, 5, 1], [2.0, 0.5, 0.0, 1.5, 0.25])
  model = Counts(counts, CountPrior { mean: 4.0, shape: 2.0 }, exposure: exposure)
  evidence = [(0, 2), (2, 5), (0, 5)].map(((start, end)) => {
    var average = 0.0
    for i in 0..30_000 {
      rate = (F64(i) + 0.5) * 0.002
      var density = 0.25 * rate * (-0.5 * rate).exp()
      for at in start..end {
        density *= (rate * exposure[at]).powi(counts[at]) * (-rate * exposure[at]).exp()
      }

      average += density * 0.002
    }

    average
  })

  expect log_odds(model, 0, 2, 5).is_near((evidence[0] * evidence[1] / evidence[2]).ln(), 1e-6)
  expect mean_level(model, 1, 4).is_near((2.0 + 8.0) / (0.5 + 2.0), 0.04)
  expect model.marked_missing() == [2] and model.log_evidence(2, 3) == 0.0
}

test "the default mean is the largest count per unit, or one over the largest exposure" {
  (counts, mean) = each<(List<Int>, F64)>(([3, 9, 0, 99], 6.0), ([0, 0, 0, 99], 0.25))
  exposure = [0.5, 4.0, 2.0, 8.0]
  expect Counts(counts, CountPrior {}, [3], exposure)
    == Counts(counts, CountPrior { mean }, [3], exposure)
}

test "whatever count and exposure are at a marked position, the model is the same" (
  count: Int,
  amount: F64,
) {
  expect Counts([3, count, 5], missing: [1], exposure: [1.0, amount, 2.0]).log_evidence(0, 3)
    == Counts([3, 5], exposure: [1.0, 2.0]).log_evidence(0, 2)
}

test "the odds don't depend on the exposure's units, even for the largest counts" {
  (counts, tolerance) = each<(List<Int>, F64)>(
    ([9, 3, 0, 5], 1e-9),
    ([0, 0, 0, 0], 1e-9),
    ([200_000_000_000, 50_000_000_000, 100_001_000_000, 300_002_000_000], 0.02),
  )
  (exposure, unit) = ([2.0, 0.5, 1.0, 3.0], each(1e-290, 1e-9, 1000.0, 1e300))
  model = Counts(counts, exposure: exposure)
  converted = Counts(counts, exposure: exposure.map(amount => amount * unit))
  expect log_odds(converted, 0, 2, 4).is_near(log_odds(model, 0, 2, 4), tolerance)
  expect (mean_level(converted, 1, 4) * unit / mean_level(model, 1, 4)).is_near(1.0, 1e-9)
}

test "each exposure is used as given, however much larger the others are" (seed: Int) {
  var rng = random.new(seed)
  (size, largest_power) = (rng.between(2, 40), [1, 18, 200][rng.below(3)])
  counts = List.filled_by(size, _ => rng.below(50))
  exposure = List.filled_by(size, _ => (10.0).pow(F64(largest_power) * (2.0 * rng.float() - 1.0)))
  model = Counts(counts, CountPrior { mean: 1.0, shape: 2.0 }, exposure: exposure)
  for at in 1..size {
    (start, end) = (rng.below(at), rng.between(at + 1, size))
    logs = [(start, at), (at, end), (start, end)].map(((from, to)) => {
      (shape, rate) = (2.0 + F64(counts[from..to].sum()), 2.0 + math.sum(exposure[from..to]))
      var same_rng = copy rng
      level = gamma.draw(shape, edit same_rng) / rate
      expect (model.draw_level(from, to, edit rng) / level).is_near(1.0, 1e-12)
      shape.ln_gamma() - shape * rate.ln() + 2.0 * (2.0).ln()
    })

    expect log_odds(model, start, at, end).is_near(logs[0] + logs[1] - logs[2], 1e-6)
  }
}

test "bad exposures are refused, each for its own reason" {
  (counts, bad) = ([3, 4, 5], each(-1.0, F64.nan(), F64.infinity(), -F64.infinity()))
  expect Counts(counts, exposure: [1.0, bad, 1.0]) fails :bad_exposure(1)
  expect Counts([3, 0, 5], exposure: [1.0, bad, 1.0]) fails :bad_exposure(1)
  expect Counts(counts, exposure: [1.0, 1.0, 0.0]) fails :count_without_exposure(2)
  expect Counts(counts, missing: [2], exposure: [1.0, 1.0, 0.0]) succeeds
  expect Counts([3, -4], exposure: [1.0, 0.0]) fails :negative_count(1)
  expect Counts([0, 0, 5], missing: [2], exposure: [0.0, -0.0, 1.0]) fails :no_data
  expect Counts(counts, exposure: List.filled(each(0, 2, 4), 1.0)) fails :wrong_number_of_exposures
}

test "exposures are too extreme if a rate, their sum or the odds would be lost" {
  (counts, exposure) = each<(List<Int>, List<F64>)>(
    ([3, 4], [1.0, 1e-310]),
    ([1, 1], [1e-308, 1e-308]),
    ([3, 4], [1e308, 1e308]),
    ([gamma.max_shape - 1, 1], [1.0, 1e100]),
  )
  expect Counts(counts, exposure: exposure) fails :exposures_too_extreme
}

test "exposures that are only far apart are accepted" {
  (counts, exposure) = each<(List<Int>, List<F64>)>(
    ([3, 4], [1e-200, 1e200]),
    ([0, 4], [F64.from_bits(1), 1.0]),
    ([gamma.max_shape, 0], [1.0, 1e40]),
  )
  expect Counts(counts, exposure: exposure) succeeds
}

test "with exposure, a bad prior is still blamed on its own field" {
  tiny = F64.from_bits(1)
  expect Counts([9], CountPrior { shape: tiny }, exposure: [2.0]) fails :bad_setting("shape")
  expect Counts([9], CountPrior { mean: tiny }, exposure: [2.0]) fails :bad_setting("mean")
}

test "any exposures are either refused or give finite evidence and levels" (
  data: List<(u8, F64)>,
  mean: F64?,
) {
  (counts, exposure) = (data.map(pair => Int(pair.0)), data.map(pair => pair.1.abs()))
  model = Counts(counts, CountPrior { mean }, exposure: exposure) catch _ { return }
  var rng = random.new(1)
  for end in 1..=counts.size {
    if model.gaps.is_missing(end - 1) { continue }
    start = [0, end / 2, end - 1][rng.below(3)]
    expect model.log_evidence(start, end).is_finite()
    expect model.draw_level(start, end, edit rng).is_finite()
  }
}
