import random

test "the evidence is the likelihood, averaged numerically over the prior" {
  counts = [9, 3, 0, 5, 1]
  model = Counts(counts, CountPrior { mean: 4.0, shape: 2.0 })
  (start, end) = each((0, 5), (1, 4), (2, 3))

  step = 0.001
  var average = 0.0
  for i in 0..60_000 {
    rate = (F64(i) + 0.5) * step
    var density = 0.25 * rate * (-0.5 * rate).exp()
    for count in counts[start..end] { density *= rate.powi(count) * (-rate).exp() }
    average += density * step
  }

  expect model.log_evidence(start, end).is_near(average.ln(), 1e-6)
}

fn mean_level(model: Counts, start: Int, end: Int) -> F64 {
  var rng = random.new(1), sum = 0.0
  for _ in 0..10_000 { sum += model.draw_level(start, end, edit rng) }
  sum / 10_000.0
}

test "a level weighs the prior against the piece's counts" {
  model = Counts([9, 3, 0, 5, 1], CountPrior { mean: 4.0, shape: 2.0 })
  expect mean_level(model, 1, 4).is_near((2.0 + 8.0) / (0.5 + 3.0), 0.03)
}

test "the default prior is the one that its fields describe" {
  (counts, mean) = each<(List<Int>, F64)>(([3, 9, 0], 9.0), ([0, 0], 1.0))
  expect Counts(counts) == Counts(counts, CountPrior { mean, shape: 0.5 })
}

test "the default prior doesn't flatten a burst in a quiet series" {
  var counts = List.filled(1000, 0)
  counts[500] = 100
  expect mean_level(Counts(counts), 500, 501).is_near(100.0, 1.0)
}

test "counts may all be zero, or add up to the limit" {
  expect Counts([0, 0, 0]).log_evidence(0, 3).is_finite()
  expect Counts([gamma.max_shape - 1, 1]).log_evidence(0, 2).is_finite()
}

test "bad counts and priors are refused" {
  expect Counts([]) fails :no_data
  expect Counts([1, -1]) fails :negative_count(1)
  expect Counts([gamma.max_shape, 1]) fails :counts_too_large
  expect Counts([1, Int.max_value()]) fails :counts_too_large

  bad = each(0.0, -1.0, F64.nan(), F64.infinity())
  expect Counts([1], CountPrior { mean: bad }) fails :bad_setting("mean")
  expect Counts([1], CountPrior { shape: bad }) fails :bad_setting("shape")
}

test "missing counts count for as much as if they were taken out" (stored: Int) {
  model = Counts([stored, 9, 3, stored, stored, 5], missing: [4, 0, 3])
  taken_out = Counts([9, 3, 5])
  expect model.log_evidence(0, 6) == taken_out.log_evidence(0, 3)
  expect model.log_evidence(2, 4) == taken_out.log_evidence(1, 2)
  expect mean_level(model, 4, 6) == mean_level(taken_out, 2, 3)
  expect model.log_evidence(3, 5) == 0.0
}

test "only a marked count is ignored" {
  expect Counts([-1, 4, -5], missing: [0]) fails :negative_count(2)
  expect Counts([3, 4, 5], missing: [3]) fails :missing_outside_data(3)
  expect Counts([3, 4, 5], missing: [-1]) fails :missing_outside_data(-1)
  expect Counts([3, 4, 5], missing: [0, 1, 2]) fails :no_data
}
