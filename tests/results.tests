// Uses a run's result from outside the package.

import changepoints { Counts, MeasurementPrior, Measurements, Options, Posterior }
import math

fn run(missing: [Int], required: [Int], seed: Int = 0) -> Posterior {
  options = Options { required, seed, samples: 5, steps_per_sample: 10, burn_in: 0 }
  changepoints.sample(Counts([1, 0, 2, 6, 4, 7, 1, 3], missing: missing), 1, options)
}

test "results are equal just if their samples are" {
  expect run([2, 5], [4]) == run([5, 2, 5], [8, 4, 0])
  expect run([2, 5], [4]) != run([2, 5], [4], seed: 1)
}

test "asking for the summary again, or for anything else, changes nothing" (seed: Int) {
  found = run([2, 5], [4], seed)
  (first, points) = (found.summary(), found.curve())
  expect found.summary() == first and found.curve() == points
  expect run([5, 2], [4], seed).summary() == first
}

test "a fill value in one piece doesn't blur the summary's level in another" {
  readings =
    Measurements([1e20, 1e20, 4.0, 6.0, 4.0, 6.0], MeasurementPrior { spread: 10.0, noise: 1.0 })
  found = changepoints.sample(readings, 2, Options {
    required: [2],
    samples: 20,
    steps_per_sample: 10,
    burn_in: 0,
  })

  last = found.summary().pieces.last() else panic("there's a piece")
  means = found.curve()[last.start..].map(point => point.mean)
  expect (last.level / (math.sum(means) / F64(means.size))).is_near(1.0, 1e-12)
}
