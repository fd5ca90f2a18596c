// Uses a run's result from outside the package.

import changepoints { Counts, Options, Posterior }

fn run(missing: [Int], required: [Int], seed: Int = 0) -> Posterior {
  options = Options { required, seed, samples: 5, steps_per_sample: 10, burn_in: 0 }
  changepoints.sample(Counts([1, 0, 2, 6, 4, 7, 1, 3], missing: missing), 1, options)
}

test "results are equal just if their samples are" {
  expect run([2, 5], [4]) == run([5, 2, 5], [8, 4, 0])
  expect run([2, 5], [4]) != run([2, 5], [4], seed: 1)
}
