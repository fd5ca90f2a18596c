// Draws series with clear shifts, runs each with the default steps from one start or the other, and
// compares every chance with the exact one. A chain that's trapped fails here, however well it's
// balanced.

import changepoints { Counts, Measurements, Model, Options, Start }
import random { Rng }
import ./exact { exact_chances }

const series_count = 200

// The standard error of a chance from 1,000 independent samples is at most 0.016.
const tolerance = 0.08

data Trial { values: List<F64>, min_length: Int, options: Options }

fn main() -> u8 {
  var wrong = 0
  for number in 0..series_count {
    var rng = random.stream(0, number)
    trial = draw_trial(edit rng)
    error = if number % 2 == 0 {
      largest_error(Counts(trial.values.map(count_nearest)), trial)
    } else {
      largest_error(Measurements(trial.values), trial)
    }

    if not error <= tolerance {
      Console.print("series {number}, minimum {trial.min_length}: off by {error.to_fixed(2)}")
      wrong += 1
    }
  }

  Console.print("{wrong} of {series_count} series had a wrong chance")
  if wrong == 0 { 0 } else { 1 }
}

fn count_nearest(value: F64) -> Int { value.round().to_int() else panic("values are small") }

// The series has three to five pieces, with levels from 100 to 300 and a Poisson's scatter. In some
// series, pieces may be shorter than the minimum length.
fn draw_trial(edit rng: Rng) -> Trial {
  min_length = [3, 7, 14, 40][rng.below(4)]
  shortest = if rng.chance(0.5) { min_length } else { min_length.ceil_div(2) }
  var values = List<F64>()
  for _ in 0..rng.between(3, 5) {
    level = 100.0 + 200.0 * rng.float()
    for _ in 0..rng.between(shortest, 2 * min_length) {
      values.push(level + level.sqrt() * rng.normal())
    }
  }

  var options = Options { start: Start.all[rng.below(2)], seed: rng.below(1000) }
  if rng.chance(0.25) { options.prior = :change_chance(0.05) }
  if rng.chance(0.25) and values.size >= 2 * min_length {
    options.required = [rng.between(min_length, values.size - min_length)]
  }

  Trial { values, min_length, options }
}

fn largest_error<M: Model>(series: M, trial: Trial) -> F64 {
  Trial { min_length, options, .. } = trial
  exact = exact_chances(series, min_length, options.required, options.prior)
  exact.largest_error(changepoints.sample(series, min_length, options))
}
