// Draws series, runs each with the default steps from one start or the other, and compares every
// chance with the exact one. A chain that's trapped fails here, however well it's balanced.

import changepoints { Counts, Measurements, Model, Options, Start }
import random { Rng }
import ./exact { exact_chances }

// The standard error of a chance from 1,000 independent samples is at most 0.016.
pub const tolerance = 0.08

pub data Trial { values: List<F64>, min_length: Int, options: Options }

// Gives the series a start and a seed, and sometimes another prior or a required boundary.
pub fn Trial.new(take values: List<F64>, min_length: Int, edit rng: Rng) -> Trial {
  var options = Options { start: Start.all[rng.below(2)], seed: rng.below(1000) }
  if rng.chance(0.25) { options.prior = :change_chance(0.05) }
  if rng.chance(0.25) and values.size >= 2 * min_length {
    options.required = [rng.between(min_length, values.size - min_length)]
  }

  Trial { values, min_length, options }
}

// Every other series is rounded to counts.
pub fn all_pass(series_count: Int, draw_trial: fn(edit Rng) -> Trial) -> Bool {
  var wrong = 0
  for number in 0..series_count {
    var rng = random.stream(0, number)
    trial = draw_trial(edit rng)
    error = if number % 2 == 0 {
      largest_error(Counts(trial.values.map(count_nearest)), trial)
    } else {
      largest_error(Measurements(trial.values), trial)
    }

    if not error <= tolerance {
      Console.print("series {number}, minimum {trial.min_length}: off by {error.to_fixed(2)}")
      wrong += 1
    }
  }

  Console.print("{wrong} of {series_count} series had a wrong chance")
  wrong == 0
}

pub fn count_nearest(value: F64) -> Int { value.round().to_int() else panic("values are small") }

fn largest_error<M: Model>(series: M, trial: Trial) -> F64 {
  Trial { min_length, options, .. } = trial
  exact = exact_chances(series, min_length, options.required, options.prior)
  exact.largest_error(changepoints.sample(series, min_length, options))
}

// Returns a value with a Poisson's scatter.
pub fn scattered(level: F64, edit rng: Rng) -> F64 { level + level.sqrt() * rng.normal() }
