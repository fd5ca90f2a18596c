// Draws series with clear shifts, runs each with the default steps from one start or the other, and
// compares every chance with the exact one. A chain that's trapped fails here, however well it's
// balanced.

import changepoints { ChangePrior, Counts, Measurements, Model, Options, Start }
import math
import random { Rng }

const series_count = 200

// The standard error of a chance from 1,000 independent samples is at most 0.016.
const tolerance = 0.08

data Trial { values: List<F64>, min_length: Int, options: Options }

fn main() -> u8 {
  var wrong = 0
  for number in 0..series_count {
    var rng = random.stream(0, number)
    trial = draw_trial(edit rng)
    error = if number % 2 == 0 {
      largest_error(Counts(trial.values.map(count_nearest)), trial)
    } else {
      largest_error(Measurements(trial.values), trial)
    }

    if not error <= tolerance {
      Console.print("series {number}, minimum {trial.min_length}: off by {error.to_fixed(2)}")
      wrong += 1
    }
  }

  Console.print("{wrong} of {series_count} series had a wrong chance")
  if wrong == 0 { 0 } else { 1 }
}

fn count_nearest(value: F64) -> Int { value.round().to_int() else panic("values are small") }

// The series has three to five pieces, with levels from 100 to 300 and a Poisson's scatter. In some
// series, pieces may be shorter than the minimum length.
fn draw_trial(edit rng: Rng) -> Trial {
  min_length = [3, 7, 14, 40][rng.below(4)]
  shortest = if rng.chance(0.5) { min_length } else { min_length.ceil_div(2) }
  var values = List<F64>()
  for _ in 0..rng.between(3, 5) {
    level = 100.0 + 200.0 * rng.float()
    for _ in 0..rng.between(shortest, 2 * min_length) {
      values.push(level + level.sqrt() * rng.normal())
    }
  }

  var options = Options { start: Start.all[rng.below(2)], seed: rng.below(1000) }
  if rng.chance(0.25) { options.prior = :change_chance(0.05) }
  if rng.chance(0.25) and values.size >= 2 * min_length {
    options.required = [rng.between(min_length, values.size - min_length)]
  }

  Trial { values, min_length, options }
}

fn largest_error<M: Model>(series: M, trial: Trial) -> F64 {
  Trial { min_length, options, .. } = trial
  exact = exact_chances(series, min_length, options.required, options.prior)
  found = changepoints.sample(series, min_length, options)

  var errors = exact.of_pieces
  for count in found.piece_counts() { errors[count.pieces] -= count.chance }
  for at, chance in found.change_chances() { errors.push(exact.of_change[at] - chance) }
  if not errors.all(error => error.is_finite()) { panic("an exact chance isn't finite") }
  errors.map(error => error.abs()).max() else panic("there are values")
}

// The chance of each number of pieces, and of a change at each position.
data Chances { of_pieces: List<F64>, of_change: List<F64> }

// Sums over every segmentation by the forward-backward algorithm, with none of the sampler's code.
// The required boundaries have to be distinct, and inside the data.
fn exact_chances<M: Model>(
  series: M,
  min_length: Int,
  required: [Int],
  prior: ChangePrior,
) -> Chances {
  size = series.size()
  most = size / min_length
  impossible = -F64.infinity()
  evidence = List.filled_by(size + 1, start => List.filled_by(size + 1, end => {
    is_piece = end - start >= min_length and not required.any(at => start < at < end)
    if is_piece { series.log_evidence(start, end) } else { impossible }
  }))

  open_positions = List.filled_by(size, at => at).count(at => {
    min_length <= at <= size - min_length
      and required.all(other => (at - other).abs() >= min_length)
  })

  // `before[k][at]` sums the ways to cut the values before `at` into k pieces. `after[k][at]` sums
  // the ways to go on from there, with the prior for the number of pieces that they end up with.
  var before = List.filled(most + 1, List.filled(size + 1, impossible)), after = copy before
  before[0][0] = 0.0
  for k in 1..=most {
    for at in 1..=size {
      before[k][at] = log_sum(at, start => before[k - 1][start] + evidence[start][at])
    }

    changes = k - 1 - required.size
    if 0 <= changes <= open_positions { after[k][size] = log_prior(prior, changes, open_positions) }
  }

  for k in reverse 0..most {
    for at in 0..size {
      after[k][at] = log_sum(size + 1, end => evidence[at][end] + after[k + 1][end])
    }
  }

  total = after[0][0]
  Chances {
    of_pieces: List.filled_by(most + 1, k => (before[k][size] + after[k][size] - total).exp()),
    of_change: List.filled_by(size, at => {
      if at == 0 {
        0.0
      } else {
        (log_sum(most + 1, k => before[k][at] + after[k][at]) - total).exp()
      }
    }),
  }
}

// Returns the log of one segmentation's prior weight, as README.md defines it.
fn log_prior(prior: ChangePrior, changes: Int, open_positions: Int) -> F64 {
  (taken, left) = (F64(changes), F64(open_positions - changes))
  match prior {
    :expected_changes(mean) =>
      taken * (mean / (1.0 + mean)).ln() + (taken + 1.0).ln_gamma() + (left + 1.0).ln_gamma()
    :change_chance(chance) => taken * chance.ln() + left * (1.0 - chance).ln()
  }
}

// Adds up numbers that are given as logs, and returns the log of their sum.
fn log_sum(count: Int, term: fn(Int) -> F64) -> F64 {
  logs = List.filled_by(count, i => term(i))
  largest = logs.max() else panic("there are terms")
  if not largest.is_finite() { return largest }
  largest + math.sum_of(logs, log => (log - largest).exp()).ln()
}
