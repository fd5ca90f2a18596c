// The exact chances for a short series, to compare the sampler's with.

import changepoints { ChangePrior, Model, Posterior }
import math

// The chance of each number of pieces, and of a change at each position.
pub data Chances { of_pieces: List<F64>, of_change: List<F64> }

// Returns how far the worst of a run's chances is from these.
pub fn Chances.largest_error(self, found: Posterior) -> F64 {
  var errors = copy @of_pieces
  for count in found.piece_counts() { errors[count.pieces] -= count.chance }
  for at, chance in found.change_chances() { errors.push(@of_change[at] - chance) }
  if not errors.all(error => error.is_finite()) { panic("an exact chance isn't finite") }
  errors.map(error => error.abs()).max() else panic("there are values")
}

// Sums over every segmentation by the forward-backward algorithm, with none of the sampler's code.
// The required boundaries have to be distinct, and inside the data.
pub fn exact_chances<M: Model>(
  series: M,
  min_length: Int,
  required: [Int],
  prior: ChangePrior,
) -> Chances {
  size = series.size()
  missing = Set.of(series.marked_missing())
  var observed: List<Int> = [0]  // How many values are observed before each position.
  for at in 0..size { observed.push(observed[at] + Int(not missing.has(at))) }
  most = observed[size] / min_length
  impossible = -F64.infinity()
  evidence = List.filled_by(size + 1, start => List.filled_by(size + 1, end => {
    is_piece =
      observed[end] - observed[start] >= min_length and not required.any(at => start < at < end)
    if is_piece { series.log_evidence(start, end) } else { impossible }
  }))

  open_positions = List.filled_by(size, at => at).count(at => {
    min_length <= observed[at] <= observed[size] - min_length
      and required.all(other => (observed[at] - observed[other]).abs() >= min_length)
  })

  // `before[k][at]` sums the ways to cut the values before `at` into k pieces. `after[k][at]` sums
  // the ways to go on from there, with the prior for the number of pieces that they end up with.
  var before = List.filled(most + 1, List.filled(size + 1, impossible)), after = copy before
  before[0][0] = 0.0
  for k in 1..=most {
    for at in 1..=size {
      before[k][at] = log_sum(at, start => before[k - 1][start] + evidence[start][at])
    }

    changes = k - 1 - required.size
    if 0 <= changes <= open_positions { after[k][size] = log_prior(prior, changes, open_positions) }
  }

  for k in reverse 0..most {
    for at in 0..size {
      after[k][at] = log_sum(size + 1, end => evidence[at][end] + after[k + 1][end])
    }
  }

  total = after[0][0]
  Chances {
    of_pieces: List.filled_by(most + 1, k => (before[k][size] + after[k][size] - total).exp()),
    of_change: List.filled_by(size, at => {
      if at == 0 {
        0.0
      } else {
        (log_sum(most + 1, k => before[k][at] + after[k][at]) - total).exp()
      }
    }),
  }
}

// Returns the log of one segmentation's prior weight, as README.md defines it.
fn log_prior(prior: ChangePrior, changes: Int, open_positions: Int) -> F64 {
  (taken, left) = (F64(changes), F64(open_positions - changes))
  match prior {
    :expected_changes(mean) =>
      taken * (mean / (1.0 + mean)).ln() + (taken + 1.0).ln_gamma() + (left + 1.0).ln_gamma()
    :change_chance(chance) => taken * chance.ln() + left * (1.0 - chance).ln()
  }
}

// Adds up numbers that are given as logs, and returns the log of their sum.
fn log_sum(count: Int, term: fn(Int) -> F64) -> F64 {
  logs = List.filled_by(count, i => term(i))
  largest = logs.max() else panic("there are terms")
  if not largest.is_finite() { return largest }
  largest + math.sum_of(logs, log => (log - largest).exp()).ln()
}
