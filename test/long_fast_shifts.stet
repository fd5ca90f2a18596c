// Runs series that shift faster than their pieces can, and are too long to sum over in one go, with
// the default steps and from both starts.

import changepoints { ChangePrior, CountPrior, Counts, Measurements, Options, Start }
import math
import random
import ./exact { exact_chances }
import ./trial { scattered }

const year = 365
const years = 20

// This is the largest of thousands of errors, so it's allowed a little more than on a short series.
const tolerance = 0.1

data WrongAnswer { what: Text }

fn main() {
  var rng = random.new(1)
  counts = List.filled_by(years * year, day => {
    level = 1000.0 + 500.0 * (math.tau * (F64(day) / F64(year) + 0.1)).cos()
    scattered(level, edit rng).round().to_int() else panic("counts are small")
  })

  check_each_year(counts)
  check_starts_agree(counts)
  check_square_waves()
}

// With a boundary required at each new year and a fixed chance of a change, the years are
// independent, so each can be summed over by itself.
fn check_each_year(counts: [Int]) {
  rates = CountPrior { mean: 1000.0 }
  prior: ChangePrior = :change_chance(0.01)
  exact = counts.chunks(year).map(days => exact_chances(Counts(days, rates), 28, [], prior))
  for start in Start.all {
    options = Options { required: List.filled_by(years, i => i * year), prior, start }
    for at, chance in changepoints.sample(Counts(counts, rates), 28, options).change_chances() {
      if at % year != 0
          and not (chance - exact[at / year].of_change[at % year]).abs() <= tolerance {
        fail WrongAnswer { what: "from {start.name}, day {at} has a chance of {chance}" }
      }
    }
  }
}

fn check_starts_agree(counts: [Int]) {
  first = changepoints.sample(Counts(counts), 28)
  second = changepoints.sample(Counts(counts), 28, Options { start: :fewest_pieces, seed: 1 })
  gap = first.disagreement(second)
  if not gap <= tolerance { fail WrongAnswer { what: "the two starts differ by {gap}" } }
}

// A square wave is either one noisy piece or a quiet piece for each half of its period. Under the
// default prior, each can hold a chain for good, since many changes make another likely. The
// answers come from `exact_chances`, which is too slow to run on them here.
fn check_square_waves() {
  for (height, pieces) in [(4.0, 1), (4.5, 200)] {
    series = Measurements(List.filled_by(2000, at => F64(at / 10 % 2) * height + F64(at % 2) * 2.0))
    for start in Start.all {
      counts = changepoints.sample(series, 7, Options { start }).piece_counts()
      if not counts.any(count => count.pieces == pieces and (count.chance - 0.95).abs() <= 0.05) {
        fail WrongAnswer { what: "from {start.name}, a height of {height} gives {counts}" }
      }
    }
  }
}
