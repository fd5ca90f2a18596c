// Runs series that shift faster than the minimum length lets pieces follow, with the default steps,
// from both starts and ten seeds. The answers come from summing over every segmentation.

import changepoints { ChangePrior, Counts, Options }
import math
import ./case { Case, every_run_passes, passes, repeated }
import ./exact { exact_chances }

fn main() -> u8 {
  two = repeated([(300, 20), (900, 3), (300, 7), (900, 5), (300, 20)])
  far_apart = repeated([(300, 20), (900, 2), (300, 10), (900, 2), (300, 20)])
  three = repeated([(300, 20), (900, 1), (300, 10), (900, 1), (300, 7), (900, 5), (300, 20)])
  close = repeated([(300, 20), (900, 2), (300, 7), (900, 5), (300, 20)])
  long = List.filled_by(100 * two.size, at => two[at % two.size])
  changes: List<Int> = [16, 23, 30, 37]
  in_every_repeat = List.filled_by(long.size, at => at).filter(at => changes.has(at % two.size))
  prior: ChangePrior = :change_chance(0.01)

  passed = [
    passes(Counts(two), Case { number: 1, certain: changes, pieces: 5 }),
    passes(Counts(far_apart), Case { number: 2, certain: [20, 34], pieces: 3 }),
    passes(Counts(three), Case { number: 3, certain: [20, 32, 39, 46], pieces: 5 }),
    passes(Counts(close), Case { number: 4, required: [8], prior, certain: [20, 27, 34] }),
    season_passes(),
    passes(Counts(long), Case { number: 6, prior, certain: in_every_repeat }),
  ]

  if passed.has(false) { 1 } else { 0 }
}

fn season_passes() -> Bool {
  year = Counts(List.filled_by(365, day => {
    rate = 1000.0 + 500.0 * (math.tau * F64(day) / 365.0).cos()
    rate.round().to_int() else panic("rates are small")
  }))

  exact = exact_chances(year, 28, [], Options {}.prior)
  if not (exact.of_change.max() is some(largest) and (largest - 0.24).abs() <= 0.005) {
    panic("the largest exact chance should be 0.24")
  }

  every_run_passes(5, year, 28, Options {}, found => {
    if not found.piece_counts().any(count => count.pieces == 11 and count.chance >= 0.86) {
      return "11 pieces aren't within 0.1 of 0.96"
    }

    error = exact.largest_error(found)
    if error <= 0.1 { none } else { "a chance is off by {error}" }
  })
}
