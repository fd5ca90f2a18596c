// Runs series whose pieces are shorter than those of either start, with the default options.

import changepoints { Counts, Options, Start }
import ./case { Case, passes }
import ./exact { exact_chances }

fn main() -> u8 {
  // Summing over every segmentation gives each count a piece of its own.
  alternating = Counts(List.filled_by(240, at => 40 + at % 2 * 46))
  everywhere = List.filled_by(239, i => i + 1)
  var passed = passes(alternating, Case { number: 1, min_length: 1, certain: everywhere })

  // As a square wave grows, its answer tips from one piece to a piece for each half period.
  for (piece_length, min_length) in [(1, 1), (2, 1), (2, 2), (3, 1), (3, 3), (5, 2)] {
    for height in 20..50 by 2 {
      if not wave_passes(piece_length, min_length, height) { passed = false }
    }
  }

  if passed { 0 } else { 1 }
}

fn wave_passes(piece_length: Int, min_length: Int, height: Int) -> Bool {
  series = Counts(List.filled_by(180, at => 40 + at / piece_length % 2 * height))
  exact = exact_chances(series, min_length, [], Options {}.prior)
  start = Start.all[height / 2 % 2]
  error = exact.largest_error(changepoints.sample(series, min_length, Options { start }))
  if error <= 0.08 { return true }
  Console.print("pieces of {piece_length}, minimum {min_length}, height {height}: off by {error}")
  false
}
