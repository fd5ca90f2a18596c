// Compares runs on series with gaps and uneven exposure with their exact chances.

import changepoints { Counts, Measurements, Model, Options, Start }
import random { Rng }
import ./exact { exact_chances }
import ./trial { count_nearest, scattered, tolerance }

const series_count = 120

// Each position has a level, or none if it's missing.
data Patchy { levels: List<F64?>, min_length: Int, options: Options }

fn main() -> u8 {
  var wrong = 0
  for number in 0..series_count {
    var rng = random.stream(0, number)
    patchy = draw_patchy(edit rng)
    error = if number % 2 == 0 {
      patchy.largest_error(patchy.counts(edit rng))
    } else {
      patchy.largest_error(patchy.measurements(edit rng))
    }

    if not error <= tolerance {
      Console.print("series {number}, minimum {patchy.min_length}: off by {error.to_fixed(2)}")
      wrong += 1
    }
  }

  Console.print("{wrong} of {series_count} series had a wrong chance")
  if wrong == 0 { 0 } else { 1 }
}

// The shifts are faint or clear, and some are closer together than the minimum length. The gaps are
// many and short, or few and long, and may be at either end.
fn draw_patchy(edit rng: Rng) -> Patchy {
  min_length = [1, 3, 7, 14][rng.below(4)]
  (gap_chance, longest_gap) = [(0.5, 3), (0.1, 30), (0.03, 200)][rng.below(3)]
  height = [30.0, 200.0][rng.below(2)]
  var levels = List<F64?>(), observed = List<Int>()
  for _ in 0..rng.between(4, 7) {
    level = 100.0 + height * rng.float()
    for _ in 0..rng.between(min_length.ceil_div(2), min_length + 8) {
      if rng.chance(gap_chance) { levels.grow_by(rng.between(1, longest_gap), none) }
      observed.push(levels.size)
      levels.push(level)
    }
  }

  if rng.chance(0.5) { levels.grow_by(rng.between(1, longest_gap), none) }
  var options = Options { start: Start.all[rng.below(2)], seed: rng.below(1000) }
  if rng.chance(0.4) { options.prior = :change_chance(0.05) }
  if rng.chance(0.3) {
    options.required = [
      rng.between(observed[min_length - 1] + 1, observed[observed.size - min_length]),
    ]
  }

  Patchy { levels, min_length, options }
}

fn Patchy.counts(self, edit rng: Rng) -> Counts {
  var counts = List<Int>(), exposure = List<F64>()
  for level in @levels {
    amount = if level is none { 0.0 } else { 0.3 + 3.0 * rng.float() }
    exposure.push(amount)
    counts.push(count_nearest(scattered((level else 0.0) * amount, edit rng)))
  }

  Counts(counts, exposure: exposure)
}

fn Patchy.measurements(self, edit rng: Rng) -> Measurements {
  values = @levels.map(level => scattered(level else F64.nan(), edit rng))
  missing = List.filled_by(values.size, at => at).filter(at => @levels[at] is none)
  Measurements(values, missing: missing)
}

// A change in a gap has little chance at any one position, so each gap's total is checked too.
fn Patchy.largest_error<M: Model>(self, series: M) -> F64 {
  exact = exact_chances(series, @min_length, @options.required, @options.prior)
  found = changepoints.sample(series, @min_length, @options)
  var largest = exact.largest_error(found), in_gap = 0.0
  for at, chance in found.change_chances() {
    in_gap += chance - exact.of_change[at]
    largest = max(largest, in_gap.abs())
    if @levels[at] is not none { in_gap = 0.0 }
  }

  largest
}
