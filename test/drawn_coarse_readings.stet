// Rounds drawn series to a step, and runs them with that resolution and each kind of prior. The
// level may be anywhere between two steps, and the noise from far under a step to well over one.

import changepoints { MeasurementPrior, Measurements, Options, Posterior, Start }
import math
import random { Rng }
import ./exact { exact_chances }

// A prior's `noise` and `noise_weight`. Its center and spread are drawn.
table NoisePrior | is_given: Bool | weight: F64 {
  default        | false          | 2.0
  held_steady    | false          | 1000.0
  given          | true           | 2.0
  certain        | true           | 1e9
}

fn main() -> u8 {
  var wrong = 0
  for kind in NoisePrior.all {
    var rng = random.new(Int(kind))
    checks = [
      ("steady series", steady_series_are_one_piece(kind, edit rng)),
      ("a level between two steps", flickering_between_steps_is_one_piece(kind, edit rng)),
      ("shifts", shifts_are_found(kind, edit rng)),
      ("exact chances", chances_are_exact(kind, edit rng)),
    ]

    for (name, passed) in checks {
      if passed { continue }
      Console.print("wrong with the noise {kind.name}: {name}")
      wrong += 1
    }
  }

  if wrong == 0 { 0 } else { 1 }
}

// Any noise looks like a change now and then, so a few series may be in doubt, but none may be cut
// up.
fn steady_series_are_one_piece(kind: NoisePrior, edit rng: Rng) -> Bool {
  var chances = List<F64>()
  for level in [0.0, 0.2, 0.35, 0.45, 0.5] {
    for noise in [0.02, 0.1, 0.17, 0.3, 0.5, 1.5] {
      levels = List.filled([100, 365, 3000][rng.below(3)], level)
      found = run(rounded(levels, noise, kind, edit rng), [1, 2, 5][rng.below(3)], edit rng)
      if chance_of(found, pieces => pieces > 3) > 0.5 { return false }
      chances.push(chance_of(found, pieces => pieces == 1))
    }
  }

  math.sum(chances) >= 0.9 * F64(chances.size)
}

// Here rounding scatters the readings far more than their noise does.
fn flickering_between_steps_is_one_piece(kind: NoisePrior, edit rng: Rng) -> Bool {
  for (level, noise) in [(0.5, 0.02), (0.47, 0.05), (0.4, 0.1)] {
    found = run(rounded(List.filled(5000, level), noise, kind, edit rng), 1, edit rng)
    if chance_of(found, pieces => pieces == 1) < 0.85 { return false }
  }

  true
}

fn shifts_are_found(kind: NoisePrior, edit rng: Rng) -> Bool {
  for noise in [0.02, 0.1, 0.17, 0.3, 0.5] {
    for shift in [-1.0, 1.0, 30.0] {
      (level, change) = (rng.float(), rng.between(100, 265))
      levels = List.filled_by(365, at => if at < change { level } else { level + shift })
      found = run(rounded(levels, noise, kind, edit rng), 5, edit rng)
      if found.change_chance_between(change - 10, change + 11) < 0.9 { return false }
    }
  }

  true
}

// These series are short and their shifts are faint, so that many chances are far from 0 and 1.
fn chances_are_exact(kind: NoisePrior, edit rng: Rng) -> Bool {
  for start in Start.all {
    level = rng.float()
    levels = List.filled_by(60, at => level + 0.6 * F64(at / 15 % 2))
    (series, options) = (rounded(levels, 0.3, kind, edit rng), Options { start })
    exact = exact_chances(series, 3, [], options.prior)
    if exact.largest_error(changepoints.sample(series, 3, options)) > 0.08 { return false }
  }

  true
}

// The levels and the noise are in steps. The readings are in drawn units, whose 0 needn't be a
// step.
fn rounded(levels: [F64], noise: F64, kind: NoisePrior, edit rng: Rng) -> Measurements {
  step = [1.0, 1.8, 1e-200, 1e200][rng.below(4)]
  zero = 100.0 * rng.normal()
  readings = levels.map(level => step * (zero + (level + noise * rng.normal()).round()))
  Measurements(readings, MeasurementPrior {
    center: if rng.chance(0.3) { step * (zero + 2.0) } else { none },
    spread: if rng.chance(0.3) { step * 10.0 } else { none },
    noise: if kind.is_given { step * noise } else { none },
    noise_weight: kind.weight,
    resolution: step,
  })
}

fn run(series: Measurements, min_length: Int, edit rng: Rng) -> Posterior {
  options = Options { samples: 200, steps_per_sample: 100, burn_in: 30_000 }
  changepoints.sample(series, min_length, Options { ..options, start: Start.all[rng.below(2)] })
}

fn chance_of(found: Posterior, is_wanted: fn(Int) -> Bool) -> F64 {
  math.sum_of(found.piece_counts(), count => if is_wanted(count.pieces) {
    count.chance
  } else {
    0.0
  })
}
