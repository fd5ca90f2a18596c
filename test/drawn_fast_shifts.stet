// Compares runs on series that shift faster than their pieces can with their exact chances.

import math
import random { Rng }
import ./trial { Trial, all_pass, scattered }

fn main() -> u8 {
  if all_pass(100, draw_trial) { 0 } else { 1 }
}

fn draw_trial(edit rng: Rng) -> Trial {
  any_length = [4, 7, 14, 28][rng.below(4)]
  (levels, min_length) = match rng.below(5) {
    0 => (promotions(edit rng), 7)
    1 => (wave(365, 365.0, edit rng), 28)
    2 => (wave(20 * any_length, F64(any_length) * (1.5 + 8.0 * rng.float()), edit rng), any_length)
    3 => (short_runs(30, any_length, edit rng), any_length)
    else => (cycle(20 * any_length, short_runs(4, any_length, edit rng)), any_length)
  }

  Trial(levels.map(level => scattered(level, edit rng)), min_length, edit rng)
}

// Half a year, with six promotions of one to five days.
fn promotions(edit rng: Rng) -> List<F64> {
  var levels = List.filled(182, 300.0)
  for _ in 0..6 {
    days = rng.between(1, 5)
    first = rng.between(0, levels.size - days)
    for day in first..first + days { levels[day] = 900.0 }
  }

  levels
}

fn wave(size: Size, period: F64, edit rng: Rng) -> List<F64> {
  phase = rng.float()
  List.filled_by(size, at => 1000.0 + 500.0 * (math.tau * (F64(at) / period + phase)).cos())
}

// Each run has a level of its own, and most are under the minimum length.
fn short_runs(count: Int, min_length: Int, edit rng: Rng) -> List<F64> {
  var levels = List<F64>()
  for _ in 0..count {
    levels.grow_by(rng.between(1, min_length * 3 / 2), 100.0 + 800.0 * rng.float())
  }

  levels
}

fn cycle(size: Size, pattern: [F64]) -> List<F64> {
  List.filled_by(size, at => pattern[at % pattern.size])
}
