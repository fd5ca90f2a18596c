// Runs readings that are billions of times their noise apart.

import changepoints { Measurements, Options, Posterior }
import ./case { every_run_passes }

const levels: List<F64> = [10.0, 5_000_000_010.0, 7_000_000_010.0]

fn main() -> u8 {
  values = List.filled_by(60, at => levels[at / 20] + if at % 2 == 0 { -1.0 } else { 1.0 })
  if every_run_passes(8, Measurements(values), 5, Options {}, mistake_in) { 0 } else { 1 }
}

fn mistake_in(found: Posterior) -> Text? {
  if not found.piece_counts().any(count => count.pieces == 3 and count.chance >= 0.95) {
    return "3 pieces aren't certain"
  }

  for at in [20, 40] {
    chance = found.change_chances()[at]
    if chance < 0.95 { return "a change at {at} has a chance of {chance}" }
  }

  for at in [10, 30, 50] {
    mean = found.curve()[at].mean
    if not mean.is_near(levels[at / 20], 0.2) { return "the level at {at} is {mean}" }
  }

  none
}
