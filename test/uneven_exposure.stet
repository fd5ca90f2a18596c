// Runs counts whose exposures are uneven, with the default steps.

import changepoints { CountPrior, Counts, Options, Posterior, Start }
import ./case { repeated }
import ./checks { chance_of, from_both_starts, has_levels }

fn main() -> u8 {
  from_both_starts(start => ward(start) + shop(start) + few_ways(start) + far_apart(start))
}

fn run(counts: [Int], exposure: [F64], start: Start) -> Posterior {
  changepoints.sample(Counts(counts, exposure: exposure), 2, Options { start })
}

fn is_flat(found: Posterior, level: F64, tolerance: F64) -> Bool {
  chance_of(found, pieces: 1) >= 0.9
    and found.curve().all(point => point.mean.is_near(level, tolerance))
}

fn ward(start: Start) -> List<(Text, Bool)> {
  days = List.filled(6, 1000.0) + List.filled(6, 2000.0)
  steady = run([20, 22, 19, 21, 18, 20, 41, 39, 42, 38, 40, 40], days, start)
  halved = run(List.filled(12, 40), days, start)
  in_thousands = run(List.filled(12, 40), days.map(amount => amount / 1000.0), start)
  [
    ("a ward that doubles", is_flat(steady, 0.02, 0.001)),
    ("a rate that halves", halved.change_chances()[6] >= 0.95),
    ("its levels", has_levels(halved, [(0, 0.04), (11, 0.02)], 0.002)),
    ("chances in other units", in_thousands.disagreement(halved) <= 0.05),
    ("levels in other units", has_levels(in_thousands, [(0, 40.0), (11, 20.0)], 2.0)),
  ]
}

fn shop(start: Start) -> List<(Text, Bool)> {
  var x = 1, steady = List<Int>(), busier = List<Int>(), hours = List<F64>()
  for day in 0..364 {
    x = 48271 * x % 2147483647
    (count, rise, open) = match day % 7 {
      5 => (13 + x % 15, 10, 0.4)
      6 => (0, 0, 0.0)
      else => (38 + x % 25, 25, 1.0)
    }

    steady.push(count)
    busier.push(if day >= 200 { count + rise } else { count })
    hours.push(open)
  }

  found = run(busier, hours, start)
  [
    ("the shop's first days", steady[..8] == [59, 57, 49, 50, 54, 21, 0, 43]),
    ("steady trade", is_flat(run(steady, hours, start), 50.2, 0.5)),
    ("one rise", chance_of(found, pieces: 2) >= 0.8),
    ("the day of the rise", found.change_chance_between(195, 206) >= 0.95),
    ("the shop's levels", has_levels(found, [(20, 49.9), (363, 75.3)], 0.5)),
  ]
}

// Just 13 segmentations obey the rules.
fn few_ways(start: Start) -> List<(Text, Bool)> {
  series = Counts(
    [0, 3, 2, 0, 0, 9, 4, 0, 1, 6, 0],
    CountPrior { mean: 4.0, shape: 1.0 },
    exposure: [0.0, 1.0, 1.0, 0.0, 0.0, 2.0, 0.5, 0.0, 1.0, 2.0, 0.0],
  )
  options = Options { prior: :change_chance(0.3), samples: 20_000, start }
  found = changepoints.sample(series, 2, options)
  exact = [0.0, 0.0, 0.0, 0.159, 0.159, 0.159, 0.044, 0.235, 0.235, 0.0, 0.0]

  var checks: List<(Text, Bool)> = [
    ("13 segmentations", Set.of(found.samples.map(drawn => drawn.boundaries())).size == 13),
  ]
  for i, chance in [0.288, 0.433, 0.279] {
    checks.push(("{i + 1} pieces", chance_of(found, pieces: i + 1).is_near(chance, 0.02)))
  }

  for at, chance in found.change_chances() {
    tolerance = if exact[at] == 0.0 { 0.0 } else { 0.02 }
    checks.push(("a change at {at}", (chance - exact[at]).abs() <= tolerance))
  }

  checks
}

fn far_apart(start: Start) -> List<(Text, Bool)> {
  exposure = List.filled(4, 1e18) + List.filled(12, 1.0)
  found = run(repeated([(0, 4), (20, 6), (40, 6)]), exposure, start)
  [
    ("changes after huge exposures", [4, 10].all(at => found.change_chances()[at] >= 0.95)),
    ("levels after huge exposures", has_levels(found, [(6, 20.0), (15, 40.0)], 1.0)),
  ]
}
