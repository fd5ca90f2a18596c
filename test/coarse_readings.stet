// Runs a thermometer's whole-degree readings, with its resolution, from both starts.

import changepoints { MeasurementPrior, Measurements, Options, Posterior, Start }
import math

fn main() -> u8 {
  year = steady(365, 5)
  shifted = List.filled_by(365, at => year[at] + if at >= 200 { 1.0 } else { 0.0 })
  noisier = year[..200] + draws(365)[200..].map(x => F64(17 + x % 7))

  var wrong = 0
  for start in Start.all {
    celsius = run(shifted, 1.0, start)
    fahrenheit = run(shifted.map(value => value * 1.8 + 32.0), 1.8, start)
    checks = [
      ("a steady year", is_flat_at(run(year, 1.0, start), 20.0)),
      ("5,000 steady readings", likely_has(run(steady(5000, 5), 1.0, start), pieces: 1)),
      ("rarer flickers", likely_has(run(steady(5000, 1), 1.0, start), pieces: 1)),
      ("a shift", changes_near_200(celsius) and has_levels(celsius, 20.0, 21.0, 0.1)),
      ("a change in the noise", changes_near_200(run(noisier, 1.0, start))),
      ("chances in Fahrenheit", fahrenheit.disagreement(celsius) <= 0.1),
      ("levels in Fahrenheit", has_levels(fahrenheit, 68.0, 69.8, 0.18)),
      ("fifty readings of 20", equal_readings_have_a_band(20.0, start)),
      ("fifty readings of 0", equal_readings_have_a_band(0.0, start)),
      ("exact readings", keeps_its_samples(year, start)),
    ]

    for (name, passed) in checks {
      if passed { continue }
      Console.print("wrong from {start.name}: {name}")
      wrong += 1
    }
  }

  if wrong == 0 { 0 } else { 1 }
}

fn draws(size: Size) -> List<Int> {
  var x = 1
  List.filled_by(size, _ => {
    x = 48271 * x % 2147483647
    x
  })
}

// Returns readings of 20, of which about `percent` in 100 flicker down to 19, and as many up to 21.
fn steady(size: Size, percent: Int) -> List<F64> {
  draws(size).map(x => {
    if x % 100 < percent { 19.0 } else if x % 100 >= 100 - percent { 21.0 } else { 20.0 }
  })
}

fn run(values: [F64], resolution: F64, start: Start) -> Posterior {
  changepoints.sample(Measurements(values, MeasurementPrior { resolution }), 5, Options { start })
}

fn likely_has(found: Posterior, pieces: Int) -> Bool {
  found.piece_counts().any(count => count.pieces == pieces and count.chance >= 0.85)
}

fn is_flat_at(found: Posterior, level: F64) -> Bool {
  likely_has(found, pieces: 1)
    and found.change_chances().all(chance => chance <= 0.1)
    and found.curve().all(point => point.mean.is_near(level, 0.1))
}

fn changes_near_200(found: Posterior) -> Bool {
  likely_has(found, pieces: 2) and found.change_chance_between(195, 206) >= 0.95
}

fn has_levels(found: Posterior, early: F64, late: F64, tolerance: F64) -> Bool {
  curve = found.curve()
  curve[20].mean.is_near(early, tolerance) and curve[345].mean.is_near(late, tolerance)
}

fn equal_readings_have_a_band(reading: F64, start: Start) -> Bool {
  found = run(List.filled(50, reading), 1.0, start)
  band = found.curve()[25]
  likely_has(found, pieces: 1)
    and band.low <= reading <= band.high
    and 0.01 <= band.high - band.low <= 2.0
}

// These totals of the steady year's samples were recorded before there was a `resolution`.
fn keeps_its_samples(year: [F64], start: Start) -> Bool {
  (boundaries, first_levels) = match start {
    :many_pieces => (3_918_148, 20_000.471820484054)
    :fewest_pieces => (3_931_942, 20_001.30368932734)
  }

  samples = changepoints.sample(Measurements(year), 5, Options { start }).samples
  run(year, 0.0, start).samples == samples
    and samples.sum(drawn => drawn.boundaries().sum()) == boundaries
    and math.sum_of(samples, drawn => drawn.pieces[0].level).is_near(first_levels, 1e-6)
}
