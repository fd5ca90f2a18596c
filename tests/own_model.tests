// Uses the package from outside, with the model that README.md shows.

import changepoints { Model, Options, Start, draw_gamma }
import math
import random { Rng }

// Exponential waits between events. A piece's rate has a gamma prior with shape 1 and rate 1.
data Waits { hours: List<F64> }

fn Waits.posterior(self, start: Int, end: Int) -> (F64, F64) {
  (1.0 + F64(end - start), 1.0 + math.sum(@hours[start..end]))
}

Waits is Model {
  fn size(self) -> Size { @hours.size }

  fn log_evidence(self, start: Int, end: Int) -> F64 {
    (shape, rate) = @posterior(start, end)
    shape.ln_gamma() - shape * rate.ln()
  }

  fn draw_level(self, start: Int, end: Int, edit rng: Rng) -> F64 {
    (shape, rate) = @posterior(start, end)
    draw_gamma(shape, rate, edit rng)
  }
}

test "a caller's own model finds its change, and its rates" {
  waits = Waits { hours: List.filled(30, 4.0) + List.filled(30, 0.1) }
  found =
    changepoints.sample(waits, 5, changepoints.Options { steps_per_sample: 50, burn_in: 1000 })
  expect found.change_chances()[30] > 0.8

  // A rate of 31 / 121 has a standard deviation of 0.046.
  early = found.curve()[15]
  expect early.mean.is_near(31.0 / 121.0, 0.02) and (early.high - early.low).is_near(0.19, 0.04)
}

// Readings with a noise of 1, whose levels have a normal prior of 15 ± 10. A NaN is an outage.
data Sensor { readings: List<F64> }

fn Sensor.is_missing(self, at: Int) -> Bool { @readings[at].is_nan() }

// Returns the level's precision, and that times its mean. The tests' minimum length is 5.
fn Sensor.posterior(self, start: Int, end: Int) -> (F64, F64) {
  observed = @readings[start..end].filter(reading => not reading.is_nan())
  if observed.size < 5 { panic("asked about too short a piece") }
  (0.01 + F64(observed.size), math.sum_of(observed, reading => reading - 15.0))
}

Sensor is Model {
  fn size(self) -> Size { @readings.size }

  fn marked_missing(self) -> List<Int> {
    List.filled_by(@readings.size, at => at).filter(at => @is_missing(at))
  }

  fn log_evidence(self, start: Int, end: Int) -> F64 {
    (precision, sum) = @posterior(start, end)
    (sum * sum / precision + (0.01 / precision).ln()) / 2.0
  }

  fn draw_level(self, start: Int, end: Int, edit rng: Rng) -> F64 {
    (precision, sum) = @posterior(start, end)
    15.0 + sum / precision + rng.normal() / precision.sqrt()
  }
}

test "a caller's own model shares a change among an outage's positions and the next" {
  readings = List.filled_by(49, at => {
    if at < 20 { F64(9 + at % 2 * 2) } else if at < 29 { F64.nan() } else { F64(21 - at % 2 * 2) }
  })

  options = Options { steps_per_sample: 50, burn_in: 1000, start: each(Start.all) }
  found = changepoints.sample(Sensor { readings }, 5, options)
  expect found.change_chances()[20..30].all(chance => chance.is_near(0.1, 0.04))
  expect found.change_chance_between(20, 30) >= 0.98
  expect found.curve()[24].mean.is_near(15.0, 0.7)

  [before, after] = found.summary().pieces else panic("the summary has two pieces")
  expect 20 <= after.start <= 29
  expect before.level.is_near(10.0, 0.1) and after.level.is_near(20.0, 0.1)
}
