// What the built-in models need of the gamma distribution.

import random { Rng }

// A gamma distribution's log evidence is about `shape * ln(shape)`. Above this shape, rounding that
// to an F64 would shift the odds between segmentations by more than about 1%.
pub const max_shape = 1_000_000_000_000

// For the same reason, this is about the most that a log integral may be.
pub const max_log_integral = 5e13

pub fn is_valid_shape(shape: F64) -> Bool { 0.0 < shape <= F64(max_shape) }

// Returns the log of the integral of `x^(shape - 1) * e^(-rate * x)` over all positive x.
pub fn log_integral(shape: F64, rate: F64) -> F64 { shape.ln_gamma() - shape * rate.ln() }

// Draws from the gamma distribution with rate 1, by Marsaglia and Tsang's method (2000).
pub fn draw(shape: F64, edit rng: Rng) -> F64 {
  require shape > 0.0 and shape.is_finite()

  if shape >= 1.0 { return draw_from_one_up(shape, edit rng) }
  draw_from_one_up(shape + 1.0, edit rng) * (1.0 - rng.float()).pow(1.0 / shape)
}

fn draw_from_one_up(shape: F64, edit rng: Rng) -> F64 {
  d = shape - 1.0 / 3.0
  c = 1.0 / (9.0 * d).sqrt()
  loop {
    x = rng.normal()
    v = (1.0 + c * x).powi(3)
    if v > 0.0 and rng.float().ln() < x * x / 2.0 + d * (1.0 - v + v.ln()) { return d * v }
  }
}
