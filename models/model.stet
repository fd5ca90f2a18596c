import random { Rng }
import ../problem { Problem }

// A series, together with a model for any one piece of it. Pieces are independent of each other. A
// piece holds the values from `start` up to but not including `end`, and is never empty.
pub trait Model {
  // The number of values in the series.
  size(self) -> Size

  // The log of the probability of the piece's values, averaged over the prior for its parameters.
  // It has to be finite. A term that each value adds whichever piece it's in can be left out.
  log_evidence(self, start: Int, end: Int) -> F64

  // Draws the piece's level, such as its mean or rate, from the posterior given its values.
  draw_level(self, start: Int, end: Int, edit rng: Rng) -> F64
}

// A NaN would reject every move, and an infinity could wall off part of the posterior. Either would
// give a confident wrong answer.
pub fn finite_log_evidence<M: Model>(model: M, start: Int, end: Int) -> F64 {
  value = model.log_evidence(start, end)
  if not value.is_finite() { fail Problem.bad_evidence(start, end) }
  value
}
