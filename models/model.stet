import random { Rng }
import ../problem { Problem }

// A series, together with a model for any one piece of it. Pieces are independent of each other. A
// piece holds the values from `start` up to but not including `end`, and has an observed one.
pub trait Model {
  // The number of positions in the series, missing or not.
  size(self) -> Size

  // The positions that have no value, in any order. The two functions below have to skip them, and
  // a piece's evidence mustn't depend on how many of them it has at either end.
  // The name is unusual so that it doesn't clash with a method that a model already has.
  marked_missing(self) -> List<Int> { [] }

  // The log of the probability of the piece's values, averaged over the prior for its parameters.
  // It has to be finite. A term that each value adds whichever piece it's in can be left out.
  log_evidence(self, start: Int, end: Int) -> F64

  // Draws the piece's level, such as its mean or rate, from the posterior given its values.
  draw_level(self, start: Int, end: Int, edit rng: Rng) -> F64
}

// A NaN would reject every move, and an infinity could wall off part of the posterior. Either would
// give a confident wrong answer.
pub fn finite_log_evidence<M: Model>(model: M, start: Int, end: Int) -> F64 {
  value = model.log_evidence(start, end)
  if not value.is_finite() { fail Problem.bad_evidence(start, end) }
  value
}

// Whether the problem names a piece whose evidence really isn't finite.
pub spec fn has_bad_evidence<M: Model>(model: M, problem: Problem) -> Bool {
  problem is :bad_evidence(start, end) and not model.log_evidence(start, end).is_finite()
}

// Whether the problem names a piece for which the model really can draw a level that isn't finite.
pub spec fn has_bad_level<M: Model>(model: M, problem: Problem) -> Bool {
  problem is :bad_level(start, end)
    and any rng: Rng { not next_level(model, start, end, rng).is_finite() }
}

// Returns the level that `rng` would draw next. Claims can't call `draw_level`, since it edits.
fn next_level<M: Model>(model: M, start: Int, end: Int, rng: Rng) -> F64 {
  var spare = copy rng
  model.draw_level(start, end, edit spare)
}
