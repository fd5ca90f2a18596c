// Samples the ways to cut a series into pieces when the number of pieces is unknown.
//
//     posterior = changepoints.sample(changepoints.Counts([4, 5, 4, 6, 0, 1, 0, 0]), min_length: 2)
//
// Positions count from 0. A boundary, or a change, at position i means that a new piece starts with
// value i.

pub module

import random
import ./curve
import ./models/counts
import ./models/gamma
import ./models/gaps { count_observed }
import ./models/measurements
import ./models/model { has_bad_evidence, has_bad_level }
import ./plain
import ./posterior
import ./problem
import ./rules { Rules }
import ./sampler/guide { Guide }
import ./sampler/layout { Layout }
import ./sampler/places { Places, can_be_cut, picks_obey }
import ./sampler/prior { PriorWeights }
import ./segmentation

pub trait Model = model.Model
pub type Counts = counts.Counts
pub type CountPrior = counts.CountPrior
pub type Measurements = measurements.Measurements
pub type MeasurementPrior = measurements.MeasurementPrior
pub type ChangePrior = prior.ChangePrior
pub type Posterior = posterior.Posterior
pub type PieceCount = posterior.PieceCount
pub type CurvePoint = curve.CurvePoint
pub type Segmentation = segmentation.Segmentation
pub type Piece = segmentation.Piece
pub type Problem = problem.Problem

// Where the chain starts. It sheds needless boundaries easily, but from a single piece it can be
// slow to discover that a long series changes all the time, since no one change explains much of
// it. Runs from both starts make a good pair for `Posterior.disagreement`.
pub type Start = many_pieces | fewest_pieces

// Shorter pieces take longer to merge, and pieces of this length soon split if they need to.
const starting_piece_length = 8

pub data Options {
  // Boundaries that every segmentation has to have, in any order.
  required: List<Int> = [],
  prior: ChangePrior = :expected_changes(1.0),
  // How many segmentations to return.
  samples: Int = 1000,
  // The steps that the chain takes for each one. The default is a thirtieth of the observed
  // values, and at least 1,000.
  steps_per_sample: Int? = none,
  // The steps that it takes first, to forget where it started. The default is 200 times the default
  // for `steps_per_sample`.
  burn_in: Int? = none,
  start: Start = :many_pieces,
  // The same seed gives the same samples.
  seed: Int = 0,
}

// Runs the chain on a series, and returns segmentations whose pieces have at least `min_length`
// observed values each.
pub fn sample<M: Model>(series: M, min_length: Int, options: Options = Options {}) -> Posterior
    fails Problem {
  claim if succeeds {
    result.samples.size == options.samples and result.size == series.size()
  }

  spec missing = series.marked_missing()
  claim if succeeds {
    every drawn in result.samples {
      drawn.obeys(result.size, missing, min_length, options.required)
    }
  }

  claim if succeeds {
    if result.summary() returns chosen {
      chosen.obeys(result.size, missing, min_length, options.required)
    }
  }

  // A required boundary is certain, and there's never a change where a piece would be too short.
  claim if succeeds {
    every at, chance in result.change_chances() {
      (if at > 0 and options.required.has(at) { chance == 1.0 })
        and if at < min_length or at > result.size - min_length { chance == 0.0 }
    }
  }

  claim if succeeds {
    every at, chance in result.change_chances() {
      chance == 0.0
        or min_length
          <= count_observed(missing, at)
          <= count_observed(missing, result.size) - min_length
    }
  }

  // A valid request fails only if the model gives a number that isn't finite, and any other fails.
  claim if options.are_valid(series.size(), missing, min_length) {
    if fails reason {
      has_bad_evidence(series, reason) or has_bad_level(series, reason)
    }
  } else {
    fails
  }

  // Every option is used as it was given.
  claim same as plain.sample

  places = Places(series.size(), series.marked_missing(), min_length, options.required)
  var state = copy places.fewest
  weights = PriorWeights(options.prior, state, places.open_missing())
  Schedule { burn_in, steps_per_sample } = options.schedule(state.size)
  guide = places.guide(series, weights)
  var rng = random.new(options.seed), samples = List<Segmentation>()
  if options.start is :many_pieces { state.cut_every(starting_piece_length) }
  advance(edit state, burn_in, series, places, weights, guide, edit rng)
  for i in 0..options.samples {
    invariant state.has_rules_of(places.fewest) and samples.size == i
    invariant every drawn in samples {
      drawn.obeys(places.gaps.size, missing, min_length, options.required)
    }

    advance(edit state, steps_per_sample, series, places, weights, guide, edit rng)
    positions = places.pick(state, edit rng)
    next = segmentation.draw(positions, series, edit rng)

    // The layout keeps the rules among the observed values, so its picks keep them in the series.
    prove next.obeys(places.gaps.size, missing, min_length, options.required) by {
      picks_obey(places, state, positions, missing, options.required)
    }

    samples.push(next)
  }

  prove every drawn in samples {
    every piece in drawn.pieces {
      piece.start == 0
        or min_length
          <= count_observed(missing, piece.start)
          <= count_observed(missing, places.gaps.size) - min_length
    }
  }

  posterior.from_samples(Rules(places.into_gaps(), min_length, options.required), samples)
}

spec fn Options.are_valid(self, size: Int, missing: [Int], min_length: Int) -> Bool {
  can_be_cut(size, missing, min_length, @required)
    and @samples >= 1
    and (@steps_per_sample is none or (@steps_per_sample is some(steps) and steps >= 1))
    and (@burn_in is none or (@burn_in is some(steps) and steps >= 0))
    and match @prior {
      :expected_changes(mean) => 0.0 < mean < F64.infinity()
      :change_chance(chance) => 0.0 < chance < 1.0
    }
}

// Draws from the gamma distribution, which the `draw_level` of many models needs.
pub fn draw_gamma(shape: F64, rate: F64, edit rng: random.Rng) -> F64 {
  require shape > 0.0 and shape.is_finite(), rate > 0.0

  gamma.draw(shape, edit rng) / rate
}

fn advance<M: Model>(
  edit state: Layout,
  steps: Int,
  series: M,
  places: Places,
  weights: PriorWeights,
  guide: Guide,
  edit rng: random.Rng,
) {
  claim state.has_rules_of(old state)
  claim if fails reason { has_bad_evidence(series, reason) }

  for _ in 0..steps {
    _ = places.step(edit state, series, weights, guide, edit rng)
  }
}

data Schedule { burn_in: Int, steps_per_sample: Int }

fn Options.schedule(self, size: Size) -> Schedule fails Problem {
  usual_steps = max(size / 30, 1000)
  steps_per_sample = @steps_per_sample else usual_steps
  burn_in = @burn_in else (200 * usual_steps)
  if @samples < 1 { fail :bad_setting("samples") }
  if steps_per_sample < 1 { fail :bad_setting("steps_per_sample") }
  if burn_in < 0 { fail :bad_setting("burn_in") }
  Schedule { burn_in, steps_per_sample }
}
