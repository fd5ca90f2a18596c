// Laws about several calls. This file is only here for its proofs, and users can't import it.

import random { Rng }
import ./models/counts { CountPrior, Counts }
import ./models/measurements { MeasurementPrior, Measurements }
import ./models/model { Model }
import ./problem { Problem }
import ./sampler/chain { step }
import ./sampler/dice { Dice }
import ./sampler/guide { Guide }
import ./sampler/layout { Layout }
import ./sampler/move { Move }
import ./sampler/prior { PriorWeights }
import ./sampler/proposal { next_proposal }
import ./segmentation { Segmentation }

// No value is left out of a segmentation, or is in two of its pieces.
pub proof fn covers_exactly_once(drawn: Segmentation, at: Int) {
  claim drawn.pieces.count(piece => piece.start <= at < piece.end)
    == if 0 <= at < drawn.size() { 1 } else { 0 }
}

// Whatever is stored at the marked positions, the caller gets the same model or the same refusal.
pub proof fn marked_readings_are_ignored(
  a: [F64],
  b: [F64],
  prior: MeasurementPrior,
  missing: [Int],
) {
  require agree(a, b, missing)
  claim identical(from_readings(a, prior, missing), from_readings(b, prior, missing))
}

pub proof fn marked_counts_are_ignored(
  a: [Int],
  b: [Int],
  prior: CountPrior,
  missing: [Int],
  exposures: (List<F64>, List<F64>)?,
) {
  require agree(a, b, missing),
    if exposures is some((for_a, for_b)) { agree(for_a, for_b, missing) }
  claim identical(
    from_counts(a, prior, missing, exposures.map(both => both.0)),
    from_counts(b, prior, missing, exposures.map(both => both.1)),
  )
}

spec fn agree<T: Exact>(a: [T], b: [T], missing: [Int]) -> Bool {
  a.size == b.size and every at in 0..a.size { missing.has(at) or identical(a[at], b[at]) }
}

type Answer<M> = accepted(M) | refused(Problem)

fn from_readings(values: [F64], prior: MeasurementPrior, missing: [Int]) -> Answer<Measurements> {
  :accepted(Measurements(values, prior, missing) catch e { return :refused(e) })
}

fn from_counts(
  counts: [Int],
  prior: CountPrior,
  missing: [Int],
  exposure: [F64]?,
) -> Answer<Counts> {
  :accepted(Counts(counts, prior, missing, exposure) catch e { return :refused(e) })
}

pub fn reverse_undoes_move(edit layout: Layout, move: Move) {
  proved require layout.allows(move)
  claim layout.edges == old layout.edges

  layout.apply(move)
  layout.apply(move.reverse())
}

// After any move that the rules allow, there are rolls for which the sampler proposes its reverse.
pub fn reverse_can_be_proposed(edit layout: Layout, guide: Guide, move: Move) -> Move? {
  proved require layout.allows(move), guide.size == layout.size
  claim result == move.reverse()
  claim never panics

  layout.apply(move)
  propose_on_purpose(layout, guide, move.reverse())
}

// Whatever a step does, the chain either stays where it was or is one proposal away from there.
pub fn step_and_go_back<M: Model>(
  edit layout: Layout,
  series: M,
  weights: PriorWeights,
  guide: Guide,
  edit rng: Rng,
) {
  claim layout.edges == old layout.edges

  :accepted(move) = step(edit layout, series, weights, guide, edit rng) else return
  if propose_on_purpose(layout, guide, move.reverse()) is some(back) { layout.apply(back) }
}

// After a step of the real chain, there are rolls for which the next step proposes its reverse.
pub fn next_step_can_go_back<M: Model>(
  edit layout: Layout,
  series: M,
  weights: PriorWeights,
  guide: Guide,
  edit rng: Rng,
) -> Bool {
  claim if succeeds { result }

  :accepted(move) = step(edit layout, series, weights, guide, edit rng) else return true
  back = move.reverse()
  var dice = dice_for(back, layout)
  _ = propose_on_purpose(layout, guide, back)
  step(edit layout, series, weights, guide, edit dice).proposal() == back
}

// Every move that the rules allow can be proposed.
pub fn propose_on_purpose(layout: Layout, guide: Guide, move: Move) -> Move? {
  proved require layout.allows(move)
  claim result == move

  proposed = next_proposal(layout, guide, dice_for(move, layout))
  prove if move.change is :recut(from, to) {
    proposed is some(same)
      and same.change is :recut(taken, placed)
      and taken == from
      and placed == to
  }

  proposed
}

fn dice_for(move: Move, layout: Layout) -> LoadedDice {
  LoadedDice { faces: faces_for(move, layout.min_length) }
}

fn faces_for(move: Move, min_length: Int) -> List<Int> {
  Move { index, start, end, change } = move
  match change {
    :add(at) => [0, index, at - start - min_length]
    :remove(_) => [1, index]
    :slide(from, to) => {
      [octave, offset] = faces_for_distance((to - from).abs())
      [2, index, Int(to > from), octave, offset]
    }
    :add_pair(first, second) => {
      [octave, offset] = faces_for_distance(second - first - min_length + 1)
      [3, index, octave, offset, first - start - min_length]
    }
    :remove_pair(_, _) => [4, index]
    :recut(from, to) => {
      [octave, offset] = faces_for_distance(from.size + 1)
      [5, octave, offset, 0, index, 0, 0].list() + to.map(at => end - min_length + 1 - at) + [0]
    }
  }
}

fn faces_for_distance(distance: Int) -> [Int; 2] {
  octave = distance.bit_width() - 1
  [octave, distance - (1 << octave)]
}

// These dice show the faces that they're given, but never one that fair dice couldn't show.
type LoadedDice { faces: List<Int> }

LoadedDice is Dice {
  spec fn loaded(self) -> [Int] { @faces }

  fn roll(edit self, sides: Int) -> Int {
    face = @faces.first() else return 0
    @faces.remove(0)
    if 0 <= face < sides { face } else { 0 }
  }

  fn flip(edit self, probability: F64) -> Bool { probability > 0.0 }
}
