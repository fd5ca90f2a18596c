// Laws about several calls. This file is only here for its proofs, and users can't import it.

import random { Rng }
import ./models/model { Model }
import ./sampler/chain { step }
import ./sampler/dice { Dice }
import ./sampler/layout { Layout }
import ./sampler/move { Move }
import ./sampler/prior { PriorWeights }
import ./sampler/proposal { propose }
import ./segmentation { Segmentation }

// No value is left out of a segmentation, or is in two of its pieces.
pub proof fn covers_exactly_once(drawn: Segmentation, at: Int) {
  claim drawn.pieces.count(piece => piece.start <= at < piece.end)
    == if 0 <= at < drawn.size() { 1 } else { 0 }
}

pub fn reverse_undoes_move(edit layout: Layout, move: Move) {
  proved require layout.allows(move)
  claim layout.edges == old layout.edges

  layout.apply(move)
  layout.apply(move.reverse())
}

// After any move that the rules allow, there are rolls for which the sampler proposes its reverse.
pub fn reverse_can_be_proposed(edit layout: Layout, move: Move) -> Move? {
  proved require layout.allows(move)
  claim result == move.reverse()
  claim never panics

  layout.apply(move)
  propose_on_purpose(layout, move.reverse())
}

// Whatever a step does, the chain either stays where it was or is one proposal away from there.
pub fn step_and_go_back<M: Model>(
  edit layout: Layout,
  series: M,
  weights: PriorWeights,
  edit rng: Rng,
) {
  claim layout.edges == old layout.edges

  :accepted(move) = step(edit layout, series, weights, edit rng) else return
  if propose_on_purpose(layout, move.reverse()) is some(back) { layout.apply(back) }
}

// Every move that the rules allow can be proposed.
pub fn propose_on_purpose(layout: Layout, move: Move) -> Move? {
  proved require layout.allows(move)
  claim result == move

  var dice = LoadedDice { faces: faces_for(move, layout.min_length), used: 0 }
  proposed = propose(layout, edit dice)
  prove if move.change is :recut(from, to) {
    proposed is some(same)
      and same.change is :recut(taken, placed)
      and taken == from
      and placed == to
  }

  proposed
}

fn faces_for(move: Move, min_length: Int) -> List<Int> {
  Move { index, start, change, .. } = move
  match change {
    :add(at) => [0, index, at - start - min_length]
    :remove(_) => [1, index]
    :slide(from, to) => {
      [octave, offset] = faces_for_distance((to - from).abs())
      [2, index, Int(to > from), octave, offset]
    }
    :add_pair(first, second) => {
      [octave, offset] = faces_for_distance(second - first - min_length + 1)
      [3, index, octave, offset, first - start - min_length]
    }
    :remove_pair(_, _) => [4, index]
    :recut(from, to) => {
      lowest = max(from[0] - min_length, start + min_length)
      var faces: List<Int> = [4 + from.size, index, to.size - 1, to[0] - lowest]
      if to.size >= 2 {
        faces.extend(faces_for_distance(to[1] - to[0] - min_length + 1))
      }

      if to.size >= 3 {
        faces.extend(faces_for_distance(to[2] - to[1] - min_length + 1))
      }

      faces
    }
  }
}

fn faces_for_distance(distance: Int) -> [Int; 2] {
  octave = distance.bit_width() - 1
  [octave, distance - (1 << octave)]
}

// These dice show the faces that they're given, but never one that fair dice couldn't show.
type LoadedDice { faces: List<Int>, used: Int }

LoadedDice is Dice {
  fn roll(edit self, sides: Int) -> Int {
    @used += 1
    if @faces.get(@used - 1) is some(face) and 0 <= face < sides { face } else { 0 }
  }

  fn flip(edit self, _probability: F64) -> Bool { true }
}
