// One Metropolis-Hastings step. The pieces' own parameters are integrated out by the model, so the
// chain's whole state is a layout.

import ../models/model { Model, finite_log_evidence, has_bad_evidence }
import ../problem { Problem }
import ./dice { Dice }
import ./guide { Guide }
import ./layout { Layout }
import ./move { Move }
import ./prior { PriorWeights }
import ./proposal { log_ways, next_proposal, propose }

pub type Outcome = nothing_proposed | rejected(Move) | accepted(Move)

pub fn Outcome.proposal(self) -> Move? {
  match self {
    :nothing_proposed => none
    :rejected(move) | :accepted(move) => move
  }
}

pub fn step<M: Model, D: Dice + Copy>(
  edit layout: Layout,
  model: M,
  prior: PriorWeights,
  guide: Guide,
  edit dice: D,
) -> Outcome fails Problem {
  claim layout.has_rules_of(old layout)
  claim if fails reason { has_bad_evidence(model, reason) }

  // Only an accepted move changes the layout, and the rules then allow its reverse.
  claim if succeeds and result is :accepted(move) {
    (old layout).allows(move) and layout.allows(move.reverse())
  } else {
    identical(layout, old layout)
  }

  // It weighs whatever the dice propose, and sets no move aside.
  claim if succeeds {
    result.proposal() == next_proposal(old layout, guide, old dice)
  }

  move = propose(layout, guide, edit dice) else return :nothing_proposed
  if not dice.flip(acceptance_ratio(layout, move, model, prior, guide)) { return :rejected(move) }
  layout.apply(move)
  :accepted(move)
}

fn acceptance_ratio<M: Model>(
  layout: Layout,
  move: Move,
  model: M,
  prior: PriorWeights,
  guide: Guide,
) -> F64 {
  back = move.reverse()
  before = layout.piece_count()
  after = before + move.pieces_gained()
  log_evidence_ratio = log_evidence_after(move, model) - log_evidence_after(back, model)

  // Hastings' correction: a move that's proposed less often than its reverse is accepted more
  // often.
  correction = log_ways(move, before, layout, guide) - log_ways(back, after, layout, guide)
  (log_evidence_ratio + prior.log_ratio(before, after) + correction).exp()
}

// Returns the log evidence of the pieces that the move leaves between its start and its end.
fn log_evidence_after<M: Model>(move: Move, model: M) -> F64 {
  Move { start, end, change, .. } = move
  match change {
    :remove(_) | :remove_pair(_, _) => finite_log_evidence(model, start, end)
    :add(at) | :slide(_, at) =>
      finite_log_evidence(model, start, at) + finite_log_evidence(model, at, end)
    :add_pair(first, second) => finite_log_evidence(model, start, first)
      + finite_log_evidence(model, first, second)
      + finite_log_evidence(model, second, end)
    :recut(_, to) => {
      var total = finite_log_evidence(model, start, to.first() else end)
      for i, at in to {
        total += finite_log_evidence(model, at, to.get(i + 1) else end)
      }

      total
    }
  }
}
