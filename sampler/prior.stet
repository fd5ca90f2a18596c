// How likely each segmentation is before the data is seen.

import ../problem { Problem }
import ./layout { Layout }

// A change is a boundary that isn't required, and an open position is one where a lone change would
// obey the rules. Either prior is then restricted to the segmentations that obey them.
pub type ChangePrior =
  // The number of changes is geometric with this mean, and every choice of that many open positions
  // is equally likely. So the more changes the data shows, the less evidence the next one needs.
  | expected_changes(F64)
  // Each open position has this chance of a change, independently of the others.
  | change_chance(F64)

// A prior, applied to one series and its rules.
pub type PriorWeights { prior: ChangePrior, fewest_pieces: Int, open_positions: Int }

// The layout has to have only its required boundaries. It doesn't count missing positions, so
// `open_missing` says how many of those are open too.
pub fn PriorWeights.new(prior: ChangePrior, layout: Layout, open_missing: Size = 0) -> PriorWeights
    fails Problem {
  match prior {
    :expected_changes(mean) => if not (mean > 0.0 and mean.is_finite()) {
      fail :bad_setting("expected_changes")
    }
    :change_chance(chance) => if not 0.0 < chance < 1.0 { fail :bad_setting("change_chance") }
  }

  var open_positions: Int = open_missing
  for i in 1..layout.edges.size {
    open_positions += max(layout.edges[i] - layout.edges[i - 1] - 2 * layout.min_length + 1, 0)
  }

  PriorWeights { prior, fewest_pieces: layout.piece_count(), open_positions }
}

// Returns the log of how much likelier one segmentation with `after` pieces is than one with
// `before` pieces.
pub fn PriorWeights.log_ratio(self, before: Int, after: Int) -> F64 {
  var total = 0.0
  for pieces in min(before, after)..max(before, after) { total += @odds_of_one_more(pieces).ln() }
  if after < before { -total } else { total }
}

// Returns the log odds of one more change, at the possible number of pieces that's nearest to this.
pub fn PriorWeights.log_odds_near(self, pieces: F64) -> F64 {
  if @open_positions == 0 { return 0.0 }  // There can't be any, so the odds don't matter.
  last = @fewest_pieces + @open_positions - 1
  @odds_of_one_more(pieces.round().to_int_clamped(@fewest_pieces, last)).ln()
}

fn PriorWeights.odds_of_one_more(self, pieces: Int) -> F64 {
  changes = pieces - @fewest_pieces
  match @prior {
    :expected_changes(mean) =>
      mean / (1.0 + mean) * F64(changes + 1) / F64(@open_positions - changes)
    :change_chance(chance) => chance / (1.0 - chance)
  }
}
