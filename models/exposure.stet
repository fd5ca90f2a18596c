// How much each count was exposed to its piece's rate, in the caller's units.

import ../problem { Problem }
import ./gamma
import ./sum_tree { SumTree }

pub type Exposure {
  // A missing position has 0.
  pub readonly sums: SumTree,
  // The largest count per unit, or one over the largest exposure if every count is 0.
  pub readonly largest_rate: F64,
  // The least exposure that isn't 0.
  least: F64,
}

// Returns the positions where the count and the exposure are both 0.
pub fn unexposed(counts: [Int], given: [F64]) -> List<Int> {
  require given.size == counts.size
  claim every at: Int {
    result.has(at) == (0 <= at < counts.size and counts[at] == 0 and given[at] == 0.0)
  }

  List.filled_by(counts.size, at => at).filter(at => counts[at] == 0 and given[at] == 0.0)
}

pub fn Exposure.new(counts: [Int], given: [F64]) -> Exposure fails Problem {
  require given.size == counts.size
  claim succeeds == every at, amount in given {
    (counts[at] == 0 and amount == 0.0) or 0.0 < amount < F64.infinity()
  }

  claim if fails reason { reason is :bad_exposure(_) | :count_without_exposure(_) }
  claim if succeeds {
    result.sums.size() == given.size
      and every at, amount in given { identical(result.sums.value_at(at), amount) }
  }

  var least = F64.infinity(), most = 0.0, largest_rate = 0.0
  for at, amount in given {
    if not 0.0 <= amount < F64.infinity() { fail :bad_exposure(at) }
    if amount == 0.0 {
      if counts[at] == 0 { continue }
      fail :count_without_exposure(at)
    }

    (least, most) = (min(least, amount), max(most, amount))
    largest_rate = max(largest_rate, F64(counts[at]) / amount)
  }

  Exposure {
    sums: SumTree(given),
    largest_rate: if largest_rate > 0.0 { largest_rate } else { 1.0 / most },
    least,
  }
}

// A gamma draw is never this many times one more than its shape.
const room_for_draws = 1000.0

// Returns the factor that takes every piece's gamma rate as near to 1 as they can all be. A shape
// multiplies that rate's log, so otherwise the evidence would lose more digits in some units than
// in others. `largest_shape` is that of the whole series.
pub fn Exposure.scale(self, prior_rate: F64, largest_shape: F64) -> F64 fails Problem {
  claim if fails reason { reason is :exposures_too_extreme }

  (lowest, highest) = (prior_rate + @least, prior_rate + @sums.between(0, @sums.size()))
  scale = 1.0 / (lowest.sqrt() * highest.sqrt())
  has_finite_levels = (room_for_draws * (1.0 + largest_shape) / lowest).is_finite()
  has_sound_odds = prior_rate * scale >= F64.smallest_normal()
    and largest_shape * (highest * scale).ln() <= gamma.max_log_integral
  if not (has_finite_levels and has_sound_odds) { fail :exposures_too_extreme }
  scale
}
