// The samples from one run, and what they say about the series.

import ./curve { CurvePoint }
import ./problem { Problem }
import ./segmentation { Segmentation }

pub type Posterior { pub readonly size: Size, pub readonly samples: List<Segmentation> }
  claim @samples.size >= 1
  claim every sample in @samples { sample.size() == @size }

pub fn from_samples(size: Size, take samples: List<Segmentation>) -> Posterior {
  proved require samples.size >= 1 and every sample in samples { sample.size() == size }

  Posterior { size, samples }
}

pub data PieceCount { pieces: Int, chance: F64 }

// Returns each number of pieces that was sampled, from fewest to most, with its probability.
pub fn Posterior.piece_counts(self) -> List<PieceCount> {
  sizes = @samples.map(sample => sample.pieces.size).sorted()
  sizes
    .chunks_by(pieces => pieces)
    .map(run => PieceCount { pieces: run[0], chance: @share(run.size) })
}

// Returns, for each position, the probability that a new piece starts there. It's 0 at position 0,
// and 1 at a required boundary.
pub fn Posterior.change_chances(self) -> List<F64> {
  var tallies = List.filled(@size, 0)
  for sample in @samples {
    for piece in sample.pieces[1..] { tallies[piece.start] += 1 }
  }

  tallies.map(tally => @share(tally))
}

// Returns the probability of at least one change from `start` up to but not including `end`. A
// change can be certain even though no single position for it is.
pub fn Posterior.change_chance_between(self, start: Int, end: Int) -> F64 {
  @share(@samples.count(sample => sample.pieces[1..].any(piece => start <= piece.start < end)))
}

// Returns the mean level at each position, with a band that holds the level with probability
// `coverage` and leaves equal tails. The band is for the level, and values scatter more widely.
pub fn Posterior.curve(self, coverage: F64 = 0.95) -> List<CurvePoint> fails Problem {
  if not 0.0 <= coverage <= 1.0 { fail :bad_setting("coverage") }
  curve.average(@samples, @size, coverage)
}

// Returns the largest difference between two runs in the chance of a piece count, or of a change at
// one position. If runs that differ only in their seeds and starts disagree, they need more steps.
pub fn Posterior.disagreement(self, other: Posterior) -> F64 {
  require other.size == @size

  var count_gaps = Map<Int, F64>(), largest = 0.0
  for count in @piece_counts() { count_gaps[count.pieces] = count.chance }
  for count in other.piece_counts() { count_gaps.get_or_insert(count.pieces, 0.0) -= count.chance }
  for _, gap in count_gaps { largest = max(largest, gap.abs()) }

  theirs = other.change_chances()
  for at, chance in @change_chances() { largest = max(largest, (chance - theirs[at]).abs()) }
  largest
}

fn Posterior.share(self, tally: Int) -> F64 { F64(tally) / F64(@samples.size) }
