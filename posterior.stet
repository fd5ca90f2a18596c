// The samples from one run, and what they say about the series.

import ./curve { CurvePoint }
import ./problem { Problem }
import ./rules { Rules, allowed_edges_obey }
import ./segmentation { Segmentation }
import ./summary { average_level, choose_edges, count_starts, is_ideal }

const usual_coverage = 0.95

pub type Posterior {
  pub readonly size: Size,
  pub readonly samples: List<Segmentation>,
  rules: Rules,
}
  claim @samples.size >= 1 and @rules.gaps.size == @size
  claim every sample in @samples { sample.size() == @size }

// Results are equal if their samples are, however the rules were written.
pub Posterior is Equal {
  fn equals(self, other: Posterior) -> Bool { @samples == other.samples }
}

pub fn from_samples(take rules: Rules, take samples: List<Segmentation>) -> Posterior {
  proved require samples.size >= 1 and every sample in samples { sample.size() == rules.gaps.size }
  claim identical(result.samples, samples) and identical(result.rules, rules)

  Posterior { size: rules.gaps.size, samples, rules }
}

pub data PieceCount { pieces: Int, chance: F64 }

// Returns each number of pieces that was sampled, from fewest to most, with its probability.
pub fn Posterior.piece_counts(self) -> List<PieceCount> {
  claim every i in 1..result.size { result[i - 1].pieces < result[i].pieces }
  claim every sample in @samples {
    any count in result { count.pieces == sample.pieces.size }
  }

  claim every count in result {
    count.chance > 0.0
      and @is_share(count.chance, @samples.count(sample => sample.pieces.size == count.pieces))
  }

  var counts = List<PieceCount>()
  tallies = tally_piece_counts(@samples)
  for pieces, tally in tallies {
    invariant every fewer in 0..pieces {
      tallies[fewer] == 0 or any count in counts { count.pieces == fewer }
    }

    if tally > 0 { counts.push(PieceCount { pieces, chance: @share(tally) }) }
  }

  counts
}

// Returns how many samples have each number of pieces, from 0 to the most that any has.
fn tally_piece_counts(samples: [Segmentation]) -> List<Int> {
  claim every sample in samples {
    sample.pieces.size < result.size and result[sample.pieces.size] > 0
  }

  claim every pieces, tally in result {
    tally == samples.count(sample => sample.pieces.size == pieces)
  }

  most = samples.map(sample => sample.pieces.size).max() else 0
  var tallies = List.filled(most + 1, 0)
  for done, sample in samples {
    invariant every pieces, tally in tallies {
      tally == samples[..done].count(other => other.pieces.size == pieces)
    }

    tallies[sample.pieces.size] += 1
  }

  tallies
}

// Returns, for each position, the probability that a new piece starts there. It's 0 at position 0,
// and 1 at a required boundary.
pub fn Posterior.change_chances(self) -> List<F64> {
  claim result.size == @size
  claim every at, chance in result {
    @is_share(chance, @samples.count(sample => sample.changes_at(at)))
  }

  var tallies = List.filled(@size, 0)
  for done, sample in @samples {
    invariant every at, tally in tallies {
      tally == @samples[..done].count(other => other.changes_at(at))
    }

    tally_changes(sample, edit tallies)
  }

  tallies.map(tally => @share(tally))
}

fn tally_changes(sample: Segmentation, edit tallies: [Int]) {
  proved require tallies.size == sample.size()
  claim every at, tally in tallies { tally == (old tallies)[at] + Int(sample.changes_at(at)) }

  for i in 1..sample.pieces.size {
    invariant every at, tally in tallies {
      tally == (old tallies)[at] + Int(sample.changes_at(at) and at < sample.pieces[i - 1].end)
    }

    tallies[sample.pieces[i].start] += 1
  }
}

// Returns the probability of at least one change from `start` up to but not including `end`. A
// change can be certain even though no single position for it is.
pub fn Posterior.change_chance_between(self, start: Int, end: Int) -> F64 {
  claim @is_share(result, @samples.count(sample => sample.changes_between(start, end)))

  @share(@samples.count(sample => has_change(sample, start, end)))
}

fn has_change(sample: Segmentation, start: Int, end: Int) -> Bool {
  claim result == sample.changes_between(start, end)

  sample.pieces[1..].any(piece => start <= piece.start < end)
}

// Returns the mean level at each position, with a band that holds the level with probability
// `coverage` and leaves equal tails. The band is for the level, and values scatter more widely.
pub fn Posterior.curve(self, coverage: F64 = usual_coverage) -> List<CurvePoint> fails Problem {
  claim succeeds == (0.0 <= coverage <= 1.0)
  claim if succeeds {
    result.size == @size
      and every at, point in result { curve.is_point_at(point, @samples, at, coverage) }
  }

  if not 0.0 <= coverage <= 1.0 { fail :bad_setting("coverage") }
  curve.average(@samples, @size, coverage)
}

// Returns one segmentation that stands for them all, and keeps the same rules as a sample. It has
// the commonest number of pieces, and each boundary is where the samples with that many most often
// have it, if the rules allow. A level is the average of the curve's means over the piece's
// observed positions. It hides how unsure each change is, which `change_chance_between` can tell
// you.
pub fn Posterior.summary(self) -> Segmentation uses nothing {
  claim result.obeys(@size, @rules.gaps.missing, @rules.min_length, @rules.required)
  claim is_commonest_count(result.pieces.size, @samples)
  claim every i, piece in result.pieces {
    count_starts(@samples, result.pieces.size, i, piece.start) > 0
  }

  // It leaves the commonest positions only if they'd break a rule.
  claim every ideal: Segmentation {
    if ideal.pieces.size == result.pieces.size and is_ideal(ideal, @samples, @rules) {
      every i, piece in ideal.pieces { result.pieces[i].start == piece.start }
    }
  }

  edges = choose_edges(@samples, commonest_piece_count(@samples), @rules)
  proof allowed_edges_obey(@rules, edges)
  points = curve.average(@samples, @size, usual_coverage)
  levels =
    List.filled_by(edges.size - 1, i => average_level(points, @rules.gaps, edges[i], edges[i + 1]))
  segmentation.with_levels(edges, levels)
}

// Returns the fewest on a tie.
fn commonest_piece_count(samples: [Segmentation]) -> Int {
  proved require samples.size >= 1
  claim is_commonest_count(result, samples)
    and any sample in samples { sample.pieces.size == result }

  tally_piece_counts(samples).find_max_by(tally => tally) else panic("there's a tally for 0")
}

spec fn is_commonest_count(pieces: Int, samples: [Segmentation]) -> Bool {
  tally = samples.count(sample => sample.pieces.size == pieces)
  every other: Int {
    rival = samples.count(sample => sample.pieces.size == other)
    rival < tally or (rival == tally and pieces <= other)
  }
}

// Returns the largest difference between two runs in the chance of a piece count, or of a change at
// one position. If runs that differ only in their seeds and starts disagree, they need more steps.
pub fn Posterior.disagreement(self, other: Posterior) -> F64 {
  require other.size == @size

  var count_gaps = Map<Int, F64>(), largest = 0.0
  for count in @piece_counts() { count_gaps[count.pieces] = count.chance }
  for count in other.piece_counts() { count_gaps.get_or_insert(count.pieces, 0.0) -= count.chance }
  for _, gap in count_gaps { largest = max(largest, gap.abs()) }

  theirs = other.change_chances()
  for at, chance in @change_chances() { largest = max(largest, (chance - theirs[at]).abs()) }
  largest
}

fn Posterior.share(self, tally: Int) -> F64 {
  proved require 0 <= tally <= @samples.size
  claim @is_share(result, tally)

  F64(tally) / F64(@samples.size)
}

// Whether the chance is this many samples' share of them all, with none exactly 0 and all
// exactly 1.
pub spec fn Posterior.is_share(self, chance: F64, tally: Int) -> Bool {
  0 <= tally <= @samples.size
    and chance == F64(tally) / F64(@samples.size)
    and 0.0 <= chance <= 1.0
    and (chance == 0.0) == (tally == 0)
    and (chance == 1.0) == (tally == @samples.size)
}
