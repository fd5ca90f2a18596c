// One segmentation that stands for all of a run's samples.

import ./curve { CurvePoint }
import ./models/gaps { Gaps }
import ./rules { Rules }
import ./segmentation { Segmentation }

// Returns the edges of this many pieces, from the samples that have that many.
pub fn choose_edges(samples: [Segmentation], pieces: Int, rules: Rules) -> List<Int> {
  proved require any sample in samples { sample.pieces.size == pieces }
  proved require every sample in samples { sample.size() == rules.gaps.size }
  claim are_sampled(result, samples, pieces, rules.gaps.size) and rules.admit_all(result)
  claim every ideal: Segmentation {
    if ideal.pieces.size == pieces and is_ideal(ideal, samples, rules) {
      every i, piece in ideal.pieces { result[i] == piece.start }
    }
  }

  var edges = List<Int>()
  for index in 0..pieces {
    invariant edges.size == index
    invariant every i, at in edges {
      0 <= at <= rules.gaps.size and is_commonest(at, samples, pieces, i)
    }

    edges.push(commonest_start(samples, pieces, index))
  }

  edges.push(rules.gaps.size)

  // Each edge was chosen by itself, so together they can cross, crowd or skip a required boundary.
  if rules.allow(edges) { edges } else { best_allowed_edges(samples, pieces, rules) }
}

// Of the samples with this many pieces, returns how many start piece `index` at each position.
fn tally_starts(samples: [Segmentation], pieces: Int, index: Int) -> Map<Int, Int> {
  proved require 0 <= index < pieces
  claim every at: Int {
    (result.get(at) else 0) == count_starts(samples, pieces, index, at)
  }

  claim every _, tally in result { tally > 0 }

  var tallies = Map<Int, Int>()
  for sample in samples {
    if sample.pieces.size == pieces { tallies.increment(sample.pieces[index].start) }
  }

  tallies
}

// Returns the earliest on a tie.
fn commonest_start(samples: [Segmentation], pieces: Int, index: Int) -> Int {
  proved require 0 <= index < pieces and any sample in samples { sample.pieces.size == pieces }
  claim is_commonest(result, samples, pieces, index)

  tallies = tally_starts(samples, pieces, index)
  prove every sample in samples {
    if sample.pieces.size == pieces {
      count_starts(samples, pieces, index, sample.pieces[index].start) > 0
    }
  }

  var best = 0, highest = 0
  for at, tally in tallies {
    invariant highest == 0 or tallies.get(best) == highest
    invariant every other, count in tallies {
      _rest.has(other) or count < highest or (count == highest and best <= other)
    }

    if tally > highest or (tally == highest and at < best) { (best, highest) = (at, tally) }
  }

  prove highest > 0 and count_starts(samples, pieces, index, best) == highest
  best
}

// The best way to the end from an edge at `at`. `matches` adds up the tallies of its edges, and
// `next` is the index of the rest of it among the next edge's ways.
data Way { at: Int, matches: Int, next: Int }

// Returns the edges that match the most sampled ones while keeping the rules, and the earliest on a
// tie.
//
// It weighs the whole series at once. Mending one edge at a time from the left would let a sharp
// change take the place of a sure but spread out one before it.
fn best_allowed_edges(samples: [Segmentation], pieces: Int, rules: Rules) -> List<Int> {
  proved require pieces >= 1 and every sample in samples { sample.size() == rules.gaps.size }
  claim are_sampled(result, samples, pieces, rules.gaps.size) and rules.admit_all(result)

  var ways = List.filled(pieces + 1, List<Way>())
  ways[pieces].push(Way { at: rules.gaps.size, matches: 0, next: 0 })
  for index in reverse 0..pieces {
    invariant ways.size == pieces + 1 and every way in ways[pieces] { way.at == rules.gaps.size }
    invariant every i in index..pieces {
      every way in ways[i] {
        way.leads_on(ways[i + 1], rules) and count_starts(samples, pieces, i, way.at) > 0
      }
    }

    ways[index] = ways_from(tally_starts(samples, pieces, index), ways[index + 1], rules)
  }

  var edges = List<Int>(), chosen = 0
  for index, choices in ways {
    invariant edges.size == index and rules.admit_all(edges)
    invariant every i, at in edges {
      if i < pieces { count_starts(samples, pieces, i, at) > 0 } else { at == rules.gaps.size }
    }

    invariant if 0 < index <= pieces {
      0 <= chosen < ways[index].size and rules.admit(edges[index - 1], ways[index][chosen].at)
    }

    way = choices.get(chosen) else panic("each sample is a way that keeps the rules")
    edges.push(way.at)
    chosen = way.next
  }

  edges
}

// Returns a way from each of the tallied positions that can lead on to one of the `later` ways.
fn ways_from(tallies: Map<Int, Int>, later: [Way], rules: Rules) -> List<Way> {
  proved require (every at, _ in tallies { 0 <= at <= rules.gaps.size })
    and every way in later { 0 <= way.at <= rules.gaps.size }
  claim every way in result { way.leads_on(later, rules) and tallies.has(way.at) }

  var ways = List<Way>()
  for at, tally in tallies {
    next = later.find_where(way => rules.allow_piece(at, way.at)) else continue
    ways.push(Way { at, matches: tally + later[next].matches, next })
  }

  // The best come first, so the first that's allowed is the one to take.
  ways.sort_by(way => (-way.matches, way.at))
  ways
}

spec fn Way.leads_on(self, later: [Way], rules: Rules) -> Bool {
  0 <= @next < later.size and rules.admit(@at, later[@next].at)
}

// How many of the samples have this many pieces, and start piece `index` at this position.
pub spec fn count_starts(samples: [Segmentation], pieces: Int, index: Int, at: Int) -> Int {
  samples.count(
    sample => 0 <= index < pieces
      and sample.pieces.size == pieces
      and sample.pieces[index].start == at
  )
}

spec fn is_commonest(at: Int, samples: [Segmentation], pieces: Int, index: Int) -> Bool {
  tally = count_starts(samples, pieces, index, at)
  tally > 0 and every other: Int {
    count_starts(samples, pieces, index, other) < tally
      or (count_starts(samples, pieces, index, other) == tally and at <= other)
  }
}

// Whether it keeps the rules, and each of its pieces starts at the commonest position.
pub spec fn is_ideal(ideal: Segmentation, samples: [Segmentation], rules: Rules) -> Bool {
  ideal.obeys(rules.gaps.size, rules.gaps.missing, rules.min_length, rules.required)
    and every i, piece in ideal.pieces { is_commonest(piece.start, samples, ideal.pieces.size, i) }
}

// Whether each edge is where some sample with this many pieces has that edge.
pub spec fn are_sampled(edges: [Int], samples: [Segmentation], pieces: Int, size: Int) -> Bool {
  pieces >= 1
    and edges.size == pieces + 1
    and edges[0] == 0
    and edges[pieces] == size
    and every i in 0..pieces { count_starts(samples, pieces, i, edges[i]) > 0 }
}

// Returns the plain average of the curve's means over a piece's observed positions.
pub fn average_level(points: [CurvePoint], gaps: Gaps, start: Int, end: Int) -> F64 {
  count = F64(gaps.observed_between(start, end))
  var sum = 0.0, least = F64.infinity(), most = -F64.infinity()
  for at in start..end {
    if gaps.is_missing(at) { continue }
    mean = points[at].mean
    sum += mean / count  // Finite means can be too large to add up first.
    if mean < least { least = mean }
    if mean > most { most = mean }
  }

  // Rounding can carry the sum just past the means, and so past the largest finite number.
  sum.clamp(least, most)
}
