// One segmentation that stands for all of a run's samples.

import ./curve { CurvePoint }
import ./models/gaps { Gaps }
import ./rules { Rules }
import ./segmentation { Segmentation }

// Returns the edges of this many pieces, from the samples that have that many.
pub fn choose_edges(samples: [Segmentation], pieces: Int, rules: Rules) -> List<Int> {
  var edges = List<Int>()
  for index in 0..pieces { edges.push(commonest(tally_starts(samples, pieces, index))) }
  edges.push(rules.gaps.size)

  // Each edge was chosen by itself, so together they can cross, crowd or skip a required boundary.
  if rules.allow(edges) { edges } else { best_allowed_edges(samples, pieces, rules) }
}

// Of the samples with this many pieces, returns how many start piece `index` at each position.
fn tally_starts(samples: [Segmentation], pieces: Int, index: Int) -> Map<Int, Int> {
  var tallies = Map<Int, Int>()
  for sample in samples {
    if sample.pieces.size == pieces { tallies.increment(sample.pieces[index].start) }
  }

  tallies
}

// Returns the earliest of the positions with the highest tally.
fn commonest(tallies: Map<Int, Int>) -> Int {
  var best = 0, highest = 0
  for at, tally in tallies {
    if tally > highest or (tally == highest and at < best) { (best, highest) = (at, tally) }
  }

  best
}

// The best way to the end from an edge at `at`. `matches` adds up the tallies of its edges, and
// `next` is the index of the rest of it among the next edge's ways.
data Way { at: Int, matches: Int, next: Int }

// Returns the edges that match the most sampled ones while keeping the rules, and the earliest on a
// tie. There are always some, since each sample keeps the rules.
//
// It weighs the whole series at once. Mending one edge at a time from the left would let a sharp
// change take the place of a sure but spread out one before it.
fn best_allowed_edges(samples: [Segmentation], pieces: Int, rules: Rules) -> List<Int> {
  var ways = List.filled(pieces + 1, List<Way>())
  ways[pieces].push(Way { at: rules.gaps.size, matches: 0, next: 0 })
  for index in reverse 0..pieces {
    ways[index] = ways_from(tally_starts(samples, pieces, index), ways[index + 1], rules)
  }

  var edges = List<Int>(), chosen = 0
  for choices in ways {
    edges.push(choices[chosen].at)
    chosen = choices[chosen].next
  }

  edges
}

// Returns a way from each of the tallied positions that can lead on to one of the `later` ways.
fn ways_from(tallies: Map<Int, Int>, later: [Way], rules: Rules) -> List<Way> {
  var ways = List<Way>()
  for at, tally in tallies {
    next = later.find_where(way => rules.allow_piece(at, way.at)) else continue
    ways.push(Way { at, matches: tally + later[next].matches, next })
  }

  // The best come first, so the first that's allowed is the one to take.
  ways.sort_by(way => (-way.matches, way.at))
  ways
}

// Returns the plain average of the curve's means over a piece's observed positions.
pub fn average_level(points: [CurvePoint], gaps: Gaps, start: Int, end: Int) -> F64 {
  count = F64(gaps.observed_between(start, end))
  var sum = 0.0, least = F64.infinity(), most = -F64.infinity()
  for at in start..end {
    if gaps.is_missing(at) { continue }
    mean = points[at].mean
    sum += mean / count  // Finite means can be too large to add up first.
    if mean < least { least = mean }
    if mean > most { most = mean }
  }

  // Rounding can carry the sum just past the means, and so past the largest finite number.
  sum.clamp(least, most)
}
