import random
import ./models/counts { Counts }
import ./sampler/exhaustive { every_segmentation }

fn samples_with(edges: [List<Int>]) -> List<Segmentation> {
  var rng = random.new(0)
  edges.map(cuts => segmentation.draw(cuts, Counts(List.filled(cuts[cuts.size - 1], 1)), edit rng))
}

// Returns the boundaries that are chosen in 20 positions, for as many pieces as the first sample
// has.
fn chosen(
  boundaries: [List<Int>],
  min_length: Int = 1,
  required: [Int] = [],
  missing: [Int] = [],
) -> List<Int> {
  samples = samples_with(boundaries.map(cuts => [0].list() + cuts + [20]))
  rules = Rules(Gaps(20, missing), min_length, required)
  edges = choose_edges(samples, samples[0].pieces.size, rules)
  copy edges[1..edges.size - 1]
}

test "each boundary is at its own commonest position, though no sample has them all" {
  expect chosen([[4, 11], [4, 12], [5, 14], [6, 14]]) == [4, 14]
}

test "a tie goes to the earliest position" {
  expect chosen([[9], [3], [7], [7], [3], [9], [1]]) == [3]
}

test "samples with another number of pieces have no say" {
  expect chosen([[9], [3, 12], [3, 12], []]) == [9]
}

test "two boundaries aren't put at one position, or out of order" {
  expect chosen([[10, 14], [10, 15], [3, 10], [4, 10], [5, 10]]) == [3, 10]
  expect chosen([[12, 14], [12, 15], [3, 8], [4, 8], [5, 8]]) == [3, 8]
}

test "boundaries keep the minimum length, in observed values" {
  crowded: List<List<Int>> = [[8, 14], [8, 15], [8, 15], [3, 11], [4, 11], [5, 11]]
  expect chosen(crowded, min_length: 3) == [8, 11]
  expect chosen(crowded, min_length: 4) == [8, 15]
  expect chosen(crowded, min_length: 3, missing: [9]) == [8, 15]
}

test "a change in a gap doesn't become a piece with nothing observed" {
  in_gap: List<List<Int>> = [[8, 14], [8, 15], [8, 15], [3, 11], [4, 11], [5, 11]]
  expect chosen(in_gap, missing: [8, 9, 10]) == [8, 15]
}

test "a required boundary is kept, though it's the commonest position of none" {
  around: List<List<Int>> = [[2, 5, 10], [2, 5, 10], [2, 10, 17], [10, 13, 17], [10, 14, 17]]
  expect chosen(around) == [2, 5, 17]
  expect chosen(around, required: [10]) == [2, 5, 10]
}

test "a sharp change doesn't push out a spread one that most samples have before it" {
  expect chosen([[2, 10], [3, 10], [4, 10], [5, 10], [6, 10], [10, 15], [10, 16]]) == [2, 10]
}

test "a clash leaves the other boundaries at their commonest positions" {
  clashing: List<List<Int>> = [
    [1, 10, 14, 17],
    [1, 10, 15, 18],
    [2, 5, 10, 19],
    [3, 6, 10, 19],
    [4, 7, 10, 16],
  ]
  expect chosen(clashing) == [1, 5, 10, 19]
}

type Position = Int where 1 <= it < 10
type FewPositions = List<Position> where it.size <= 2

test "the edges are the best of every segmentation that keeps the rules" (
  required: FewPositions,
  missing: FewPositions,
  seed: Int,
) {
  (min_length, pieces) = (each(1, 2), each(3, 4))
  allowed =
    every_segmentation(10, min_length, required, missing).filter(edges => edges.size == pieces + 1)
  if allowed.is_empty() { return }
  var rng = random.new(seed)
  drawn = List.filled_by(1 + rng.below(8), _ => copy allowed[rng.below(allowed.size)])

  sampled = allowed.filter(edges => tallies_of(edges, drawn).all(tally => tally > 0))
  best = sampled.min_by(edges => (-tallies_of(edges, drawn).sum(), copy edges))
  rules = Rules(Gaps(10, missing), min_length, required)
  expect choose_edges(samples_with(drawn), pieces, rules) == best
}

// Returns, for each edge, how many of the drawn segmentations have that edge there.
fn tallies_of(edges: [Int], drawn: [List<Int>]) -> List<Int> {
  List.filled_by(edges.size, i => drawn.count(other => other[i] == edges[i]))
}

fn average_of(means: [F64], missing: [Int] = []) -> F64 {
  points = means.map(mean => CurvePoint { mean, low: mean, high: mean })
  average_level(points, Gaps(means.size, missing), 0, means.size)
}

test "a level leaves out the means at missing positions" {
  expect average_of([1e20, 1.0, 50.0, 4.0, -7.0], missing: [0, 2, 4]) == 2.5
}

type Level = F64 where it.is_finite()

test "equal means are their own average" (level: Level, copies: u8) {
  expect average_of(List.filled(1 + Int(copies), F64(level))) == level
}

test "means may be as large as finite numbers go" {
  most = F64.max_value()
  expect average_of(List.filled(each(1..30), most)) == most
  expect (average_of([most, most, most, -most]) / most).is_near(0.5, 1e-12)
}
