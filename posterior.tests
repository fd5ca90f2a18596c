import math
import random
import ./models/counts { Counts }
import ./models/gaps { Gaps }
import ./sampler/layout { Layout }

// Returns a posterior for six values, whose samples have these boundaries.
fn posterior_with(boundaries: [List<Int>]) -> Posterior {
  var rng = random.new(0)
  model = Counts([1, 2, 3, 4, 5, 6])
  from_samples(
    Rules(Gaps(6, []), 1, []),
    boundaries.map(cuts => segmentation.draw(Layout(6, 1, cuts).edges, model, edit rng)),
  )
}

test "piece counts are listed in order, with their shares of the samples" {
  counts_seen = posterior_with([[1, 2, 5], [], [3], [2]]).piece_counts()
  expect counts_seen.map(count => (count.pieces, count.chance)) == [(1, 0.25), (2, 0.5), (4, 0.25)]
}

test "a change's chance is at the first position of the new piece" {
  expect posterior_with([[1, 2, 5], [], [3], [2]]).change_chances()
    == [0.0, 0.25, 0.5, 0.25, 0.0, 0.25]
}

test "a range counts each sample once, and the ends of the data aren't changes" {
  found = posterior_with([[1, 2, 5], [], [3], [2]])
  expect found.change_chance_between(1, 3) == 0.5
  expect found.change_chance_between(3, 4) == 0.25
  expect found.change_chance_between(-10, 10) == 0.75
  expect found.change_chance_between(0, 1) == 0.0
  expect found.change_chance_between(3, 3) == 0.0
}

test "runs can disagree on where the changes are, or on how many" {
  apart = posterior_with([[2], [4]])
  expect apart.disagreement(posterior_with([[4], [2], [2], [4]])) == 0.0
  expect apart.disagreement(posterior_with([[2], [3]])) == 0.5
  expect apart.disagreement(posterior_with([[2, 4], []])) == 1.0
  expect posterior_with([[2, 4], []]).disagreement(apart) == 1.0
}

type Cut = Int where 1 <= it <= 5
type FiveSamples = [List<Cut>; 5]

fn posterior_of(cuts: FiveSamples) -> Posterior {
  posterior_with(cuts.map(boundaries => boundaries.map(at => Int(at))))
}

fn tally_gap(ours: FiveSamples, theirs: FiveSamples, is_counted: fn([Cut]) -> Bool) -> Int {
  (ours.count(cuts => is_counted(cuts)) - theirs.count(cuts => is_counted(cuts))).abs()
}

test "the disagreement is the largest gap in any chance" (ours: FiveSamples, theirs: FiveSamples) {
  var largest = 0
  for n in 0..6 {
    largest = max(largest, tally_gap(ours, theirs, cuts => cuts.any(at => at == n)))
    largest = max(largest, tally_gap(ours, theirs, cuts => Set.of(cuts).size == n))
  }

  expect posterior_of(ours).disagreement(posterior_of(theirs)).is_near(F64(largest) / 5.0, 1e-12)
}

test "the curve is the mean and quantiles of each position's levels" (cuts: FiveSamples) {
  found = posterior_of(cuts)
  (middle_half, whole) = (found.curve(0.5), found.curve(1.0))
  expect middle_half.size == 6
  for at in 0..6 {
    covering =
      found.samples.flat_map(sample => sample.pieces.filter(piece => piece.start <= at < piece.end))
    [a, b, c, d, e] = covering.map(piece => piece.level).sorted() else panic("one piece from each")
    expect middle_half[at].mean.is_near((a + b + c + d + e) / 5.0, 1e-12)
    expect (middle_half[at].low, middle_half[at].high) == (b, d)
    expect (whole[at].low, whole[at].high) == (a, e)
  }
}

test "the summary has the commonest number of pieces, and the fewest on a tie" {
  expect posterior_with([[], [2], [3], [3], [1, 4], [1, 4]]).summary().boundaries() == [3]
  expect posterior_with([[1, 2, 5], [1, 2, 5], [4], [2], []]).summary().boundaries() == [2]
  expect posterior_with([[3], []]).summary().boundaries() == []
}

test "the summary's levels are averages of the curve, which every sample has a part in" (
  cuts: FiveSamples,
) {
  found = posterior_of(cuts)
  points = found.curve()
  for piece in found.summary().pieces {
    total = math.sum_of(points[piece.start..piece.end], point => point.mean)
    expect piece.level.is_near(total / F64(piece.end - piece.start), 1e-12)
  }
}

test "the band holds 95% by default" {
  found = posterior_with([[1, 2, 5], [], [3], [2]])
  expect found.curve() == found.curve(0.95)
}

test "a coverage that isn't a probability is refused" {
  expect posterior_with([[]]).curve(each(-0.1, 95.0, F64.nan())) fails :bad_setting("coverage")
}
