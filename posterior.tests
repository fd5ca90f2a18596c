import random
import ./models/counts { Counts }
import ./sampler/layout { Layout }

// Returns a posterior for six values, whose samples have these boundaries.
fn posterior_with(boundaries: [List<Int>]) -> Posterior {
  var rng = random.new(0)
  model = Counts([1, 2, 3, 4, 5, 6])
  from_samples(6, boundaries.map(cuts => segmentation.draw(Layout(6, 1, cuts), model, edit rng)))
}

test "piece counts are listed in order, with their shares of the samples" {
  counts_seen = posterior_with([[1, 2, 5], [], [3], [2]]).piece_counts()
  expect counts_seen.map(count => (count.pieces, count.chance)) == [(1, 0.25), (2, 0.5), (4, 0.25)]
}

test "a change's chance is at the first position of the new piece" {
  expect posterior_with([[1, 2, 5], [], [3], [2]]).change_chances()
    == [0.0, 0.25, 0.5, 0.25, 0.0, 0.25]
}

test "a range counts each sample once, and the ends of the data aren't changes" {
  found = posterior_with([[1, 2, 5], [], [3], [2]])
  expect found.change_chance_between(1, 3) == 0.5
  expect found.change_chance_between(3, 4) == 0.25
  expect found.change_chance_between(-10, 10) == 0.75
  expect found.change_chance_between(0, 1) == 0.0
  expect found.change_chance_between(3, 3) == 0.0
}

test "runs can disagree on where the changes are, or on how many" {
  apart = posterior_with([[2], [4]])
  expect apart.disagreement(posterior_with([[4], [2], [2], [4]])) == 0.0
  expect apart.disagreement(posterior_with([[2], [3]])) == 0.5
  expect apart.disagreement(posterior_with([[2, 4], []])) == 1.0
  expect posterior_with([[2, 4], []]).disagreement(apart) == 1.0
}
