import ./sampler/exhaustive { every_segmentation, obeys }

type Edge = Int where 0 <= it <= 7
type Position = Int where 0 <= it < 7
type Required = List<Edge> where it.size <= 3
type Marks = List<Position> where it.size <= 4

test "the rules allow just the segmentations that obey them" (required: Required, missing: Marks) {
  min_length = each(1, 2, 3)
  rules = Rules(Gaps(7, missing), min_length, required)
  for edges in every_segmentation(7, 1, []) {
    expect rules.allow(edges) == obeys(edges, 7, min_length, required, missing)
  }
}

test "edges that repeat or go back aren't allowed" {
  expect not Rules(Gaps(7, []), 1, []).allow(each([0, 3, 3, 7], [0, 4, 3, 7]))
}
