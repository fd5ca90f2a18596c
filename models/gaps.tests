test "missing positions may come in any order, and repeat" {
  gaps = Gaps(6, each<List<Int>>([0, 2, 3], [3, 0, 2, 3]))
  expect List.filled_by(7, at => gaps.observed_before(at)) == [0, 0, 1, 1, 1, 2, 3]
}

test "a mark outside the series is refused, and so is a series with nothing observed" {
  outside = each(3, -1, Int.min_value(), Int.max_value())
  expect Gaps(3, [1, outside]) fails :missing_outside_data(at) and at == outside
  expect Gaps(3, [2, 0, 1]) fails :no_data
  expect Gaps(0, []) fails :no_data
}
