test "a new layout has only the required boundaries" {
  expect Layout(10, 2, []).edges == [0, 10]
  expect Layout(10, 2, [7, 2]).edges == [0, 2, 7, 10]
}

test "repeats and the ends of the data add no boundary" {
  expect Layout(10, 2, [10, 4, 0, 4]).edges == [0, 4, 10]
}

test "pieces may be exactly the minimum length" {
  expect Layout(1, 1, []).piece_count() == 1
  expect Layout(9, 3, [3, 6]).piece_count() == 3
}

test "rules that nothing could obey are refused" {
  expect Layout(0, 1, []) fails :no_data
  expect Layout(5, 0, []) fails :bad_min_length(0)
  expect Layout(5, 1, [2, 6]) fails :required_outside_data(6)
  expect Layout(5, 1, [-1]) fails :required_outside_data(-1)
  expect Layout(5, 6, []) fails :piece_too_short(0, 5)
  expect Layout(5, Int.max_value(), []) fails :piece_too_short(0, 5)
  expect Layout(10, 3, [6, 4]) fails :piece_too_short(4, 6)
  expect Layout(10, 3, [8]) fails :piece_too_short(8, 10)
}
