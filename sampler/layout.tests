test "a new layout has only the required boundaries" {
  expect Layout(10, 2, []).edges == [0, 10]
  expect Layout(10, 2, [7, 2]).edges == [0, 2, 7, 10]
}

test "repeats and the ends of the data add no boundary" {
  expect Layout(10, 2, [10, 4, 0, 4]).edges == [0, 4, 10]
}

test "pieces may be exactly the minimum length" {
  expect Layout(1, 1, []).piece_count() == 1
  expect Layout(9, 3, [3, 6]).piece_count() == 3
}

test "rules that nothing could obey are refused" {
  expect Layout(0, 1, []) fails :no_data
  expect Layout(5, 0, []) fails :bad_min_length(0)
  expect Layout(5, 1, [2, 6]) fails :required_outside_data(6)
  expect Layout(5, 1, [-1]) fails :required_outside_data(-1)
  expect Layout(5, 6, []) fails :piece_too_short(0, 5)
  expect Layout(5, Int.max_value(), []) fails :piece_too_short(0, 5)
  expect Layout(10, 3, [6, 4]) fails :piece_too_short(4, 6)
  expect Layout(10, 3, [8]) fails :piece_too_short(8, 10)
}

test "each move changes only its own boundaries, and its reverse undoes it" {
  var layout = Layout(20, 2, [4])
  moves: List<(Move, List<Int>)> = [
    (Move { index: 1, start: 4, end: 20, change: :add(10) }, [0, 4, 10, 20]),
    (Move { index: 2, start: 10, end: 20, change: :add_pair(13, 15) }, [0, 4, 10, 13, 15, 20]),
    (Move { index: 1, start: 4, end: 13, change: :slide(10, 6) }, [0, 4, 6, 13, 15, 20]),
    (Move { index: 3, start: 13, end: 20, change: :remove(15) }, [0, 4, 6, 13, 20]),
    (Move { index: 1, start: 4, end: 20, change: :remove_pair(6, 13) }, [0, 4, 20]),
    (Move { index: 1, start: 4, end: 20, change: :add(9) }, [0, 4, 9, 20]),
    (Move { index: 1, start: 4, end: 20, change: :recut([9], [7, 10, 12]) }, [0, 4, 7, 10, 12, 20]),
    (Move { index: 2, start: 7, end: 20, change: :recut([10, 12], [11]) }, [0, 4, 7, 11, 20]),
    (Move { index: 1, start: 4, end: 20, change: :recut([7, 11], []) }, [0, 4, 20]),
  ]

  for (move, edges) in moves {
    before = copy layout.edges
    layout.apply(move)
    expect layout.edges == edges

    var undone = copy layout
    undone.apply(move.reverse())
    expect undone.edges == before
  }
}

test "even cuts start again at each required boundary, and leave no short piece" {
  var layout = Layout(20, each(1, 4), [9])
  layout.cut_every(4)
  expect layout.edges == [0, 4, 9, 13, 20]
}

test "even cuts are never closer than the minimum length" {
  var layout = Layout(20, 6, [])
  layout.cut_every(4)
  expect layout.edges == [0, 6, 12, 20]
}
