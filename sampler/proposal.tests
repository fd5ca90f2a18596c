import ./exhaustive { EveryRoll, every_segmentation, layout_with, obeys }

// Returns the exact chance of each move, by trying every series of rolls.
fn proposal_chances(layout: Layout) -> Map<Move, F64> {
  var chances = Map<Move, F64>(), dice = EveryRoll()
  loop {
    if propose(layout, edit dice) is some(move) { chances.get_or_insert(move, 0.0) += dice.chance }
    if not dice.advance() { return chances }
  }
}

test "a lone piece can be cut once or twice, wherever the parts are long enough" {
  changes = proposal_chances(Layout(7, 2, [])).keys().map(move => move.change)
  expect changes
    == [:add(2), :add(3), :add(4), :add(5), :add_pair(2, 4), :add_pair(3, 5), :add_pair(2, 5)]
}

test "boundaries with no room to slide can be merged, and a lone one can be split" {
  wedged = proposal_chances(layout_with([0, 7, 14, 21], 7, [])).keys().map(move => move.change)
  expect wedged.has(:recut([7, 14], [10])) and not wedged.any(change => change is :slide(_, _))

  alone = proposal_chances(layout_with([0, 10, 21], 7, [])).keys().map(move => move.change)
  expect alone.has(:recut([10], [7, 14])) and not alone.any(change => change is :add(_))
}

test "nothing is proposed when the rules leave no choice" {
  expect proposal_chances(Layout(9, 2, [3, 6])).is_empty()
}

test "every proposal obeys the rules, is as likely as `ways` says, and has a reverse" {
  (size, min_length, required) =
    each<(Int, Int, List<Int>)>((7, 1, []), (8, 1, [3]), (12, 2, [8]), (17, 4, []))
  for edges in every_segmentation(size, min_length, required) {
    layout = layout_with(edges, min_length, required)
    for move, chance in proposal_chances(layout) {
      expect (8.0 * chance * ways(move, layout.piece_count(), min_length)).is_near(1.0, 1e-12)

      var moved = copy layout
      moved.apply(move)
      expect moved.edges != edges and obeys(moved.edges, size, min_length, required)
      expect proposal_chances(moved).has(move.reverse())
    }
  }
}
