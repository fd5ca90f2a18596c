import ../models/counts { Counts }
import ./exhaustive { EveryRoll, every_segmentation, layout_with, obeys }
import ./prior { PriorWeights }

fn guide_for(layout: Layout) -> Guide {
  fewest = Layout(layout.size, layout.min_length, layout.required.keys())
  model = Counts(List.filled_by(layout.size, at => at * at % 7))
  Guide(model, fewest, PriorWeights(:expected_changes(2.0), fewest))
}

// Returns the exact chance of each move, by trying every series of rolls.
fn proposal_chances(layout: Layout) -> Map<Move, F64> {
  var chances = Map<Move, F64>(), dice = EveryRoll()
  guide = guide_for(layout)
  loop {
    if propose(layout, guide, edit dice) is some(move) {
      chances.get_or_insert(move, 0.0) += dice.chance
    }

    if not dice.advance() { return chances }
  }
}

test "a lone piece can be cut once or twice, wherever the parts are long enough" {
  changes = proposal_chances(Layout(7, 2, [])).keys().map(move => move.change)
  expect changes.filter(change => change is not :recut(_, _))
    == [:add(2), :add(3), :add(4), :add(5), :add_pair(2, 4), :add_pair(3, 5), :add_pair(2, 5)]
  expect changes.count(change => change is :recut(_, _)) == 7
}

test "boundaries with no room to slide can be merged, and a lone one can be split" {
  wedged = proposal_chances(layout_with([0, 7, 14, 21], 7, [])).keys().map(move => move.change)
  expect wedged.has(:recut([7, 14], [10])) and not wedged.any(change => change is :slide(_, _))

  alone = proposal_chances(layout_with([0, 10, 21], 7, [])).keys().map(move => move.change)
  expect alone.has(:recut([10], [7, 14])) and not alone.any(change => change is :add(_))
}

test "nothing is proposed when the rules leave no choice" {
  expect proposal_chances(Layout(9, 2, [3, 6])).is_empty()
}

test "every proposal obeys the rules, is as likely as `log_ways` says, and has a reverse" {
  (size, min_length, required) =
    each<(Int, Int, List<Int>)>((7, 1, []), (8, 1, [3]), (12, 2, [8]), (17, 4, []))
  guide = guide_for(Layout(size, min_length, required))
  proposals = Map.of(every_segmentation(size, min_length, required), edges => {
    (copy edges, proposal_chances(layout_with(edges, min_length, required)))
  })

  for edges, chances in proposals {
    layout = layout_with(edges, min_length, required)
    for move, chance in chances {
      ways = log_ways(move, layout.piece_count(), layout, guide).exp()
      expect (6.0 * chance * ways).is_near(1.0, 1e-12)

      var moved = copy layout
      moved.apply(move)
      expect moved.edges != edges and obeys(moved.edges, size, min_length, required)
      expect proposals.get(moved.edges) is some(back) and back.has(move.reverse())
    }
  }
}

test "each stretch of many pieces is as likely as `stretch_chance` says" {
  required = each<List<Int>>([], [18], [1, 20, 22])
  layout = layout_with(List.filled_by(41, at => at), 1, required)
  var chances = Map<(Int, Int), F64>(), dice = EveryRoll()
  loop {
    if roll_stretch(layout, edit dice) is some(ends) {
      chances.get_or_insert(ends, 0.0) += dice.chance
    }

    if not dice.advance() { break }
  }

  for (first, last), chance in chances {
    fixed_ends = [first, last].count(at => at == 0 or at == 40 or required.has(at))
    expect (stretch_chance(last - first, 40, fixed_ends) / chance).is_near(1.0, 1e-12)
  }
}
