import ./exhaustive { EveryRoll, every_segmentation, exact_posterior, layout_with }
import ./prior { ChangePrior }

// Ten positions, whose pieces have whatever evidence their first and last observed ones give.
data Patchy { missing: List<Int> }

Patchy is Model {
  fn size(self) -> Size { 10 }
  fn marked_missing(self) -> List<Int> { @missing }

  fn log_evidence(self, start: Int, end: Int) -> F64 {
    observed = List.filled_by(end - start, i => start + i).filter(at => not @missing.has(at))
    2.0 * F64(11 * observed[0] + observed[observed.size - 1]).sin()
  }

  fn draw_level(self, _start: Int, _end: Int, edit _rng: Rng) -> F64 { 0.0 }
}

type Position = Int where 0 <= it < 10
type Missing = List<Position> where it.size <= 9
type Required = List<Position> where it.size <= 2

// The chain's own tests show that it balances for the model and the prior weights that it's given.
test "the chain's layouts, and then their picks, give the exact posterior" (
  missing: Missing,
  drawn: Required,
) {
  (series, min_length) = (Patchy { missing }, each(1, 2))
  required = Set.of(drawn.filter(at => at > 0)).keys()
  prior = each<ChangePrior>(:expected_changes(2.0), :change_chance(0.3))
  exact = exact_posterior(series, min_length, required, prior)
  places = Places(10, missing, min_length, required) catch _ {
    expect exact.is_empty()
    return
  }

  (observed, fewest) = (ClosedUp { series, places }, places.fewest)
  weights = PriorWeights(prior, fewest, places.open_missing())
  var found = Map<List<Int>, F64>(), total = 0.0
  for edges in every_segmentation(fewest.size, min_length, fewest.edges) {
    var log_weight = weights.log_ratio(fewest.piece_count(), edges.size - 1), dice = EveryRoll()
    for i in 1..edges.size { log_weight += observed.log_evidence(edges[i - 1], edges[i]) }
    total += log_weight.exp()
    loop {
      positions = places.pick(layout_with(edges, min_length, fewest.edges), edit dice)
      found.get_or_insert(positions, 0.0) += log_weight.exp() * dice.chance
      if not dice.advance() { break }
    }
  }

  expect found.size == exact.size
  for edges, chance in exact {
    expect found.get(edges) is some(weight) and (weight / total / chance).is_near(1.0, 1e-9)
  }
}

test "a piece with too few observed values is refused with its own edges" {
  missing: List<Int> = [0, 1, 5, 6, 7, 11]
  expect Places(12, missing, 1, [2]) fails :piece_too_short(0, 2)
  expect Places(12, missing, 1, [7, 5]) fails :piece_too_short(5, 7)
  expect Places(12, missing, 1, [11]) fails :piece_too_short(11, 12)
  expect Places(12, missing, 2, [6, 9]) fails :piece_too_short(6, 9)
  expect Places(12, missing, 7, []) fails :piece_too_short(0, 12)
  expect Places(12, missing, 1, [13]) fails :required_outside_data(13)
  expect Places(12, missing, 3, [0, 6, 12, 6]) succeeds
}

test "a series with nothing observed has no data, whatever the rules are" {
  expect Places(2, [0, 1], each(0, 1, 5), []) fails :no_data
}
