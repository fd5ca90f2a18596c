test "with a chance of one in five, each change is four to one against" {
  weights = PriorWeights(:change_chance(0.2), Layout(10, 1, []))
  expect weights.log_ratio(1, 3).exp().is_near(1.0 / 16.0, 1e-12)
  expect weights.log_ratio(5, 4).exp().is_near(4.0, 1e-12)
  expect weights.log_ratio(2, 2) == 0.0
}

test "the chance of a number of changes is shared among the open positions" {
  // The open positions are 2, 3, 4, 8, 9 and 10, and there are 15 ways to choose two.
  weights = PriorWeights(:expected_changes(3.0), Layout(14, 2, [6, 12]))
  expect weights.log_ratio(3, 4).exp().is_near(0.75 / 6.0, 1e-12)
  expect weights.log_ratio(3, 5).exp().is_near(0.75 * 0.75 / 15.0, 1e-12)
}

test "a prior that isn't a distribution is refused" {
  layout = Layout(10, 1, [])
  bad = each(0.0, -1.0, F64.nan(), F64.infinity())
  expect PriorWeights(:expected_changes(bad), layout) fails :bad_setting("expected_changes")
  expect PriorWeights(:change_chance(bad), layout) fails :bad_setting("change_chance")
  expect PriorWeights(:change_chance(1.0), layout) fails :bad_setting("change_chance")
}

test "the odds of one more change are taken where there can be one" {
  weights = PriorWeights(:expected_changes(3.0), Layout(14, 2, [6, 12]))
  expect weights.log_odds_near(4.2) == weights.log_ratio(4, 5)
  expect weights.log_odds_near(1.0) == weights.log_ratio(3, 4)
  expect weights.log_odds_near(100.0) == weights.log_ratio(8, 9)
  expect PriorWeights(:expected_changes(3.0), Layout(5, 3, [])).log_odds_near(1.0).is_finite()
}
