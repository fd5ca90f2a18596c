import random { Rng }
import ../models/counts { Counts }
import ./exhaustive { EveryRoll, exact_posterior, layout_with, obeys }
import ./prior { ChangePrior }

const series: List<Int> = [1, 0, 2, 6, 4, 7, 1, 3, 0, 0, 5, 2, 2, 4, 1]

// The first roll of a step picks the kind of move.
const recut_face = 5

// Returns the exact chance of each layout that one step can lead to.
fn transitions(
  layout: Layout,
  model: Counts,
  prior: PriorWeights,
  guide: Guide,
  has_recuts: Bool,
) -> Map<List<Int>, F64> {
  var chances = Map<List<Int>, F64>(), dice = EveryRoll()
  loop {
    var next = copy layout
    _ = step(edit next, model, prior, guide, edit dice)
    chances.get_or_insert(next.edges, 0.0) += dice.chance
    if not dice.advance() or (dice.first_face() == recut_face and not has_recuts) { return chances }
  }
}

// This is detailed balance, which makes the posterior the chain's stationary distribution.
test "under the posterior, as much chance flows from one layout to another as flows back" {
  (size, min_length, required) =
    each<(Int, Int, List<Int>)>((6, 1, []), (8, 1, [3]), (11, 2, []), (14, 2, [3, 12]), (15, 3, []))
  expect_balance(size, min_length, required, has_recuts: true)
}

// A recut can be rolled in too many ways to try them all on these. Its reverse is a recut too, so
// the other moves have to balance without it.
test "the moves of one or two boundaries balance on longer series too" {
  (size, min_length, required) = each<(Int, Int, List<Int>)>((8, 1, []), (9, 1, [3]), (13, 2, []))
  expect_balance(size, min_length, required, has_recuts: false)
}

fn expect_balance(size: Int, min_length: Int, required: [Int], has_recuts: Bool) {
  prior = each<ChangePrior>(:expected_changes(2.0), :change_chance(0.3))
  model = Counts(series[..size])
  fewest = Layout(size, min_length, required)
  weights = PriorWeights(prior, fewest)
  guide = Guide(model, fewest, weights)

  var flows = Map<(List<Int>, List<Int>), F64>()
  for from, chance in exact_posterior(model, min_length, required, prior) {
    leads_to =
      transitions(layout_with(from, min_length, required), model, weights, guide, has_recuts)
    for to, step_chance in leads_to { flows[(from, to)] = chance * step_chance }

    // Every layout can shed a boundary, so they're all connected through the simplest one.
    expect from.size == required.size + 2
      or leads_to.any((to, flow) => to.size < from.size and flow > 0.0)
  }

  for (from, to), flow in flows {
    expect flows.get((to, from)) is some(back) and (flow / back).is_near(1.0, 1e-9)
  }
}

test "a run keeps the rules, and only an accepted move changes the layout" (seed: Int) {
  model = Counts(series)
  var layout = Layout(series.size, 2, [9]), rng = random.new(seed)
  prior = PriorWeights(:change_chance(0.5), layout)
  guide = Guide(model, layout, prior)
  for _ in 0..200 {
    before = copy layout.edges
    outcome = step(edit layout, model, prior, guide, edit rng)
    expect (layout.edges != before) == (outcome is :accepted(_))
    expect obeys(layout.edges, series.size, 2, [9])
  }
}

data Broken { evidence: F64 }

Broken is Model {
  fn size(self) -> Size { 2 }

  fn log_evidence(self, start: Int, _end: Int) -> F64 {
    if start == 1 { @evidence } else { 0.0 }
  }

  fn draw_level(self, _start: Int, _end: Int, edit _rng: Rng) -> F64 { 0.0 }
}

test "evidence that isn't finite stops the chain where it was" {
  model = Broken { evidence: each(F64.nan(), F64.infinity(), -F64.infinity()) }
  var layout = Layout(2, 1, []), dice = EveryRoll()  // Its first rolls propose a boundary at 1.
  prior = PriorWeights(:change_chance(0.5), layout)
  guide = Guide(Broken { evidence: 0.0 }, layout, prior)
  expect step(edit layout, model, prior, guide, edit dice) fails :bad_evidence(1, 2)
  expect layout.edges == [0, 2]
}
