import random { Rng }
import ../models/counts { Counts }
import ./exhaustive { EveryRoll, exact_posterior, layout_with, log_weight, obeys }
import ./prior { ChangePrior }
import ./routes { Sampler }

const series: List<Int> = [1, 0, 2, 6, 4, 7, 1, 3, 0, 0, 5, 2, 2, 4, 1]

fn sampler_for(
  counts: [Int],
  fewest: Layout,
  prior: ChangePrior,
  has_narrow_sums: Bool,
) -> Sampler {
  (model, weights) = (Counts(counts), PriorWeights(prior, fewest))
  sums = if has_narrow_sums { guide.narrow(model, fewest) } else { Guide(model, fewest, weights) }
  Sampler { model, weights, guide: sums }
}

// Returns the chance that one step makes each move, by trying every series of rolls.
fn chances_by_every_roll(sampler: Sampler, layout: Layout) -> Map<Move, F64> {
  var chances = Map<Move, F64>(), dice = EveryRoll()
  loop {
    var next = copy layout
    if step(edit next, sampler.model, sampler.weights, sampler.guide, edit dice)
        is :accepted(move) {
      chances.get_or_insert(move, 0.0) += dice.chance
    }

    if not dice.advance() { return chances }
  }
}

// This is detailed balance, which makes the posterior the chain's stationary distribution.
test "under the posterior, as much chance flows from one layout to another as flows back" {
  set_time_limit(120s)
  (size, min_length, required) =
    each<(Int, Int, List<Int>)>((6, 1, []), (8, 1, [3]), (11, 2, []), (14, 2, [3, 12]), (15, 3, []))
  expect_balance(size, min_length, required, has_narrow_sums: false, chances_by_every_roll)
}

test "the whole step balances on longer series too" {
  (size, min_length, required) = each<(Int, Int, List<Int>)>((8, 1, []), (9, 1, [3]), (13, 2, []))
  expect_balance(size, min_length, required, has_narrow_sums: false, chances_by_routes)
}

test "the whole step balances when the sums are pruned and the guide has two tables" {
  (size, min_length, required) =
    each<(Int, Int, List<Int>)>((7, 1, []), (9, 1, [3]), (12, 2, []), (15, 3, []))
  expect_balance(size, min_length, required, has_narrow_sums: true, chances_by_routes)
}

fn chances_by_routes(sampler: Sampler, layout: Layout) -> Map<Move, F64> {
  sampler.move_chances(layout, _ => true)
}

test "following routes gives the same chances as trying every roll" {
  (edges, min_length, required) = each<(List<Int>, Int, List<Int>)>(
    ([0, 7], 1, []),
    ([0, 2, 3, 5, 7], 1, []),
    ([0, 3, 5, 9, 13], 2, [3]),
  )
  layout = layout_with(edges, min_length, required)
  fewest = Layout(layout.size, min_length, required)
  sampler = sampler_for(series[..layout.size], fewest, :change_chance(0.3), each(false, true))

  (by_routes, exact) = (chances_by_routes(sampler, layout), chances_by_every_roll(sampler, layout))
  expect by_routes.size == exact.size
  for move, chance in exact {
    expect by_routes.get(move) is some(found) and (found / chance).is_near(1.0, 1e-12)
  }
}

fn expect_balance(
  size: Int,
  min_length: Int,
  required: [Int],
  has_narrow_sums: Bool,
  move_chances: fn(Sampler, Layout) -> Map<Move, F64> fails Problem,
) {
  prior = each<ChangePrior>(:expected_changes(2.0), :change_chance(0.3))
  sampler = sampler_for(series[..size], Layout(size, min_length, required), prior, has_narrow_sums)

  var flows = Map<(List<Int>, List<Int>), F64>()
  for from, chance in exact_posterior(sampler.model, min_length, required, prior) {
    layout = layout_with(from, min_length, required)
    leads_to = move_chances(sampler, layout)
    for move, step_chance in leads_to {
      var next = copy layout
      next.apply(move)
      flows.get_or_insert((from, next.edges), 0.0) += chance * step_chance
    }

    // Every layout can shed a boundary, so they're all connected through the simplest one.
    expect from.size == required.size + 2
      or leads_to.any((move, flow) => move.pieces_gained() < 0 and flow > 0.0)
  }

  for (from, to), flow in flows {
    expect flows.get((to, from)) is some(back) and (flow / back).is_near(1.0, 1e-9)
  }
}

// These are too long to list their layouts, so each test takes one move that a run proposes, and
// checks the flow along it against the flow back.
type LongMove =
  | inner_recut       // Of 16 to 31 pieces, between two boundaries that could move.
  | recut_from_fixed  // Of 16 pieces or more, with one end fixed.
  | longest_recut     // Of 32 pieces or more, with both ends fixed.
  | growing_recut     // From a few pieces to 16 or more, which a recut often gives up on.
  | long_slide
  | wide_pair

fn LongMove.describes(self, move: Move, layout: Layout) -> Bool {
  fixed_ends = [move.start, move.end].count(at => layout.is_fixed(at))
  match (self, move.change) {
    (:inner_recut, :recut(from, _)) => 15 <= from.size < 31 and fixed_ends == 0
    (:recut_from_fixed, :recut(from, _)) => from.size >= 15 and fixed_ends == 1
    (:longest_recut, :recut(from, _)) => from.size >= 31 and fixed_ends == 2
    (:growing_recut, :recut(from, to)) => from.size <= 3 and to.size >= 15
    (:long_slide, :slide(from, to)) => (to - from).abs() >= 16
    (:wide_pair, :add_pair(first, second)) => second - first >= 32
    else => false
  }
}

test "on a long series, as much chance flows along a long move as flows back" {
  set_time_limit(120s)
  (required, prior) =
    each<(List<Int>, ChangePrior)>(([], :expected_changes(20.0)), ([9], :change_chance(0.3)))
  counts = List.filled_by(120, at => series[at % series.size] + at / 3 % 2 * 6)
  var layout = Layout(counts.size, 2, required)
  sampler = sampler_for(counts, layout, prior, has_narrow_sums: each(false, true))
  kind = each(LongMove.all)
  layout.cut_every(if kind is :growing_recut | :long_slide | :wide_pair { 50 } else { 3 })

  move = first_proposed(sampler, layout, kind, seed: each(0..3))
  var moved = copy layout
  moved.apply(move)
  forth = log_weight(layout.edges, sampler.model, 2, required, prior)
    + sampler.chance_of(layout, move).ln()
  back = log_weight(moved.edges, sampler.model, 2, required, prior)
    + sampler.chance_of(moved, move.reverse()).ln()
  expect forth.is_finite() and forth.is_near(back, 1e-9)
}

fn first_proposed(sampler: Sampler, layout: Layout, kind: LongMove, seed: Int) -> Move {
  var rng = random.new(seed)
  for _ in 0..100_000 {
    if propose(layout, sampler.guide, edit rng) is some(move) and kind.describes(move, layout) {
      return move
    }
  }

  panic("no {kind.name} was proposed")
}

test "a run keeps the rules, and only an accepted move changes the layout" (seed: Int) {
  model = Counts(series)
  var layout = Layout(series.size, 2, [9]), rng = random.new(seed)
  prior = PriorWeights(:change_chance(0.5), layout)
  guide = Guide(model, layout, prior)
  for _ in 0..200 {
    before = copy layout.edges
    outcome = step(edit layout, model, prior, guide, edit rng)
    expect (layout.edges != before) == (outcome is :accepted(_))
    expect obeys(layout.edges, series.size, 2, [9])
  }
}

// The proofs show that some rolls would do it, but not that the generator ever makes those rolls.
test "the real generator proposes the reverse of each move that a run makes" {
  var layout = Layout(10, 2, each<List<Int>>([], [3])), rng = random.new(1)
  Sampler { model, weights, guide: sums } =
    sampler_for(series[..10], layout, :change_chance(0.5), has_narrow_sums: false)
  var moves = 0
  for _ in 0..3000 {
    :accepted(move) = step(edit layout, model, weights, sums, edit rng) else continue
    moves += 1
    var tries = 1
    while propose(layout, sums, edit rng) != move.reverse() {
      tries += 1
      expect tries <= 100_000
    }
  }

  expect moves >= 200
}

data Broken { evidence: F64 }

Broken is Model {
  fn size(self) -> Size { 2 }

  fn log_evidence(self, start: Int, _end: Int) -> F64 {
    if start == 1 { @evidence } else { 0.0 }
  }

  fn draw_level(self, _start: Int, _end: Int, edit _rng: Rng) -> F64 { 0.0 }
}

test "evidence that isn't finite stops the chain where it was" {
  model = Broken { evidence: each(F64.nan(), F64.infinity(), -F64.infinity()) }
  var layout = Layout(2, 1, []), dice = EveryRoll()  // Its first rolls propose a boundary at 1.
  prior = PriorWeights(:change_chance(0.5), layout)
  guide = Guide(Broken { evidence: 0.0 }, layout, prior)
  expect step(edit layout, model, prior, guide, edit dice) fails :bad_evidence(1, 2)
  expect layout.edges == [0, 2]
}
