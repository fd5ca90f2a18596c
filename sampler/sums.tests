import math
import random { Rng }
import ../models/counts { Counts }
import ./exhaustive { every_segmentation, exact_posterior, log_weight }

const series: List<Int> = [1, 0, 2, 6, 4, 7, 1, 3, 0, 0, 5, 2]

// Returns the chance of each piece, given its start.
fn piece_chances<M: Model>(sum: Sum, model: M, layout: Layout) -> Map<(Int, Int), F64> {
  var chances = Map<(Int, Int), F64>()
  sum.each_start(model, layout, (start, endings) => {
    for ending in endings { chances[(start, ending.end)] = ending.chance }
  })

  chances
}

test "a sum that keeps every ending gives the exact posterior" {
  (min_length, required) = each<(Int, List<Int>)>((1, []), (3, []), (2, [8]), (1, [3, 4]), (12, []))
  (model, layout) = (Counts(series), Layout(series.size, min_length, required))
  sum = Sum { log_odds: (0.2 / 0.8).ln(), width: series.size }
  chances = piece_chances(sum, model, layout)

  var pieces = 0.0, used = Set<(Int, Int)>()
  for edges, exact in exact_posterior(model, min_length, required, :change_chance(0.2)) {
    var product = 1.0
    for i in 1..edges.size {
      product *= chances.get((edges[i - 1], edges[i])) else 0.0
      used.add((edges[i - 1], edges[i]))
    }

    expect (product / exact).is_near(1.0, 1e-9)
    pieces += exact * F64(edges.size - 1)
  }

  expect sum.expected_pieces(model, layout).is_near(pieces, 1e-9)

  // The model isn't asked about a piece that the rules forbid.
  expect chances.size == used.size
}

// Gives each piece of eight values whatever log evidence it likes, up to thousands either way.
data Arbitrary { evidence: [i8; 64] }

Arbitrary is Model {
  fn size(self) -> Size { 8 }
  fn log_evidence(self, start: Int, end: Int) -> F64 { 30.0 * F64(@evidence[8 * start + end - 1]) }
  fn draw_level(self, _start: Int, _end: Int, edit _rng: Rng) -> F64 { 0.0 }
}

test "a sum that's as wide as the series is exact for any model" (model: Arbitrary) {
  min_length = each(1, 2)
  chances = piece_chances(Sum { log_odds: 0.0, width: 8 }, model, Layout(8, min_length, []))
  layouts = every_segmentation(8, min_length, [])
  logs = layouts.map(edges => log_weight(edges, model, min_length, [], :change_chance(0.5)))
  best = logs.max() else panic("one piece is allowed")
  total = math.sum_of(logs, log => (log - best).exp())
  for which, edges in layouts {
    var product = 1.0
    for i in 1..edges.size { product *= chances.get((edges[i - 1], edges[i])) else 0.0 }
    expect product.is_near((logs[which] - best).exp() / total, 1e-9)
  }
}

test "a narrow sum keeps the likeliest endings" {
  model = Counts(List.filled(100, 5) + List.filled(100, 50))
  chances = piece_chances(Sum { log_odds: -8.0, width: 4 }, model, Layout(200, 1, []))

  // Kept ends, rungs and the last end, or all from 0.
  expect chances.size <= (4 + 6 + 1) * 199 + 200
  expect chances.get((0, 100)) is some(chance) and chance > 0.99
}

test "an end that fits badly at first is found again" {
  // A piece that ends at 300 is the best only once it can take in both promotions.
  model =
    Counts(List.filled_by(400, at => if 100 <= at < 140 or 260 <= at < 300 { 900 } else { 300 }))
  layout = Layout(400, 100, [])
  exact = piece_chances(Sum { log_odds: -7.0, width: 400 }, model, layout)
  narrow = piece_chances(Sum { log_odds: -7.0, width: 16 }, model, layout)
  expect exact.get((100, 300)) is some(chance) and chance > 0.99
  expect narrow.get((100, 300)) is some(chance) and chance > 0.99
}

data Flat { evidence: F64 }

Flat is Model {
  fn size(self) -> Size { 9 }
  fn log_evidence(self, _start: Int, _end: Int) -> F64 { @evidence }
  fn draw_level(self, _start: Int, _end: Int, edit _rng: Rng) -> F64 { 0.0 }
}

test "evidence that adds up to an infinity still gives chances" {
  model = Flat { evidence: each(F64.max_value(), -F64.max_value()) }
  chances = piece_chances(Sum { log_odds: 0.0, width: 9 }, model, Layout(9, 1, []))
  expect chances.all((_, chance) => 0.0 <= chance <= 1.0)
}

test "evidence that isn't finite is refused" {
  model = Flat { evidence: each(F64.nan(), F64.infinity(), -F64.infinity()) }
  expect Sum { log_odds: 0.0, width: 9 }.expected_pieces(
    model,
    Layout(9, 2, []),
  ) fails :bad_evidence(7, 9)
}
