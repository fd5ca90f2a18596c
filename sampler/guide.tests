import random
import ../models/counts { Counts }
import ../models/measurements { Measurements }
import ./exhaustive { EveryRoll, every_segmentation, exact_posterior }
import ./prior { ChangePrior }

const faint: List<Int> = [1, 0, 2, 6, 4, 7, 1, 3, 0, 0, 5, 2]
const clear: List<Int> = [2, 2, 2, 25, 2, 2, 25, 25, 2, 2, 2, 2]

fn guide_for<M: Model>(model: M, min_length: Int, prior: ChangePrior) -> Guide {
  layout = Layout(model.size(), min_length, [])
  Guide(model, layout, PriorWeights(prior, layout))
}

// Returns the exact chance of each cut, by trying every series of rolls.
fn cut_chances(guide: Guide, stretch: Stretch) -> Map<List<Int>, F64> {
  var chances = Map<List<Int>, F64>(), dice = EveryRoll()
  loop {
    if guide.cut(stretch, edit dice) is some(cut) { chances.get_or_insert(cut, 0.0) += dice.chance }
    if not dice.advance() { return chances }
  }
}

test "a guide can make every cut that the rules allow, as often as `log_chance` says" {
  (start, end, min_length) =
    each((0, 8, 1), (3, 11, 1), (0, 12, 2), (2, 10, 2), (3, 12, 3), (4, 8, 4))
  stretch = Stretch { start, end, min_length, old_boundaries: each(0, 1) }
  (model, layout) = (Counts(each(faint, clear)), Layout(12, min_length, []))
  tables = [-4.0, 1.0].map(log_odds => Table(model, layout, Sum { log_odds, width: 3 }))
  empty = Table { rows: List.filled(12, List<Choice>()) }
  guide = Guide { size: 12, tables: each(copy tables[..1], tables, [empty].list()) }

  chances = cut_chances(guide, stretch)
  allowed = every_segmentation(end - start, min_length, [])
  expect chances.size == allowed.size
  for edges in allowed {
    cut = edges[1..edges.size - 1].map(at => start + at)
    expect chances.get(cut) is some(chance)
      and chance.ln().is_near(guide.log_chance(stretch, cut), 1e-9)
  }
}

test "a guide cuts a short series about as the posterior does" {
  (model, min_length) = (Counts(each(faint, clear)), each(2, 3))
  guide = guide_for(model, min_length, :change_chance(0.2))
  chances = cut_chances(guide, Stretch { start: 0, end: 12, min_length, old_boundaries: 1 })
  for edges, exact in exact_posterior(model, min_length, [], :change_chance(0.2)) {
    expect chances.get(edges[1..edges.size - 1]) is some(chance) and chance.is_near(exact, 0.005)
  }
}

fn odds_for<M: Model>(model: M) -> List<F64> {
  layout = Layout(model.size(), 2, [])
  likely_log_odds(model, layout, PriorWeights(:expected_changes(1.0), layout), 32)
    .map(log => log.exp())
}

// With 997 open positions, one more change has odds of `pieces / (998 - pieces) / 2`.
test "the odds suit the number of changes that the data shows" {
  [busy] =
    odds_for(Counts(List.filled_by(1000, at => 100 + at / 20 % 2 * 100))) else panic("two odds")
  expect busy.is_near(50.0 / 948.0 / 2.0, 0.005)

  quiet = odds_for(Counts(List.filled(1000, 100)))
  expect quiet.first() is some(odds) and odds.is_near(1.0 / 997.0 / 2.0, 0.0005)
}

test "a series that could be one noisy piece or many quiet ones gets odds for both" {
  values = List.filled_by(1000, at => F64(at / 10 % 2) * 5.5 + F64(at % 2) * 2.0)
  [few, many] = odds_for(Measurements(values)) else panic("one odds")
  expect few < 0.002 and many > 0.04
}

test "a guide often cuts a clear series exactly right, however many pieces it has" {
  size = 2 * each(10, 1000, 10_000)
  model = Counts(List.filled_by(size, at => 100 + at / 2 % 2 * 900))
  guide = narrow(model, Layout(size, 2, []))
  right = List.filled_by(size / 2 - 1, i => 2 * i + 2)
  stretch = Stretch { start: 0, end: size, min_length: 2, old_boundaries: right.size }
  var rng = random.new(1)
  expect List.filled_by(20, _ => guide.cut(stretch, edit rng)).count(cut => cut == right) >= 5
}
