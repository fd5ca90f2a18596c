import sim
import tasks
import ./sampler/exhaustive { exact_posterior, obeys }

const brief = Options { samples: 20, steps_per_sample: 10, burn_in: 0 }
const visits: List<Int> = [1, 0, 2, 6, 4, 7, 1, 3, 0, 0, 5, 2]

fn edges_of(drawn: Segmentation) -> List<Int> { [0].list() + drawn.boundaries() + [drawn.size()] }

test "segmentations turn up as often as the exact posterior says" {
  (min_length, required) = each<(Int, List<Int>)>((1, []), (2, [8]))
  series = Counts(visits)
  options = Options { required, samples: 10_000, steps_per_sample: 40, burn_in: 1000 }
  var seen = Map<List<Int>, Int>()
  for drawn in sample(series, min_length, options).samples { seen.increment(edges_of(drawn)) }

  for edges, chance in exact_posterior(series, min_length, required, options.prior) {
    expect (F64(seen.get(edges) else 0) / 10_000.0).is_near(chance, 0.02)
  }
}

type Small = Int where 0 <= it <= 12
type FewPositions = List<Small> where it.size <= 3

test "any rules are either impossible or obeyed" (
  min_length: Small,
  required: FewPositions,
  seed: Int,
) {
  found = sample(Counts(visits), min_length, Options { ..brief, required, seed }) catch _ {
    expect min_length == 0 or exhaustive.every_segmentation(12, min_length, required).is_empty()
    return
  }

  expect found.samples.size == 20
  expect found.samples.all(drawn => obeys(edges_of(drawn), 12, min_length, required))
  expect obeys(edges_of(found.summary()), 12, min_length, required)
  expect required.all(at => at == 0 or at == 12 or found.change_chances()[at] == 1.0)
}

type Position = Int where 0 <= it < 12
type Marks = List<Position> where it.size <= 8

test "with any gaps, any rules are either impossible or obeyed" (
  missing: Marks,
  required: FewPositions,
  seed: Int,
) {
  (min_length, start) = (each(1, 2), each(Start.all))
  options = Options { ..brief, required, seed, start }
  found = sample(Counts(visits, missing: missing), min_length, options) catch _ {
    expect exhaustive.every_segmentation(12, min_length, required, missing).is_empty()
    return
  }

  expect found.samples.all(drawn => obeys(edges_of(drawn), 12, min_length, required, missing))
  expect obeys(edges_of(found.summary()), 12, min_length, required, missing)
}

// Returns a series with noise of 1, whose level is 3 wherever `is_high` says so and otherwise 0.
fn noisy(size: Size, is_high: fn(Int) -> Bool) -> Measurements {
  var rng = random.new(7)
  Measurements(List.filled_by(size, at => rng.normal() + if is_high(at) { 3.0 } else { 0.0 }))
}

const modest = Options { samples: 100, steps_per_sample: 200, burn_in: 100_000 }

test "a long series that changes all the time isn't taken for one noisy piece" {
  set_time_limit(120s)
  found = sample(noisy(10_000, at => at / 20 % 2 == 1), 2, modest)
  expect found.samples.all(drawn => 480 <= drawn.pieces.size <= 600)
}

test "a series that never changes sheds its starting boundaries" {
  set_time_limit(120s)
  expect sample(noisy(10_000, _ => false), 1, modest).change_chance_between(0, 10_000) < 0.1
}

test "a short blip in a long series is found from either start" {
  set_time_limit(120s)
  found =
    sample(noisy(5000, at => 2000 <= at < 2020), 2, Options { ..modest, start: each(Start.all) })
  expect found.change_chance_between(1997, 2004) > 0.9
  expect found.change_chance_between(2017, 2024) > 0.9
}

test "a seed repeats its samples, and another seed gives others" {
  first = sample(Counts(visits), 1, brief).samples
  expect sample(Counts(visits), 1, brief).samples == first
  expect sample(Counts(visits), 1, Options { ..brief, seed: 1 }).samples != first
}

test "burning in skips the chain's first steps" {
  late = sample(Counts(visits), 1, Options { samples: 1, burn_in: 90, steps_per_sample: 10 })
  slow = sample(Counts(visits), 1, Options { samples: 1, burn_in: 0, steps_per_sample: 100 })
  expect late.samples == slow.samples
}

test "more steps than the defaults are all taken" {
  series = Counts(visits)
  late = sample(series, 4, Options { samples: 1, burn_in: 250_000, steps_per_sample: 1 })
  slow = sample(series, 4, Options { samples: 1, burn_in: 0, steps_per_sample: 250_001 })
  expect late.samples == slow.samples
}

test "the default options are those in README.md" {
  expect Options {} == Options {
    required: [],
    prior: :expected_changes(1.0),
    samples: 1000,
    start: :many_pieces,
    seed: 0,
  }
}

test "the default steps grow with a long series" {
  expect Options {}.schedule(12) == Schedule { burn_in: 200_000, steps_per_sample: 1000 }
  expect Options {}.schedule(90_000) == Schedule { burn_in: 600_000, steps_per_sample: 3000 }
  expect Options { steps_per_sample: 5 }.schedule(12).burn_in == 200_000
}

// Only the two starting layouts fit this series, so a step seldom leaves either.
data EightsOrWhole {}

EightsOrWhole is Model {
  fn size(self) -> Size { 40 }

  fn log_evidence(self, start: Int, end: Int) -> F64 {
    if end - start is 8 | 40 { 0.0 } else { -1000.0 }
  }

  fn draw_level(self, _start: Int, _end: Int, edit _rng: random.Rng) -> F64 { 0.0 }
}

test "a run begins from the start that was asked for" {
  (start, boundaries) =
    each<(Start, List<Int>)>((:many_pieces, [8, 16, 24, 32]), (:fewest_pieces, []))
  after_one_step = List.filled_by(100, seed => {
    options = Options { samples: 1, steps_per_sample: 1, burn_in: 0, start, seed }
    sample(EightsOrWhole {}, 1, options).samples[0].boundaries()
  })

  expect after_one_step.count(found => found == boundaries) >= 90
}

test "a single value is a single piece" {
  expect sample(Measurements([2.5]), 1, brief).samples.all(drawn => edges_of(drawn) == [0, 1])
}

test "repeats and the ends of the data add nothing to the required boundaries" {
  once = sample(Counts(visits), 2, Options { ..brief, required: [3, 8] })
  muddled = sample(Counts(visits), 2, Options { ..brief, required: [8, 12, 3, 0, 8] })
  expect muddled.samples == once.samples
}

test "equal measurements have a band with no width, unless the prior gives a noise" {
  values = List.filled(each(1, 6), 7.5)
  exact = sample(Measurements(values), 1, brief).curve()
  expect exact.all(point => point.low.is_near(7.5, 1e-12) and point.high.is_near(7.5, 1e-12))

  blurred = sample(Measurements(values, MeasurementPrior { noise: 1.0 }), 1, brief).curve()
  expect blurred.all(point => point.high - point.low > 0.5)
}

test "a prior brings back a shift that a fill value hides" {
  (noise, hiding, showing) = each(
    (1.0, MeasurementPrior {}, MeasurementPrior { spread: 10.0 }),
    (
      0.3,
      MeasurementPrior { spread: 10.0, resolution: 1.0 },
      MeasurementPrior { spread: 10.0, noise: 0.3, resolution: 1.0 },
    ),
  )
  var rng = random.new(1)
  var values = List.filled_by(60, at => (3.0 * F64(at / 30) + noise * rng.normal()).round())
  values[10] = 1e20

  options = Options { samples: 100, steps_per_sample: 50, burn_in: 2000 }
  expect sample(Measurements(values, hiding), 5, options).change_chance_between(25, 36) < 0.1
  expect sample(Measurements(values, showing), 5, options).change_chance_between(25, 36) > 0.9
}

// This fails a run that asks about a piece which no segmentation with these rules has.
data Strict { min_length: Int, required: Int }

Strict is Model {
  fn size(self) -> Size { 30 }

  fn log_evidence(self, start: Int, end: Int) -> F64 {
    edges = Set.of([0, start, end, @required, 30]).keys().sorted()
    is_allowed = start < end and not start < @required < end and obeys(edges, 30, @min_length, [])
    if is_allowed { 0.0 } else { F64.nan() }
  }

  fn draw_level(self, start: Int, end: Int, edit _rng: random.Rng) -> F64 {
    @log_evidence(start, end)
  }
}

test "a model is only asked about pieces that the rules allow" {
  (min_length, required) = (each(1, 3, 7), each(0, 7, 16))
  options = Options { ..brief, required: [required], prior: :change_chance(0.3), burn_in: 2000 }
  expect sample(Strict { min_length, required }, min_length, options) succeeds
}

test "a run that makes no sense is refused" {
  series = Counts(visits)
  expect sample(series, 1, Options { samples: 0 }) fails :bad_setting("samples")
  expect sample(series, 1, Options { steps_per_sample: 0 }) fails :bad_setting("steps_per_sample")
  expect sample(series, 1, Options { burn_in: -1 }) fails :bad_setting("burn_in")
}

test "large requests are served" {
  many = Options { samples: 100_001, steps_per_sample: 1, burn_in: 0 }
  expect sample(Counts([1, 9]), 1, many).samples.size == 100_001

  long = Counts(List.filled(20_000, 3))
  everywhere = Options { ..brief, required: List.filled_by(20_000, at => at), samples: 1 }
  expect sample(long, 1, everywhere).samples[0].pieces.size == 20_000
  expect sample(long, 20_000, brief).samples[0].pieces.size == 1
}

test "the most extreme priors and seeds are served" {
  tiny = F64.from_bits(1)
  (prior, pieces) = each<(ChangePrior, Int)>(
    (:expected_changes(tiny), 1),
    (:change_chance(tiny), 1),
    (:change_chance(1.0 - F64.epsilon()), 12),
  )
  (start, seed) = (each(Start.all), each(Int.min_value(), Int.max_value()))
  found = sample(Counts(visits), 1, Options { ..brief, prior, burn_in: 1000, start, seed })
  expect found.samples.all(drawn => drawn.pieces.size == pieces)
  expect sample(Counts(visits), 1, Options { ..brief, prior: :expected_changes(1e308) }) succeeds
}

data NoLevel {}

NoLevel is Model {
  fn size(self) -> Size { 3 }
  fn log_evidence(self, _start: Int, _end: Int) -> F64 { 0.0 }
  fn draw_level(self, _start: Int, _end: Int, edit _rng: random.Rng) -> F64 { F64.nan() }
}

test "a level that isn't finite is refused" {
  expect sample(NoLevel {}, 2, brief) fails :bad_level(0, 3)
}

test "comparing runs of different sizes panics" {
  sim.allow_panics(1)
  (short, long) = (sample(Counts(visits[..5]), 1, brief), sample(Counts(visits), 1, brief))
  expect tasks.isolated(() => short.disagreement(long)) fails tasks.StopReport { .. }
}

test "a gamma draw panics unless its shape and rate are positive" {
  sim.allow_panics(1)
  bad = each(0.0, -1.0, F64.nan())
  (shape, rate) = each((bad, 1.0), (1.0, bad))
  expect tasks.isolated(() => {
    var rng = random.new(0)
    draw_gamma(shape, rate, edit rng)
  }) fails tasks.StopReport { .. }
}

// Its evidence isn't finite for one piece, and it has two gaps.
data Flawed { start: Int, end: Int }

Flawed is Model {
  fn size(self) -> Size { 9 }
  fn marked_missing(self) -> List<Int> { [0, 4, 5] }

  fn log_evidence(self, start: Int, end: Int) -> F64 {
    if (start, end) == (@start, @end) { F64.nan() } else { 0.0 }
  }

  fn draw_level(self, _start: Int, _end: Int, edit _rng: random.Rng) -> F64 { 0.0 }
}

test "bad evidence is reported in the caller's numbering" {
  expect sample(Flawed { start: 6, end: 8 }, 1, brief) fails :bad_evidence(6, 8)
  expect sample(Flawed { start: 0, end: 5 }, 1, Options {
    ..brief,
    required: [5],
  }) fails :bad_evidence(0, 5)
}
