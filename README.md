# changepoints

A Stet package for a series that seems to shift now and then, when nobody knows how often. Give it
the data, a model for one piece and a minimum piece length. It runs a Markov chain that adds, removes
and slides boundaries, and returns sampled segmentations, the chance of each number of pieces, the
chance of a change at every position, and an averaged curve with bands.

Add it with `stet add DIR local/changepoints`, where DIR is this folder.

```stet
import local/changepoints { Counts }

fn main() {
  weekly = Counts([11, 14, 9, 12, 13, 25, 22, 27, 24, 21, 6, 8, 5, 7])
  posterior = changepoints.sample(weekly, min_length: 2)

  for count in posterior.piece_counts() { Console.print("{count.pieces} pieces: {count.chance}") }

  chances = posterior.change_chances()
  for week, point in posterior.curve() {
    band = "{point.low.to_fixed(1)} to {point.high.to_fixed(1)}"
    Console.print("week {week}: change {chances[week]}, rate {point.mean.to_fixed(1)} ({band})")
  }
}
```

Positions count from 0, and a change at position `i` means that a new piece starts with value `i`.
Bad input fails with a `Problem` that says what's wrong. demo/main.stet is a longer example, with a
required boundary and a chart. Build it with `stet build demo/main.stet -o tmp/demo`.

## What you get

| From a `Posterior` | What it is |
|-|-|
| `samples` | The segmentations. Each has `boundaries()`, and `pieces` with a `start`, an `end` and a drawn `level`. |
| `piece_counts()` | Each number of pieces that was sampled, with its probability. |
| `change_chances()` | The probability of a change at each position. |
| `change_chance_between(start, end)` | The probability of any change from `start` up to but not including `end`. |
| `curve(coverage = 0.95)` | The mean level at each position, and a band for that level. |
| `disagreement(other)` | The largest gap between two runs' piece count or change probabilities. |

## Options

Pass them as a third argument, as in `changepoints.Options { required: [10], seed: 7 }`.

| Option | Default | Meaning |
|-|-|-|
| `required` | `[]` | Boundaries that every segmentation keeps. |
| `prior` | `:expected_changes(1.0)` | The number of other changes is geometric with this mean, before the minimum length rules some out. It's a weak belief, and clear data overrides it. If you know how often changes come, use `:change_chance(p)` for each position. |
| `samples` | 1,000 | How many segmentations to return. |
| `steps_per_sample` | a tenth of the size, and at least 1,000 | The chain's steps for each one. |
| `burn_in` | 500 times that default | The steps before those. |
| `start` | `:many_pieces` | Where the chain starts. The other choice is `:fewest_pieces`. |
| `seed` | 0 | The same seed gives the same samples. |

**No fixed number of steps is enough for every series.** Run again with another seed and the other
start, as the demo does, and look at the `disagreement`. About 0.05 is the noise in 1,000 samples. If
it's much more, raise `steps_per_sample` and `burn_in`. Agreement isn't proof, since two runs can
fall into the same trap. These can still trap a run:

- **Many shifts in a row that are closer than the minimum length.** The pieces can't follow them,
  and the good compromises may differ in many boundaries, while a step moves at most three. Suspect
  this when several pieces in a row have just the minimum length. More steps may not help, so lower
  the minimum.
- **A long series that changes all the time, from `:fewest_pieces`.** With a thousand changes or so,
  long stretches may stay uncut, above all in measurements. Use the default start for one of those,
  and compare seeds alone.
- **A thousand or more changes that are close together,** from either start. A few may still be out
  of place when the burn-in ends, so raise `burn_in`.

With the defaults, 10,000 measurements take about 0.3 seconds, 100,000 about 4 seconds, and a million
about a minute. Memory grows with the samples times their pieces, at about 50 bytes for each.

## Models

- `Counts(counts)` gives each piece a Poisson rate. Counts that scatter more than a Poisson's will
  show extra pieces.
- `Measurements(values)` gives each piece a normal mean and its own noise, so it also finds changes
  in the noise. If readings are so coarse that they often repeat, a run of repeats looks like such a
  change. `Measurements(values, MeasurementPrior { noise_weight: 1000.0 })` holds the noise steady.

Both take their default priors from the data's range, so one wild value makes them slower to believe
in small changes. To set a prior yourself, see `CountPrior` and `MeasurementPrior` in models/.

For another kind of piece, give your own type the three functions of `Model`:

```stet
import local/changepoints { Model, draw_gamma }
import math
import random { Rng }

// Exponential waits between events. A piece's rate has a gamma prior with shape 1 and rate 1.
data Waits { hours: List<F64> }

fn Waits.posterior(self, start: Int, end: Int) -> (F64, F64) {
  (1.0 + F64(end - start), 1.0 + math.sum(@hours[start..end]))
}

Waits is Model {
  fn size(self) -> Size { @hours.size }

  // The log probability of the piece's values, averaged over the prior. It has to be finite.
  fn log_evidence(self, start: Int, end: Int) -> F64 {
    (shape, rate) = @posterior(start, end)
    shape.ln_gamma() - shape * rate.ln()
  }

  fn draw_level(self, start: Int, end: Int, edit rng: Rng) -> F64 {
    (shape, rate) = @posterior(start, end)
    draw_gamma(shape, rate, edit rng)
  }
}
```

Each step asks for the evidence of up to eight pieces, so for a long series keep running totals.

## What's proved

- When `sample` succeeds, it returns as many segmentations as you asked for. Each covers the data
  exactly once, keeps your required boundaries and has no piece under the minimum length.
- A step that rejects its proposal, has none or fails leaves the chain's boundaries as they were.
- After every accepted move, some rolls of the dice make the sampler propose its reverse, and that
  restores the boundaries exactly. Every move that the rules allow can be proposed. A move changes
  one boundary, adds or removes a pair, or replaces up to three close ones with others nearby.
- The check of the size, the minimum length and the required boundaries refuses them only if the
  series is empty, the minimum is under 1, or the boundaries don't fit.

The proofs are about calls that return, and assume that the model's functions return.

## What's only tested

- That segmentations turn up as often as they should. On small series, the tests try every roll of
  the dice from every state, and check the step's detailed balance against the exact posterior.
- The two models' evidence and levels, against numerical integration and known means.
- The piece counts, change chances, curve and bands, and the refusal of bad data and settings.
- That the default steps are enough for a short series with clear shifts. On 200 drawn series of
  three to five pieces, every chance is within 0.08 of the one from summing over every segmentation.
- That the chain finds planted changes, in series of up to 100,000 values.

A model's evidence and levels are checked at run time, and one that isn't finite fails the run.
