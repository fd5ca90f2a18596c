# changepoints

A Stet package for a series that seems to shift now and then, when nobody knows how often. Give it
the data, a model for one piece and a minimum piece length. It runs a Markov chain that adds, removes
and slides boundaries, and returns sampled segmentations, the chance of each number of pieces, the
chance of a change at every position, and an averaged curve with bands.

Add it with `stet add DIR local/changepoints`, where DIR is this folder.

```stet
import local/changepoints { Counts }

fn main() {
  weekly = Counts([11, 14, 9, 12, 13, 25, 22, 27, 24, 21, 6, 8, 5, 7])
  posterior = changepoints.sample(weekly, min_length: 2)

  for count in posterior.piece_counts() { Console.print("{count.pieces} pieces: {count.chance}") }

  chances = posterior.change_chances()
  for week, point in posterior.curve() {
    band = "{point.low.to_fixed(1)} to {point.high.to_fixed(1)}"
    Console.print("week {week}: change {chances[week]}, rate {point.mean.to_fixed(1)} ({band})")
  }
}
```

Positions count from 0, and a change at position `i` means that a new piece starts with value `i`.
Bad input fails with a `Problem` that says what's wrong. demo/main.stet is a longer example, with a
required boundary and a chart. Build it with `stet build demo/main.stet -o tmp/demo`.

## What you get

| From a `Posterior` | What it is |
|-|-|
| `samples` | The segmentations. Each has `boundaries()`, and `pieces` with a `start`, an `end` and a drawn `level`. |
| `piece_counts()` | Each number of pieces that was sampled, with its probability. |
| `change_chances()` | The probability of a change at each position. |
| `change_chance_between(start, end)` | The probability of any change from `start` up to but not including `end`. |
| `curve(coverage = 0.95)` | The mean level at each position, and a band for that level. |
| `disagreement(other)` | The largest gap between two runs' piece count or change probabilities. |

## Options

Pass them as a third argument, as in `changepoints.Options { required: [10], seed: 7 }`.

| Option | Default | Meaning |
|-|-|-|
| `required` | `[]` | Boundaries that every segmentation keeps. |
| `prior` | `:expected_changes(1.0)` | The number of other changes is geometric with this mean, before the minimum length rules some out. It's a weak belief, and clear data overrides it. If you know how often changes come, use `:change_chance(p)` for each position. |
| `samples` | 1,000 | How many segmentations to return. |
| `steps_per_sample` | a thirtieth of the size, and at least 1,000 | The chain's steps for each one. |
| `burn_in` | 200 times that default | The steps before those. |
| `start` | `:many_pieces` | Where the chain starts. The other choice is `:fewest_pieces`. |
| `seed` | 0 | The same seed gives the same samples. |

Before it starts, `sample` sums roughly over the ways to cut the series. The chain uses those sums to
propose new boundaries for a whole stretch at once, so short promotions, seasons and other shifts
that are faster than the minimum length don't hold it in a poor compromise. Rough sums can slow the
chain down, but don't change its long-run answer.

**No fixed number of steps is enough for every series.** `sample` runs one start, so comparing two
runs is your job. Run again with another seed and the other start, as the demo does, and look at the
`disagreement`. About 0.05 is the noise in 1,000 samples. If it's much more, raise `steps_per_sample`
and `burn_in`. Agreement isn't proof, since two runs can fall into the same trap. These can still
trap a run, or slow it down:

- **A long series with two very different explanations,** such as measurements that could be one
  noisy piece or thousands of quiet ones. If their odds are close, a run may misjudge them, or keep
  to the wrong one for some of its samples. This has shown up at 100,000 values. Compare the two
  starts' `piece_counts()`, and raise `burn_in`.
- **Faint or gradual changes in a long series.** Beyond about 1,400 values, the sums try only some
  ends for each piece: the likeliest ones, down to 64 from about 30,000 values, and a spread of
  others. What they miss is left to moves of one or two boundaries, which are slower and which the
  minimum length can wedge. With hundreds of such changes, runs have differed by up to 0.1.
- **A thousand pieces or more.** The default steps don't grow with the number of pieces, so each
  boundary gets few, and its chance is noisier. Runs have differed by up to 0.2 with 1,000 pieces,
  and 0.4 with 10,000. Raise `steps_per_sample`.

With the defaults, up to 10,000 measurements take 0.5 to 2.5 seconds, 100,000 take 5 to 15 seconds,
and a million take one to three minutes. Counts take about half as long. Half or more of the time
can go to the sums, and asking for fewer steps doesn't save that. The sums usually take 100 to 500
bytes for each value, and the samples about 50 bytes for each of their pieces.

## Models

- `Counts(counts)` gives each piece a Poisson rate. Counts that scatter more than a Poisson's will
  show extra pieces.
- `Measurements(values)` gives each piece a normal mean and its own noise, so it also finds changes
  in the noise. `MeasurementPrior { noise_weight: 1000.0 }` holds the noise steady instead.

Both take their default priors from the data's range, so one wild value makes them slower to believe
in small changes. **A fill value such as 1e20 can hide a clear shift altogether.** Giving a `spread`,
as in `MeasurementPrior { spread: 10.0 }`, brings it back. If most neighboring readings are equal,
give a `noise` too, since the fill value then inflates that default as well. To set a prior yourself,
see `CountPrior` and `MeasurementPrior` in models/.

### Coarse readings

**If your readings often repeat, give the step that they were rounded to,** in their own units. For
whole degrees, that's `Measurements(values, MeasurementPrior { resolution: 1.0 })`. Steady readings
then come out as one piece, however seldom they flicker, and real changes in the level or the noise
are still found. Readings needn't be multiples of the step, and none is moved to one.

The default is 0, which means exact readings. A run of equal ones then looks like a piece with no
noise, so a steady year that flickers on one day in ten gets about 20 pieces, and 5,000 such readings
over 200.

The resolution is handled by an approximation:

- Each reading counts as an even spread of values within half a step of it, and its log likelihood
  is averaged over those. That adds `resolution² / 12` to the variance of every piece, and to the
  square of the prior's `noise`, given or not. So changes in noise far under a step aren't seen.
- How much rounding scatters the readings depends on where the level is between two steps, so the
  prior can't be sure of a noise that fine. `noise_weight` counts for at most `2 / share²`, where
  `share` is the part of the prior's variance that the resolution added. That never limits the
  default, and limits a weight of 1,000 if the noise is under about 1.3 steps.
- A level and its band are for the mean of the readings. Fifty equal ones get a band about a sixth of
  a step wide, though what they measure could be anywhere within half a step.

### Your own model

For another kind of piece, give your own type the three functions of `Model`:

```stet
import local/changepoints { Model, draw_gamma }
import math
import random { Rng }

// Exponential waits between events. A piece's rate has a gamma prior with shape 1 and rate 1.
data Waits { hours: List<F64> }

fn Waits.posterior(self, start: Int, end: Int) -> (F64, F64) {
  (1.0 + F64(end - start), 1.0 + math.sum(@hours[start..end]))
}

Waits is Model {
  fn size(self) -> Size { @hours.size }

  // The log probability of the piece's values, averaged over the prior. It has to be finite.
  fn log_evidence(self, start: Int, end: Int) -> F64 {
    (shape, rate) = @posterior(start, end)
    shape.ln_gamma() - shape * rate.ln()
  }

  fn draw_level(self, start: Int, end: Int, edit rng: Rng) -> F64 {
    (shape, rate) = @posterior(start, end)
    draw_gamma(shape, rate, edit rng)
  }
}
```

A run asks for the evidence of millions of pieces, of every length, so for a long series keep running
totals. It only asks about pieces that the minimum length and the required boundaries allow.

## What's proved

The proofs hold for any model. They're about calls that return, so they don't rule out a panic or
running out of memory, and they assume that the model's functions return.

**Your request**

- `sample` refuses a request if the minimum length is under 1, the size or the required boundaries
  leave no room for it, or an option is out of range. It serves every other request, unless the
  model gives an evidence or a level that isn't finite, and then it names that piece.
- Your options reach the chain as you gave them. `sample` gives the same samples as plain.stet, which
  sets out from your `start` with your `seed` and `prior`, and takes `burn_in` steps and then
  `steps_per_sample` for each sample, however large they are. `:fewest_pieces` has only your required
  boundaries, and the pieces of `:many_pieces` are under 16 values, or twice the minimum if that's
  more. The two versions share the step, so what it does with the prior is only tested.
- `Counts` and `Measurements` have as many values as you gave them. `Counts` keeps each count, and
  refuses the data just if it's empty, has a negative count or adds up to over 10^12. `Measurements`
  refuses a NaN or an infinity, and gives the position of one.
- `Measurements` stores every reading in its place, however far it is from the rest. It only changes
  the units: it subtracts one number from them all, which is between 0 and each of them, and divides
  them all by another. Working out a piece's evidence and level from what's stored is only tested.

**The chain**

- A step that rejects its proposal, has none or fails leaves the chain's boundaries as they were.
- After every accepted move, some rolls of the dice make the next step propose its reverse, and that
  restores the boundaries exactly. Every move that the rules allow can be proposed. A move changes
  one boundary, adds or removes a pair, or replaces any number in a row with others. Each of those
  rolls is one that fair dice could show, and `sample`'s dice show just what std's generator draws.
- **That proof stops at the generator.** It runs the real step on loaded dice, and doesn't show that
  any seed gives those rolls. For most very long recuts none can, since a seed has only 64 bits.
  So "could have proposed" means by some rolls of fair dice, and the chain keeps those recuts.
  `stet prove` calls the claims about loaded dice empty because they say nothing of the generator.

**The answer**

- There are as many segmentations as you asked for. Each covers the data exactly once, keeps your
  required boundaries and has no piece under the minimum length.
- The chance of a change at a position, or in a range, is the share of the samples that have one
  there. It's exactly 0 just if none do, and exactly 1 just if all do. A required boundary inside the
  data has a chance of 1, and a position under the minimum length from either end has 0.
- `piece_counts()` lists just the numbers of pieces that were sampled, each once and in order, with
  its share of the samples.
- The curve has a point for each position, made from one level of each sample: that of its piece
  which holds the position. Only a coverage outside 0 to 1 is refused. Working out the mean and the
  band from those levels is only tested.

## What's only tested

- That segmentations turn up as often as they should. On series of up to 15 values, the tests find
  the exact chance of every move from every state, and check the whole step's detailed balance
  against the exact posterior. They do so with pruned sums too. On a series of 120 values, they
  check it just as exactly for some drawn moves, such as recuts of 16 to 40 pieces.
- That the real generator does propose the reverse of each move, in runs on 10 values.
- The sums, against listing every segmentation, and the chance of each proposal made from them.
- The two models' evidence and levels, against numerical integration and known means, and their
  default priors. That they accept an ordinary prior.
- That a piece's evidence and level are those of its readings as you gave them, on drawn series with
  readings of either sign up to 1e140, with a resolution and without.
- That with a resolution, steady readings are one piece and real changes are found. The drawn series
  have up to 5,000 readings, a level on a step or between two, noise from 0.02 to 1.5 steps, and any
  of the prior's fields. Short ones are within 0.08 of their exact chances. Also that the units don't
  matter, and that one series keeps the samples that it had before there was a resolution.
- That giving a `spread`, and a `noise` for coarse readings, brings back a shift beside a fill value.
- The curve's means and bands, and the `disagreement` of two runs.
- That a refused request gets the right reason, and that the models refuse a bad prior, or
  measurements that are too far apart.
- That a model is only asked about pieces that the rules allow.
- That the default steps are enough for a short series with clear shifts. On 200 drawn series of
  three to five pieces, every chance is within 0.08 of the one from summing over every segmentation.
- That they're enough when the data shifts faster than pieces can follow. The same 0.08 holds on 100
  drawn series of promotions, waves, short runs and repeating patterns, of a few hundred values.
  Twenty years of seasonal counts, with each new year required, are within 0.1.
- That they're enough for pieces of 1 to 5 values, to the same 0.08. Drawn series of 30,000 values or
  more, with a minimum length of 360 or a prior that makes changes costly, are within 0.1.
- That the chain finds planted changes, in series of up to 100,000 values.

## What's checked at run time

- A model's evidence and levels. One that isn't finite fails the run.
- That two runs which are compared have the same size, and that `draw_gamma` gets a positive shape
  and rate. Otherwise the call panics.
