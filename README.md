# changepoints

A Stet package for a series that seems to shift now and then, when nobody knows how often. Give it
the data, a model for one piece and a minimum piece length. It runs a Markov chain that adds, removes
and slides boundaries, and returns sampled segmentations, the chance of each number of pieces, the
chance of a change at every position, an averaged curve with bands, and one segmentation that sums
them up.

Add it with `stet add DIR local/changepoints`, where DIR is this folder.

```stet
import local/changepoints { Counts }

fn main() {
  weekly = Counts([11, 14, 9, 12, 13, 25, 22, 27, 24, 21, 6, 8, 5, 7])
  posterior = changepoints.sample(weekly, min_length: 2)

  // One segmentation, for a report.
  for piece in posterior.summary().pieces {
    Console.print("weeks {piece.start} to {piece.end - 1}: rate {piece.level.to_fixed(1)}")
  }

  // How sure it is.
  for count in posterior.piece_counts() { Console.print("{count.pieces} pieces: {count.chance}") }
  Console.print("a change in weeks 4 to 6: {posterior.change_chance_between(4, 7)}")

  chances = posterior.change_chances()
  for week, point in posterior.curve() {
    band = "{point.low.to_fixed(1)} to {point.high.to_fixed(1)}"
    Console.print("week {week}: change {chances[week]}, rate {point.mean.to_fixed(1)} ({band})")
  }
}
```

**The summary hides how unsure each change is.** A doubtful change looks just like a certain one,
and one that could be anywhere in a month gets a single date. Look up whether there's a change near
a boundary with `change_chance_between`, where it could be with `change_chances()`, and how sure the
number of pieces is with `piece_counts()`.

Positions count from 0, and a change at position `i` means that a new piece starts with value `i`.
Bad input fails with a `Problem` that says what's wrong. demo/main.stet is a longer example, with a
required boundary and a chart. Build it with `stet build demo/main.stet -o tmp/demo`.

## What you get

| From a `Posterior` | What it is |
|-|-|
| `samples` | The segmentations. Each has `boundaries()`, and `pieces` with a `start`, an `end` and a drawn `level`. |
| `summary()` | One segmentation, in the same form as a sample. Its levels are averaged, and not drawn. |
| `piece_counts()` | Each number of pieces that was sampled, with its probability. |
| `change_chances()` | The probability of a change at each position. |
| `change_chance_between(start, end)` | The probability of any change from `start` up to but not including `end`. |
| `curve(coverage = 0.95)` | The mean level at each position, and a band for that level. |
| `disagreement(other)` | The largest gap between two runs' piece count or change probabilities. |

### The summary

- It has the number of pieces that was sampled most often, or the fewest on a tie.
- Its boundaries come from the samples that have that many pieces. The first is at the commonest
  position of their first boundary, the second at that of their second, and so on. A tie goes to the
  earliest.
- **It always keeps your minimum length and required boundaries.** The commonest positions may not:
  if some samples have an extra change early and others have one late, the first and the second
  boundary can both be commonest at one position. That's usual with hundreds of pieces. The summary
  then takes, from the same samples, the positions that keep the rules and match the most of their
  boundaries in all.
- A piece's level is the plain average of the curve's means over its observed positions, whatever
  their exposures.

It takes one to two times as long as `curve()`.

## Options

Pass them as a third argument, as in `changepoints.Options { required: [10], seed: 7 }`.

| Option | Default | Meaning |
|-|-|-|
| `required` | `[]` | Boundaries that every segmentation keeps. |
| `prior` | `:expected_changes(1.0)` | The number of other changes is geometric with this mean, before the minimum length rules some out. It's a weak belief, and clear data overrides it. If you know how often changes come, use `:change_chance(p)` for each position. |
| `samples` | 1,000 | How many segmentations to return. |
| `steps_per_sample` | a thirtieth of the observed values, and at least 1,000 | The chain's steps for each one. |
| `burn_in` | 200 times that default | The steps before those. |
| `start` | `:many_pieces` | Where the chain starts. The other choice is `:fewest_pieces`. |
| `seed` | 0 | The same seed gives the same samples. |

Before it starts, `sample` sums roughly over the ways to cut the series. The chain uses those sums to
propose new boundaries for a whole stretch at once, so short promotions, seasons and other shifts
that are faster than the minimum length don't hold it in a poor compromise. Rough sums can slow the
chain down, but don't change its long-run answer.

**No fixed number of steps is enough for every series.** `sample` runs one start, so comparing two
runs is your job. Run again with another seed and the other start, as the demo does, and look at the
`disagreement`. About 0.05 is the noise in 1,000 samples. If it's much more, raise `steps_per_sample`
and `burn_in`. Agreement isn't proof, since two runs can fall into the same trap. These can still
trap a run, or slow it down:

- **A long series with two very different explanations,** such as measurements that could be one
  noisy piece or thousands of quiet ones. If their odds are close, a run may misjudge them, or keep
  to the wrong one for some of its samples. This has shown up at 100,000 values. Compare the two
  starts' `piece_counts()`, and raise `burn_in`.
- **Faint or gradual changes in a long series.** Beyond about 1,400 values, the sums try only some
  ends for each piece: the likeliest ones, down to 64 from about 30,000 values, and a spread of
  others. What they miss is left to moves of one or two boundaries, which are slower and which the
  minimum length can wedge. With hundreds of such changes, runs have differed by up to 0.1.
- **A thousand pieces or more.** The default steps don't grow with the number of pieces, so each
  boundary gets few, and its chance is noisier. Runs have differed by up to 0.2 with 1,000 pieces,
  and 0.4 with 10,000. Raise `steps_per_sample`.

With the defaults, up to 10,000 measurements take 0.5 to 2.5 seconds, 100,000 take 5 to 15 seconds,
and a million take one to three minutes. Counts take about half as long, and up to half as long
again with an exposure. Only observed values count here, since the chain skips gaps. Half or more of
the time can go to the sums, and asking for fewer steps doesn't save that. The sums usually take 100
to 500 bytes for each value, and the samples about 50 bytes for each of their pieces.

## Models

- `Counts(counts)` gives each piece a Poisson rate. Counts that scatter more than a Poisson's will
  show extra pieces. **Large counts which scatter like that do better as measurements,** each
  divided by its exposure if it has one.
- `Measurements(values)` gives each piece a normal mean and its own noise, so it also finds changes
  in the noise. `MeasurementPrior { noise_weight: 1000.0 }` holds the noise steady instead.

Both take their default priors from the data's range, so one wild value makes them slower to believe
in small changes. **A fill value such as 1e20 can hide a clear shift altogether.** Giving a `spread`,
as in `MeasurementPrior { spread: 10.0 }`, brings it back. If most neighboring readings are equal,
give a `noise` too, since the fill value then inflates that default as well. To set a prior yourself,
see `CountPrior` and `MeasurementPrior` in models/.

### Exposure and missing positions

```stet
import local/changepoints { Counts, Measurements }

fn main() {
  // A shop's sales and its hours. It closes on Sundays, and the till was broken on day 9.
  sales = [41, 38, 43, 40, 37, 16, 0, 42, 39, -1, 62, 59, 24, 0, 61, 58, 63]
  week = [8.0, 8.0, 8.0, 8.0, 8.0, 3.0, 0.0]
  hours = List.filled_by(sales.size, day => week[day % 7])
  shop = changepoints.sample(Counts(sales, missing: [9], exposure: hours), min_length: 3)
  for day, point in shop.curve() {
    Console.print("day {day}: {point.mean.to_fixed(1)} sales an hour")
  }

  // A sensor that was down from 4 to 6.
  down = F64.nan()
  readings = [9.8, 10.1, 10.3, 9.9, down, down, down, 20.2, 19.7, 20.1, 19.9]
  sensor = changepoints.sample(Measurements(readings, missing: [4, 5, 6]), min_length: 3)
  Console.print("a change from 4 to 7: {sensor.change_chance_between(4, 8).to_fixed(2)}")
}
```

Run it with `stet run demo/uneven.stet`.

**Counts can have an `exposure` for each position,** such as patient-days or hours open. A count's
mean is then its piece's rate times its exposure. Levels, the curve and the prior's `mean` are rates
per unit, and no chance depends on the units. A count of 0 with an exposure of 0 is missing.

**Either model takes a list of `missing` positions.** Whatever is stored at those is ignored, and
the default priors come from the others, which are the observed values.

- Positions keep your numbering everywhere, and the curve goes on through gaps.
- The minimum length counts observed values only, so a gap at either end belongs to the first or
  last piece. A required boundary may be in a gap.
- Beforehand, a change is as likely at a missing position as at any other that the rules allow. One
  that happens during a gap is shared evenly among its positions and the one just after it, so look
  at `change_chance_between`.
- **A shift that comes and goes within a gap can't be seen, and the band doesn't allow for one.** It
  only covers the pieces on either side.

An exposure that's negative, NaN or infinite, a count above 0 with an exposure of 0 and a mark
outside the series are each refused with the position. More or fewer exposures than counts are
refused too, as is a series with nothing observed. Exposures are refused as too extreme if their sum,
a level or the count that the prior expects could come near 1e308. So they are if rounding would
distort the odds, which takes counts that add up to over 7e10 and exposures over 1e40 times apart.

### Coarse readings

**If your readings often repeat, give the step that they were rounded to,** in their own units. For
whole degrees, that's `Measurements(values, MeasurementPrior { resolution: 1.0 })`. Steady readings
then come out as one piece, however seldom they flicker, and real changes in the level or the noise
are still found. Readings needn't be multiples of the step, and none is moved to one.

The default is 0, which means exact readings. A run of equal ones then looks like a piece with no
noise, so a steady year that flickers on one day in ten gets about 20 pieces, and 5,000 such readings
over 200.

The resolution is handled by an approximation:

- Each reading counts as an even spread of values within half a step of it, and its log likelihood
  is averaged over those. That adds `resolution² / 12` to the variance of every piece, and to the
  square of the prior's `noise`, given or not. So changes in noise far under a step aren't seen.
- How much rounding scatters the readings depends on where the level is between two steps, so the
  prior can't be sure of a noise that fine. `noise_weight` counts for at most `2 / share²`, where
  `share` is the part of the prior's variance that the resolution added. That never limits the
  default, and limits a weight of 1,000 if the noise is under about 1.3 steps.
- A level and its band are for the mean of the readings. Fifty equal ones get a band about a sixth of
  a step wide, though what they measure could be anywhere within half a step.

### Your own model

For another kind of piece, give your own type the three functions of `Model`:

```stet
import local/changepoints { Model, draw_gamma }
import math
import random { Rng }

// Exponential waits between events. A piece's rate has a gamma prior with shape 1 and rate 1.
data Waits { hours: List<F64> }

fn Waits.posterior(self, start: Int, end: Int) -> (F64, F64) {
  (1.0 + F64(end - start), 1.0 + math.sum(@hours[start..end]))
}

Waits is Model {
  fn size(self) -> Size { @hours.size }

  // The log probability of the piece's values, averaged over the prior. It has to be finite.
  fn log_evidence(self, start: Int, end: Int) -> F64 {
    (shape, rate) = @posterior(start, end)
    shape.ln_gamma() - shape * rate.ln()
  }

  fn draw_level(self, start: Int, end: Int, edit rng: Rng) -> F64 {
    (shape, rate) = @posterior(start, end)
    draw_gamma(shape, rate, edit rng)
  }
}
```

A run asks for the evidence of millions of pieces, of every length, so for a long series keep running
totals. It only asks about pieces that the minimum length and the required boundaries allow.

If your series has missing positions, list them in a fourth function:

```stet
  fn marked_missing(self) -> List<Int> { @outage }
```

Pieces are still in your numbering, so **your other functions have to skip those positions.** A
piece's evidence mustn't depend on how many of them it has at either end: a run asks about a
boundary just after a gap, and uses the answer for every position in it. tests/own_model.tests has
such a model.

## What's proved

The proofs hold for any model. They're about calls that return, so they don't rule out a panic or
running out of memory, and they assume that the model's functions return. **They don't show that the
chances are right for your data.** That's only tested, and a run can be trapped, as "Options" says.

**Your request**

- `sample` refuses a request if the minimum length is under 1, the series or the required boundaries
  leave too few observed values for it, a missing position is outside the series, or an option is
  out of range. It serves every other request, unless the model gives an evidence or a level that
  isn't finite, and then it names that piece, in your numbering.
- Your options reach the chain as you gave them. It sets out from your `start` with your `seed` and
  `prior`, and takes `burn_in` steps and then `steps_per_sample` for each sample, as plain.stet
  spells out. What a step does with the prior is only tested.
- `:fewest_pieces` starts with only your required boundaries. `:many_pieces` starts with pieces of
  under 16 observed values, or under twice the minimum if that's more.
- `Counts` and `Measurements` have as many positions as you gave them. The missing ones are just
  those that you marked, and those with a count and an exposure of 0.
- Whatever is stored at the marked positions, either one gives the same model or the same refusal.
  Skipping them in a model of your own is your job.
- `Counts` keeps each observed count and exposure. It refuses the data if nothing is observed, a
  mark is outside it, the exposures aren't one for each count, an observed one isn't positive and
  finite, or the observed counts have a negative one or add up to over 10^12. Otherwise it can only
  refuse the prior, or exposures as too extreme, and which ones those are is only tested.
- `Measurements` refuses an unmarked NaN or infinity, and gives the position of one. It can also
  refuse the prior, or readings as too far apart, and that it accepts the rest is only tested.
- If it accepts your readings, it stores every observed one in its place, however far it is from the
  rest. It only changes the units: it subtracts one number from them all, which makes none of them
  larger, and divides them all by another.
- For both models, working out a piece's evidence and level from what's stored is only tested.

**The chain**

It places boundaries between observed values. If one falls at a gap, each sample draws its position.

- A step that rejects its proposal, has none or fails leaves the chain's boundaries as they were.
- Every move that the rules allow can be proposed. A move adds, removes or slides one boundary, adds
  or removes a pair, or recuts, which replaces any number in a row with others.
- After every accepted move, the next step can propose its reverse, which restores the boundaries
  exactly.
- **"Can propose" means on some rolls of fair dice.** `sample` takes its rolls straight from std's
  random generator, but the proof doesn't show that any seed gives those rolls. For most very long
  recuts none can, since a seed has only 64 bits. The proof chooses the rolls itself, so `stet prove`
  calls two of its claims empty for the real generator.

**The answer**

- There are as many segmentations as you asked for. Each covers every position exactly once, keeps
  your required boundaries and has at least the minimum length of observed values in each piece.
- The summary keeps those same rules, and asking again gives the same one. It has the commonest
  number of pieces, or the fewest on a tie. Its levels are only tested.
- Among the samples with that many pieces, the summary's first boundary is the first of some sample,
  its second is the second of some sample, and so on. If the commonest positions keep the rules, with
  ties going to the earliest, it has just those. Which it has otherwise is only tested. **Either way,
  it can leave out a change that every sample has,** unless you required it.
- The chance of a change at a position, or in a range, is the share of the samples that have one
  there. It's exactly 0 just if none do, and exactly 1 just if all do. A required boundary inside
  the data has a chance of 1, and a position with too few observed values before it, or from it on,
  has 0.
- `piece_counts()` lists just the numbers of pieces that were sampled, each once and in order, with
  its share of the samples.
- The curve has a point for each position, made from one level of each sample: that of its piece
  which holds the position. Only a coverage outside 0 to 1 is refused. Working out the mean and the
  band from those levels is only tested.

## What's only tested

- That segmentations turn up as often as they should. On series of up to 15 values, the tests find
  the exact chance of every move from every state, and check the whole step's detailed balance
  against the exact posterior. They do so with pruned sums too. On a series of 120 values, they
  check it just as exactly for some drawn moves, such as recuts of 16 to 40 pieces.
- That gaps keep that true. For drawn gaps and rules on 10 positions, the weights that the chain is
  given and the draws within gaps make the exact posterior, under either prior.
- That the real generator does propose the reverse of each move, in runs on 10 values.
- The sums, against listing every segmentation, and the chance of each proposal made from them.
- The two models' evidence and levels, against numerical integration and known means, and their
  default priors. That they accept an ordinary prior.
- That a piece's evidence and level are those of its readings as you gave them, on drawn series with
  readings of either sign up to 1e140, with a resolution and without.
- That either model gives the evidence and levels that it would with the missing values taken out.
- That each exposure is used as given, on drawn series with exposures from 1e-200 to 1e200, and that
  their units don't change the odds. That any exposures are refused, or give finite answers.
- That with a resolution, steady readings are one piece and real changes are found. The drawn series
  have up to 5,000 readings, a level on a step or between two, noise from 0.02 to 1.5 steps, and any
  of the prior's fields. Short ones are within 0.08 of their exact chances. Also that the units don't
  matter, and that one series keeps the samples that it had before there was a resolution.
- That giving a `spread`, and a `noise` for coarse readings, brings back a shift beside a fill value.
- The curve's means and bands, and the `disagreement` of two runs.
- That the summary's levels are the averages of the curve. That where the commonest positions break
  a rule, its boundaries are the best that keep them all, against listing every segmentation of 10
  positions.
- That a refused request gets the right reason, and that the models refuse a bad prior, or
  measurements that are too far apart.
- That a model is only asked about pieces that the rules allow.
- That the default steps are enough for a short series with clear shifts. On 200 drawn series of
  three to five pieces, every chance is within 0.08 of the one from summing over every segmentation.
- That they're enough when the data shifts faster than pieces can follow. The same 0.08 holds on 100
  drawn series of promotions, waves, short runs and repeating patterns, of a few hundred values.
  Twenty years of seasonal counts, with each new year required, are within 0.1.
- That they're enough for pieces of 1 to 5 values, to the same 0.08. Drawn series of 30,000 values or
  more, with a minimum length of 360 or a prior that makes changes costly, are within 0.1.
- That they're enough with gaps and uneven exposure, to the same 0.08 on 120 drawn series, and that
  a change is shared evenly over a gap of up to ten million positions.
- That the chain finds planted changes, in series of up to 100,000 values.

## What's checked at run time

- A model's evidence and levels. One that isn't finite fails the run.
- That weighing a boundary by the length of its gap leaves the evidence finite. It would panic if
  not, though the weight is under 40 and can't overflow anything.
- That the summary's levels are finite, and that some choice of its boundaries keeps the rules. It
  would panic if not, though a level lies among the curve's means and each sample is such a choice.
- That two runs which are compared have the same size, and that `draw_gamma` gets a positive shape
  and rate. Otherwise the call panics.
