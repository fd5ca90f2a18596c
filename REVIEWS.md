# Reviews

## 2027-01-09, at 15ce138

I called the package from another project, added as README.md says. The exact chances below come
from sums over every segmentation, written apart from the package and its models.

### What I tried

- 900 drawn series of 30 to 4,000 values, from both starts, against their exact chances. They mixed
  steps, waves, ramps and spikes with gaps, exposures, required boundaries, rounding and both priors.
  Some broke the rules and were refused. The rest were within 0.08, or 0.11 with over 1,000 pieces.
- 140 such series of 15,000 to 100,000 values, one start against the other, and then repeating
  patterns near the strength at which they become changes. That found the bug.
- About 500 summaries against their own samples, steady rounded readings of up to 60,000 values,
  extreme numbers and options, and README.md's three examples. Nothing panicked or took minutes.

### Bug: ten years of daily counts with a weekend dip get dozens of false changes, some as certain

```stet
fn shop(seed: Int, weekday: F64, weekend: F64) -> List<Int> {
  var rng = random.new(seed)
  List.filled_by(3650, day => {
    mean = if day % 7 < 5 { weekday } else { weekend }
    (mean + mean.sqrt() * rng.normal()).round().to_int_clamped(0, 999)
  })
}
```

Each row is `sample(Counts(counts), min_length)`, with every option at its default.

| Counts | Minimum | The right answer | What it gave |
|-|-|-|-|
| `shop(0, 110.0, 75.0)` | 2 | 1.6 pieces on average. No position is over 0.15, and 1967 has 0.0008. | 114 to 290 pieces, and 229 in the summary. 87 positions are over 0.9, and 1967 has 1. |
| `shop(6, 118.0, 60.0)` | 5 | 1.6 pieces on average. Position 2630 has 0.00004. | 34 to 101 pieces, and 59 in the summary. 2630 has 1. |
| `shop(3, 110.0, 74.0)` | 1 | 475 pieces on average. Position 1757 has 0.96. | 39 to 356 pieces, and 111 in the summary. 1757 has 0.001. |

Over the chain's seeds 0 to 19, the rows were wrong by 18 pieces or more for 12, 9 and 1 of them.
`:fewest_pieces` was right for all 20, so comparing the starts does show it. A `burn_in` of two million
mended every run that I tried but one of the second row's. It takes a dip of about this size: most
others were right.

README.md warns of two rival explanations, but "if their odds are close", "for some of its samples"
and "at 100,000 values". Here there are 3,650, every sample is wrong, and the odds aren't close: the
first row's answer has a chance of about 0.001. More burn-in may not help. With 15,000 counts that
repeat about 8, 93, 6 and a minimum of 10, the right answer is 2 pieces on average, and the default
start gave 278, or 356 with another seed and a `burn_in` of ten million.

### For the owner to decide

The program does what the ticket or README.md says in each of these, but they could hurt a user.

1. **The summary can leave out the largest change, though every sample has it.** With
   `var rng = random.new(9)`, take 69 readings of `rng.normal()` plus a level: 10 from position 0,
   11.5 from 15, 21.5 from 35 and 23 from 54. Mark 30 to 38 as missing, and use a minimum of 3.
   `change_chance_between(30, 40)` is 1. Yet the summary's boundaries are 13 and 53, for each of 10
   seeds, and its middle level is 15.9, which is near no reading. Those are the ticket's commonest
   positions: the jump is the first boundary in some samples and the second in others, and it's
   spread over the gap. It happened on 12 of 280 series like this one. It's the kind of miss that the
   ticket set out to end. Should the summary always keep a sure change?
2. **A summary's level can be far outside its piece's readings.** With `random.new(0)`, take 60
   readings of `rng.normal()` plus 10, or plus 13 from position 30. Put -9999 at position 10, and use a
   `spread` of 10 and a minimum of 5. The piece from 11 to 30 has only readings near 10, and its level
   is -29.6. With 1e20 there, it's 4e17. The curve that it averages includes samples in which the
   wild value's piece reaches further.
3. **The choice in a clash, which is NOTES.md's open question, is needed sooner than README.md says.**
   It came up with 7 pieces, and in about half of the runs with 20 to 30. From about 80 pieces, some
   summaries had a boundary with a chance under 0.01 of any change within 3 positions. One with 424
   pieces had no boundary within 2 positions of a change whose chance was 1.
4. **Thousands of pieces can be noisier than README.md's "0.4 with 10,000".** Take the counts 428, 546,
   309, repeated 3,333 times, with a minimum of 2, which give about 3,500 pieces. The default run and
   `:fewest_pieces` with seed 1 differ by 0.82 at one position.
5. **README.md's other limits are real, and a run gives no sign of them.** A 1e20 hid a shift of 3
   times the noise. A steady year of whole degrees got 34 pieces without a `resolution`. A steady year
   of counts of 1,000, give or take 100, got 116.

## 2027-01-09, a second look, at 69edace

The code is as it was in the review above, so its findings stand. I called the package from another
project, and worked out the exact answers apart from it.

### What I tried

- Clear planted changes beside a much noisier or higher stretch. That found bug 1.
- A few hundred repeating patterns, looking for one that fools both starts. That found bug 2.
- 600 short series with given priors, gaps, exposures and required boundaries, against listing every
  segmentation. The right ones were refused. The others' chances and bands' tails were within about
  0.01, and their curves' means were right.
- 48 series of 30,000 to 80,000 values with faint changes, against exact draws. In two, one start
  fell into the trap that the review above found. See also point 2 below.
- Models of my own that wrap `Counts`, forbid long pieces or tie everywhere, runs in several tasks at
  once, `draw_gamma`, and steady rounded readings under both priors.
- Times with extreme priors, 200,000 samples, 14,000 required boundaries and a million positions.
  Nothing panicked or took minutes, and the summary never took twice as long as the curve.

### Bug 1: a noisier stretch elsewhere hides a plain change in measurements, with a chance of 0

A site has about 100 visits a day, then 300 from day 60, and then 20,000 from day 120, each give or
take a tenth. README.md recommends `Measurements` for such counts.

```stet
fn visits(seed: Int, days: Int) -> List<F64> {
  var rng = random.new(seed)
  List.filled_by(days, day => {
    level = if day < 60 { 100.0 } else if day < 120 { 300.0 } else { 20000.0 }
    level * (1.0 + 0.1 * rng.normal())
  })
}
```

- **Input:** `sample(Measurements(visits(0, 365)), 5)`.
- **The right answer** has a sure change at 60. The 60 readings before it are from 83 to 121, and the
  60 after it from 222 to 375. README.md says that each piece has its own noise. With only the first
  120, 200 or 280 days, the package itself gives that change a chance of 1.
- **What it gave:** `change_chance_between(1, 120)` is 0. The summary has one piece from 0 to 120,
  with a level of 202. Day 10's band is 168 to 235, which holds neither true level.

So adding later days, in which nothing changes, erases an earlier change. The chance was 0 for all
of the data's seeds 0 to 19, from both starts, and their `disagreement` was at most 0.006.

It happens with a `resolution` too, where README.md says that "real changes in the level or the noise
are still found". Take a meter's readings of 100 times 0, 100 times 5 and 100 times 1,500, with
`resolution: 1.0` and a minimum of 5. The change at 100 has a chance of 0, and the level on both sides
is 2.5, with a band of 1.5 to 3.4. Without the last 100 readings, its chance is 1.

README.md warns only of a wild or fill value, and neither series has one. Its first remedy, a
`spread`, didn't help: I tried 10, 200 and 20,000 on the visits, and 10 and 1,500 on the meter. A
`noise` of 10 mends the visits and one of 0.5 the meter, but README.md suggests a `noise` only if most
neighboring readings are equal.

### Bug 2: both starts can agree on one piece when the right answer has over a thousand

These are counts for three shifts a day, over three years or one.

```stet
fn shifts(seed: Int, size: Int, means: [F64]) -> List<Int> {
  var rng = random.new(seed)
  List.filled_by(size, at => {
    mean = means[at % means.size]
    (mean + mean.sqrt() * rng.normal()).round().to_int_clamped(0, 999)
  })
}
```

Each row is `sample(Counts(counts), 1)`. The right answer sums over every segmentation, with the
package's default model and prior. I ran ten seeds from each start.

| Counts | The right answer | What it gave |
|-|-|-|
| `shifts(0, 3285, [20.0, 35.0, 51.0])` | 1,605 pieces on average. 100 or fewer have a chance of 1e-24. | 1.1 pieces on average in all 20 runs. With the defaults, one piece has a chance of 0.95. |
| `shifts(5, 3285, [72.0, 100.0, 128.0])` | 1,459 pieces. 100 or fewer have 3e-19. | 1.0 pieces in all 20 runs. |
| `shifts(11, 1095, [72.0, 100.0, 128.0])` | 603 pieces. 100 or fewer have 2e-17. | 2 to 6 pieces in 19 runs, and 599 in one. |

This is kin to the bug above, but there `:fewest_pieces` was always right. Here, in the first two
rows, README.md's check passes, with a `disagreement` of at most 0.016. A `burn_in` of 20 million and
10,000 steps for each sample left the first row as it was, from both starts. README.md does say that
agreement isn't proof, but the trap that it describes needs a long series and close odds.

It takes a pattern of about this strength. With 52 in place of 51, all 8 series that I drew were
right, and with 51, 4 of 8 were wrong from both starts.

### For the owner to decide

1. **The default burn-in can be too short, and `disagreement` can pass that off as noise.** With
   `var rng = random.new(0)`, take 100,000 counts of `Int(rng.chance(0.001))`. Use
   `CountPrior { mean: 0.001, shape: 5.0 }`, `:expected_changes(20.0)` and a minimum of 1. The first
   sample has 5,696 pieces, 110 samples have over 1,000, and the average is 397. `:fewest_pieces` with
   seed 1 averages 24, and a `burn_in` of five million gives 23. Yet the two starts' `disagreement` is
   0.047, which README.md calls noise. Four of five seeds were like that. Should `disagreement`
   notice a difference that's spread over many piece counts?
2. **Hundreds of faint changes can be noisier than README.md's "up to 0.1".** With 400 to 450 pieces
   in 80,000 values, the two starts differed by 0.14, and the chance of a change in a range of 100
   positions was up to 0.28 from the exact one.
