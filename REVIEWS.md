# Reviews

## 2027-01-09, at 15ce138

I called the package from another project, added as README.md says. The exact chances below come
from sums over every segmentation, written apart from the package and its models.

### What I tried

- 900 drawn series of 30 to 4,000 values, from both starts, against their exact chances. They mixed
  steps, waves, ramps and spikes with gaps, exposures, required boundaries, rounding and both priors.
  Some broke the rules and were refused. The rest were within 0.08, or 0.11 with over 1,000 pieces.
- 140 such series of 15,000 to 100,000 values, one start against the other, and then repeating
  patterns near the strength at which they become changes. That found the bug.
- About 500 summaries against their own samples, steady rounded readings of up to 60,000 values,
  extreme numbers and options, and README.md's three examples. Nothing panicked or took minutes.

### Bug: ten years of daily counts with a weekend dip get dozens of false changes, some as certain

```stet
fn shop(seed: Int, weekday: F64, weekend: F64) -> List<Int> {
  var rng = random.new(seed)
  List.filled_by(3650, day => {
    mean = if day % 7 < 5 { weekday } else { weekend }
    (mean + mean.sqrt() * rng.normal()).round().to_int_clamped(0, 999)
  })
}
```

Each row is `sample(Counts(counts), min_length)`, with every option at its default.

| Counts | Minimum | The right answer | What it gave |
|-|-|-|-|
| `shop(0, 110.0, 75.0)` | 2 | 1.6 pieces on average. No position is over 0.15, and 1967 has 0.0008. | 114 to 290 pieces, and 229 in the summary. 87 positions are over 0.9, and 1967 has 1. |
| `shop(6, 118.0, 60.0)` | 5 | 1.6 pieces on average. Position 2630 has 0.00004. | 34 to 101 pieces, and 59 in the summary. 2630 has 1. |
| `shop(3, 110.0, 74.0)` | 1 | 475 pieces on average. Position 1757 has 0.96. | 39 to 356 pieces, and 111 in the summary. 1757 has 0.001. |

Over the chain's seeds 0 to 19, the rows were wrong by 18 pieces or more for 12, 9 and 1 of them.
`:fewest_pieces` was right for all 20, so comparing the starts does show it. A `burn_in` of two million
mended every run that I tried but one of the second row's. It takes a dip of about this size: most
others were right.

README.md warns of two rival explanations, but "if their odds are close", "for some of its samples"
and "at 100,000 values". Here there are 3,650, every sample is wrong, and the odds aren't close: the
first row's answer has a chance of about 0.001. More burn-in may not help. With 15,000 counts that
repeat about 8, 93, 6 and a minimum of 10, the right answer is 2 pieces on average, and the default
start gave 278, or 356 with another seed and a `burn_in` of ten million.

### For the owner to decide

The program does what the ticket or README.md says in each of these, but they could hurt a user.

1. **The summary can leave out the largest change, though every sample has it.** With
   `var rng = random.new(9)`, take 69 readings of `rng.normal()` plus a level: 10 from position 0,
   11.5 from 15, 21.5 from 35 and 23 from 54. Mark 30 to 38 as missing, and use a minimum of 3.
   `change_chance_between(30, 40)` is 1. Yet the summary's boundaries are 13 and 53, for each of 10
   seeds, and its middle level is 15.9, which is near no reading. Those are the ticket's commonest
   positions: the jump is the first boundary in some samples and the second in others, and it's
   spread over the gap. It happened on 12 of 280 series like this one. It's the kind of miss that the
   ticket set out to end. Should the summary always keep a sure change?
2. **A summary's level can be far outside its piece's readings.** With `random.new(0)`, take 60
   readings of `rng.normal()` plus 10, or plus 13 from position 30. Put -9999 at position 10, and use a
   `spread` of 10 and a minimum of 5. The piece from 11 to 30 has only readings near 10, and its level
   is -29.6. With 1e20 there, it's 4e17. The curve that it averages includes samples in which the
   wild value's piece reaches further.
3. **The choice in a clash, which is NOTES.md's open question, is needed sooner than README.md says.**
   It came up with 7 pieces, and in about half of the runs with 20 to 30. From about 80 pieces, some
   summaries had a boundary with a chance under 0.01 of any change within 3 positions. One with 424
   pieces had no boundary within 2 positions of a change whose chance was 1.
4. **Thousands of pieces can be noisier than README.md's "0.4 with 10,000".** Take the counts 428, 546,
   309, repeated 3,333 times, with a minimum of 2, which give about 3,500 pieces. The default run and
   `:fewest_pieces` with seed 1 differ by 0.82 at one position.
5. **README.md's other limits are real, and a run gives no sign of them.** A 1e20 hid a shift of 3
   times the noise. A steady year of whole degrees got 34 pieces without a `resolution`. A steady year
   of counts of 1,000, give or take 100, got 116.
