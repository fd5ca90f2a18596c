# Notes

## Open questions
- The commonest positions of the summary's boundaries, each taken by itself, can break rules 1 to 3.
  The first and the second can both be commonest at the same position, for one. Those rules win, and
  "Other rules" says which boundaries the summary has then. Is that the choice that you want?

## What must always hold
1. Every segmentation that I get, whether a sample or the summary, covers every position exactly
   once, missing or not.
2. It keeps every boundary that I required, exactly where I put it.
3. Each of its pieces has at least my minimum length of observed values.
4. A rejected proposal leaves the chain where it was.
5. Every accepted move has a reverse move that the sampler could have proposed, on some rolls of
   fair dice.
6. In a long run, each segmentation turns up as often as my data, exposure, model and prior say it
   should, however many ways there are to move to it or away from it.
7. Input that can't give a sound answer is refused with a reason, and is never quietly altered. My
   readings and exposures are used as I gave them, whichever piece they're in and however far from
   the rest.
8. When I give the resolution, rounding alone doesn't make a steady series look as if it changed.
9. A missing position is never evidence: whatever is stored there, my answer is the same.
10. No chance depends on the exposure's units.
11. The same result always gives the same summary, however often I ask.

## Other rules
- SPEC.md's "odds of each piece count" are probabilities.
- Required boundaries may be in any order. Repeats, 0 and the size of the data are accepted, and add
  nothing. A required boundary inside the data has a change chance of 1, but the prior doesn't count
  it as a change.
- Position 0 never has a change.
- The summary has the number of pieces that was sampled most often, and the fewest on a tie. Among
  the samples with that many, its first boundary is at the commonest position of their first, and so
  on, and the earliest on a tie. Required boundaries are numbered along with the others.
- If those positions break rules 1 to 3, the summary keeps its number of pieces, and still takes each
  boundary from where those samples have that one. Of the choices that keep the rules, it's the one
  that matches the most of their boundaries in all, and the earliest on a tie.
- A level in the summary is the plain average of the curve's means over the piece's observed
  positions, whatever their exposures.
- Besides single boundaries, the chain adds and removes two neighboring ones at once, so that it can
  find a short blip. It also recuts any number in a row at once, up to the whole series, so that the
  minimum length can't hold them in a poor compromise.
- Evidence that isn't finite can fail a run before its first step, for a piece that no sample would
  have had.
- Counts may add up to at most 10^12, since beyond that rounding would distort the odds.
- Missing positions may be marked in any order, and repeats add nothing. Both the count and the
  exposure at a marked position are ignored.
- A model's evidence may not depend on where in a gap its piece starts or ends. Nothing detects one
  that does.
- A later version may add cases to `Problem`.
- An empty list of exposures is too few, and isn't the same as giving none.
- If several pieces are too short, the refusal names one of them, and not always the first.
- A built-in model gives a log evidence of 0 for a piece with nothing observed. `sample` never asks
  about one.
- Measurements that are all equal, or a single one, are taken to have no noise, so their band has no
  width unless the prior gives a `noise` or a `resolution`.
- Measurements over about 1e150 times their noise from the center are refused as too far apart. That
  includes a noiseless decay toward 0, unless the prior gives a `noise` or a `resolution`.
- Comparing runs on series of different sizes is a caller's mistake, and panics.
