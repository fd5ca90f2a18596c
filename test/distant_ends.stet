// Runs series in which a piece's best end fits badly until the piece is long, with the default
// steps, from both starts and ten seeds. The answers come from summing over every segmentation.

import changepoints { Counts, MeasurementPrior, Measurements }
import ./case { Case, passes, repeated }

fn main() -> u8 {
  // The minimum length keeps each promotion from having a piece of its own. The quiet stretch after
  // the required boundary only makes the series long.
  promotions = repeated([(300, 800), (900, 300), (300, 800), (900, 300), (300, 700), (300, 27_100)])

  // With the noise held steady, each piece that takes in a shift pays dearly for its scatter.
  levels =
    repeated([(20, 10), (40, 15), (10, 35), (40, 25), (10, 30), (60, 10), (10, 20), (60, 10)])
  values = List.filled_by(levels.size, at => F64(levels[at] + at % 2))
  steady = Measurements(values, MeasurementPrior { noise_weight: 1000.0 })

  passed = [
    passes(Counts(promotions), Case {
      number: 1,
      min_length: 720,
      required: [2900],
      prior: :change_chance(0.001),
      certain: [800, 2180],
    }),
    passes(steady, Case { number: 2, min_length: 14, certain: [], pieces: 1 }),
  ]

  if passed.has(false) { 1 } else { 0 }
}
