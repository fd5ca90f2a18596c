// Runs series whose pieces are shorter than those of either start, with the default options.

import changepoints { Counts }
import ./case { Case, passes }

fn main() -> u8 {
  // Summing over every segmentation gives each count a piece of its own.
  alternating = Counts(List.filled_by(240, at => 40 + at % 2 * 46))
  everywhere = List.filled_by(239, i => i + 1)
  if passes(alternating, Case { number: 1, min_length: 1, certain: everywhere }) { 0 } else { 1 }
}
