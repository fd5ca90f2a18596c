// The level at each position, averaged over the samples.

import sorted
import ./segmentation { Segmentation }

// The mean level at one position, and a band around it.
pub data CurvePoint { mean: F64, low: F64, high: F64 }

// Sweeps along the series, keeping each sample's level at the current position. The band only has
// to be worked out again where some sample starts a piece.
pub fn average(samples: [Segmentation], size: Size, coverage: F64) -> List<CurvePoint> {
  require samples.size >= 1, 0.0 <= coverage <= 1.0

  var starting_at = Map<Int, List<(Int, F64)>>()
  for which, sample in samples {
    for piece in sample.pieces {
      starting_at.get_or_insert(piece.start, []).push((which, piece.level))
    }
  }

  var levels = List.filled(samples.size, 0.0), points = List<CurvePoint>()
  for at in 0..size {
    if starting_at.get(at) is some(starts) {
      for (which, level) in starts { levels[which] = level }
      points.push(summarize(levels, coverage))
    } else {
      points.push(points[at - 1])  // Every sample starts a piece at 0.
    }
  }

  points
}

fn summarize(levels: [F64], coverage: F64) -> CurvePoint {
  tail = (1.0 - coverage) / 2.0
  band = sorted.quantiles(levels, [tail, 1.0 - tail]) else panic("levels are finite")

  // Summing differences keeps the mean of equal levels exact, and inside its band.
  var offset = 0.0
  for level in levels { offset += (level - band[0]) / F64(levels.size) }
  CurvePoint { mean: band[0] + offset, low: band[0], high: band[1] }
}
