// The level at each position, averaged over the samples.

import sorted
import ./segmentation { Segmentation }

// The mean level at one position, and a band around it.
pub data CurvePoint { mean: F64, low: F64, high: F64 }

// Sweeps along the series, keeping each sample's level at the current position. The band only has
// to be worked out again where some sample starts a piece.
pub fn average(samples: [Segmentation], size: Size, coverage: F64) -> List<CurvePoint> {
  require samples.size >= 1, 0.0 <= coverage <= 1.0
  proved require every sample in samples { sample.size() == size }
  claim result.size == size
  claim every at, point in result { is_point_at(point, samples, at, coverage) }

  starting_at = levels_by_start(samples)
  var levels = List.filled(samples.size, 0.0), points = List<CurvePoint>()
  for at in 0..size {
    invariant levels.size == samples.size and points.size == at
    invariant at == 0 or identical(levels, levels_at(samples, at - 1))
    invariant every done, point in points { is_point_at(point, samples, done, coverage) }

    proof every_level_goes_on(samples, at)
    if starting_at.get(at) is some(starts) {
      spec before = levels
      for i, (which, level) in starts {
        invariant levels.size == samples.size
        invariant every other in 0..samples.size {
          identical(levels[other], samples[other].level_at(at))
            or (identical(levels[other], before[other])
              and every j in 0..i { starts[j].0 != other })
        }

        levels[which] = level
      }

      prove identical(levels, levels_at(samples, at))
      points.push(summarize(levels, coverage) else panic("levels are finite"))
    } else {
      prove identical(levels, levels_at(samples, at))
      points.push(points[at - 1])  // Every sample starts a piece at 0.
    }
  }

  points
}

// Whether this is what the position gives when it's worked out by itself.
pub spec fn is_point_at(
  point: CurvePoint,
  samples: [Segmentation],
  at: Int,
  coverage: F64,
) -> Bool {
  summarize(levels_at(samples, at), coverage) is some(alone) and identical(point, alone)
}

spec fn levels_at(samples: [Segmentation], at: Int) -> [F64] {
  samples.map(sample => sample.level_at(at))
}

proof fn every_level_goes_on(samples: [Segmentation], at: Int) {
  require every sample in samples { 0 <= at < sample.size() }
  claim every sample in samples {
    (any piece in sample.pieces { piece.start == at })
      or (at > 0 and identical(sample.level_at(at), sample.level_at(at - 1)))
  }
}

// Returns, for each position where pieces start, which samples they're in and their levels.
fn levels_by_start(samples: [Segmentation]) -> Map<Int, List<(Int, F64)>> {
  claim are_true_starts(result, samples)
  claim every which, sample in samples {
    every piece in sample.pieces { lists(result, piece.start, which) }
  }

  var starting_at = Map<Int, List<(Int, F64)>>()
  for which, sample in samples {
    invariant are_true_starts(starting_at, samples)
    invariant every done in 0..which {
      every piece in samples[done].pieces { lists(starting_at, piece.start, done) }
    }

    for i, piece in sample.pieces {
      invariant are_true_starts(starting_at, samples)
      invariant every done in 0..which {
        every other in samples[done].pieces { lists(starting_at, other.start, done) }
      }

      invariant every j in 0..i { lists(starting_at, sample.pieces[j].start, which) }

      starting_at.get_or_insert(piece.start, []).push((which, piece.level))
    }
  }

  starting_at
}

spec fn are_true_starts(starting_at: Map<Int, List<(Int, F64)>>, samples: [Segmentation]) -> Bool {
  every at, starts in starting_at {
    every start in starts {
      0 <= start.0 < samples.size and identical(start.1, samples[start.0].level_at(at))
    }
  }
}

spec fn lists(starting_at: Map<Int, List<(Int, F64)>>, at: Int, which: Int) -> Bool {
  starting_at.get(at) is some(starts) and any start in starts { start.0 == which }
}

// Returns none if a level is a NaN.
fn summarize(levels: [F64], coverage: F64) -> CurvePoint? {
  tail = (1.0 - coverage) / 2.0
  band = try sorted.quantiles(levels, [tail, 1.0 - tail])

  // Summing differences keeps the mean of equal levels exact, and inside its band. They're halved,
  // since two finite levels can be too far apart to subtract.
  var half_offset = 0.0
  for level in levels {
    half_offset += (level / 2.0 - band[0] / 2.0) / F64(levels.size)
  }

  CurvePoint { mean: half_offset.mul_add(2.0, band[0]), low: band[0], high: band[1] }
}
