// Checks the summaries of series with known answers, with the default steps.

import changepoints { Counts, Measurements, Options, Segmentation, Start }
import ./case { repeated }
import ./checks { from_both_starts }

fn main() -> u8 {
  from_both_starts(
    start => weekly(start) + faint(start) + ward(start) + outage(start) + long(start)
  )
}

fn has_piece_levels(summary: Segmentation, levels: [F64], tolerance: F64) -> Bool {
  summary.pieces.size == levels.size
    and every i in 0..levels.size { summary.pieces[i].level.is_near(levels[i], tolerance) }
}

fn weekly(start: Start) -> List<(Text, Bool)> {
  series = Counts([11, 14, 9, 12, 13, 25, 22, 27, 24, 21, 6, 8, 5, 7])
  found = changepoints.sample(series, 2, Options { start })
  summary = found.summary()
  [
    ("the weekly boundaries", summary.boundaries() == [5, 10]),
    ("the weekly levels", has_piece_levels(summary, [12.1, 23.6, 6.6], 0.3)),
    ("asking again", found.summary() == summary),
  ]
}

fn faint(start: Start) -> List<(Text, Bool)> {
  found = changepoints.sample(Counts(repeated([(20, 60), (24, 60)])), 5, Options { start })
  summary = found.summary()
  [
    ("a change that's spread out", found.change_chances().all(chance => chance <= 0.25)),
    ("its boundary", summary.boundaries() is [at] and 59 <= at <= 61),
    ("its levels", has_piece_levels(summary, [20.25, 23.75], 0.15)),
  ]
}

fn ward(start: Start) -> List<(Text, Bool)> {
  steady = ward_summary([20, 22, 19, 21, 18, 20, 41, 39, 42, 38, 40, 40], start)
  halved = ward_summary(List.filled(12, 40), start)
  [
    ("a ward that doubles", steady.pieces is [piece] and (piece.start, piece.end) == (0, 12)),
    ("its level", has_piece_levels(steady, [0.02], 0.001)),
    ("a rate that halves", halved.boundaries() == [6]),
    ("the halved levels", has_piece_levels(halved, [0.04, 0.02], 0.001)),
  ]
}

fn ward_summary(counts: [Int], start: Start) -> Segmentation {
  days = List.filled(6, 1000.0) + List.filled(6, 2000.0)
  changepoints.sample(Counts(counts, exposure: days), 2, Options { start }).summary()
}

fn outage(start: Start) -> List<(Text, Bool)> {
  before = List.filled_by(20, at => F64(9 + at % 2 * 2))
  values = before + List.filled(9, F64.nan()) + before.map(value => value + 10.0)
  series = Measurements(values, missing: List.filled_by(9, i => 20 + i))
  found = changepoints.sample(series, 5, Options { start })
  (summary, curve) = (found.summary(), found.curve())

  tallies = List.filled_by(10, i => found.samples.count(drawn => drawn.boundaries() == [20 + i]))
  commonest = 20 + (tallies.find_max_by(tally => tally) else panic("there are ten tallies"))
  [
    ("the outage's boundary", summary.boundaries() == [commonest]),
    ("the outage's levels", has_piece_levels(summary, [10.0, 20.0], 0.1)),
    ("a curve that climbs", every at in 20..30 { curve[at].mean > curve[at - 1].mean }),
  ]
}

fn long(start: Start) -> List<(Text, Bool)> {
  series = Counts(List.filled_by(100_000, at => 100 + at / 10_000 % 2 * 200))
  summary = changepoints.sample(series, 5, Options { start }).summary()
  levels = List.filled_by(10, i => F64(100 + i % 2 * 200))
  [
    ("a long series' boundaries", summary.boundaries() == List.filled_by(9, i => 10_000 * (i + 1))),
    ("a long series' levels", has_piece_levels(summary, levels, 0.1)),
  ]
}
