// Runs a sensor's readings, which shift during an outage, with the default steps.

import changepoints { Measurements, Options, Posterior, Start }
import ./checks { chance_of, from_both_starts, has_levels }

fn main() -> u8 {
  from_both_starts(start => short_outage(start) + required_boundaries(start) + long_outages(start))
}

// Readings alternate 9 and 11 before the outage, and 19 and 21 after it.
fn outage(side: Size, gap: Size, stored: F64 = F64.nan()) -> Measurements {
  before = List.filled_by(side, at => F64(9 + at % 2 * 2))
  values = before + List.filled(gap, stored) + before.map(value => value + 10.0)
  Measurements(values, missing: List.filled_by(gap, i => side + i))
}

fn run(series: Measurements, start: Start, required: [Int] = []) -> Posterior {
  changepoints.sample(series, 5, Options { start, required })
}

fn short_outage(start: Start) -> List<(Text, Bool)> {
  found = run(outage(20, 9), start)
  middle = found.curve()[24]
  others = [0.0, 1e20].map(stored => run(outage(20, 9, stored), start))
  [
    ("two pieces", chance_of(found, pieces: 2) >= 0.95),
    ("even shares", found.change_chances()[20..30].all(chance => chance.is_near(0.1, 0.04))),
    ("a change in the outage", found.change_chance_between(20, 30) >= 0.98),
    ("the curve", middle.mean.is_near(15.0, 0.7) and middle.low <= 10.0 and middle.high >= 20.0),
    ("whatever is stored", others.all(other => other.samples == found.samples)),
  ]
}

fn required_boundaries(start: Start) -> List<(Text, Bool)> {
  found = run(outage(20, 9), start, [25])
  [
    ("only 25", found.change_chances()[20..30] == List.filled_by(10, i => F64(Int(i == 5)))),
    ("the levels beside 25", has_levels(found, [(24, 10.0), (25, 20.0)], 0.2)),
    ("22 and 27", too_short(start, [22, 27]) == (22, 27)),
    ("22 and 33", too_short(start, [22, 33]) == (22, 33)),
    ("22 and 34", too_short(start, [22, 34]) is none),
  ]
}

fn too_short(start: Start, required: [Int]) -> (Int, Int)? {
  _ = run(outage(20, 9), start, required) catch :piece_too_short(from, to) { return (from, to) }
  none
}

fn long_outages(start: Start) -> List<(Text, Bool)> {
  [
    ("an outage of 10,000", is_shared_by_quarters(10_000, 10_000, start)),
    ("an outage of ten million", is_shared_by_quarters(20, 10_000_000, start)),
  ]
}

fn is_shared_by_quarters(side: Size, gap: Size, start: Start) -> Bool {
  found = run(outage(side, gap), start)
  chance_of(found, pieces: 2) >= 0.95 and [0, 1, 2, 3].all(quarter => {
    first = side + quarter * gap / 4
    found.change_chance_between(first, first + gap / 4).is_near(0.25, 0.06)
  })
}
