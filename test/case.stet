// Checks a series against its known answer, with the default steps, from both starts and ten seeds.

import changepoints { ChangePrior, Model, Options, Posterior, Problem, Start }

pub data Case {
  number: Int,
  min_length: Int = 7,
  required: List<Int> = [],
  prior: ChangePrior = Options {}.prior,
  // Changes with a chance of at least 0.95.
  certain: List<Int>,
  // Changes with a chance near one third. Any other position may have up to 0.05.
  thirds: List<Int> = [],
  // A number of pieces with a chance of at least 0.95.
  pieces: Int? = none,
  // A position, and its mean level to within 2.
  level: (Int, F64)? = none,
}

// Takes each value, and how many times it comes.
pub fn repeated(runs: [(Int, Int)]) -> List<Int> {
  runs.flat_map(((value, times)) => List.filled(times, value))
}

pub fn passes<M: Model>(series: M, case: Case) -> Bool {
  options = Options { required: copy case.required, prior: case.prior }
  every_run_passes(case.number, series, case.min_length, options, found => case.mistake_in(found))
}

pub fn every_run_passes<M: Model>(
  number: Int,
  series: M,
  min_length: Int,
  options: Options,
  mistake_in: fn(Posterior) -> Text? fails Problem,
) -> Bool {
  for start in Start.all {
    for seed in 0..10 {
      found = changepoints.sample(series, min_length, Options { ..copy options, start, seed })
      if mistake_in(found) is some(mistake) {
        Console.print("case {number}, from {start.name} with seed {seed}: {mistake}")
        return false
      }
    }
  }

  true
}

fn Case.mistake_in(self, found: Posterior) -> Text? {
  for at, chance in found.change_chances() {
    if not @allows(at, chance) { return "a change at {at} has a chance of {chance}" }
  }

  if @pieces is some(pieces)
      and not found.piece_counts().any(count => count.pieces == pieces and count.chance >= 0.95) {
    return "{pieces} pieces aren't certain"
  }

  if @level is some((at, level)) {
    mean = found.curve()[at].mean
    if not (mean - level).abs() <= 2.0 { return "the level at {at} is {mean}" }
  }

  none
}

fn Case.allows(self, at: Int, chance: F64) -> Bool {
  if @required.has(at) { return chance == 1.0 }
  if @certain.has(at) { return chance >= 0.95 }
  if @thirds.has(at) { (chance - 1.0 / 3.0).abs() <= 0.08 } else { chance <= 0.05 }
}
