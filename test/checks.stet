// Checks a ticket's answers from both starts.

import changepoints { Posterior, Problem, Start }

// Each check has a name, and says whether it passed. Returns the script's exit code.
pub fn from_both_starts(checks_from: fn(Start) -> List<(Text, Bool)> fails Problem) -> u8 {
  var wrong = 0
  for start in Start.all {
    for (name, passed) in checks_from(start) {
      if passed { continue }
      Console.print("wrong from {start.name}: {name}")
      wrong += 1
    }
  }

  if wrong == 0 { 0 } else { 1 }
}

pub fn chance_of(found: Posterior, pieces: Int) -> F64 {
  found.piece_counts().first_where(count => count.pieces == pieces)?.chance else 0.0
}

// Takes positions, each with its mean level.
pub fn has_levels(found: Posterior, levels: [(Int, F64)], tolerance: F64) -> Bool {
  curve = found.curve()
  levels.all(((at, level)) => curve[at].mean.is_near(level, tolerance))
}
