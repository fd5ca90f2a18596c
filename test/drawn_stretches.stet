// Compares runs on long series, whose sums can't try every piece, with their exact chances.
//
// Each series is many drawn stretches, with required boundaries between them. With a fixed chance
// of a change they're independent, so each can be summed over by itself.

import changepoints { ChangePrior, CountPrior, Counts, Options, Start }
import random { Rng }
import ./exact { exact_chances }

// This is for the largest of thousands of errors, so it's a little more than on a short series.
const tolerance = 0.1

fn main() -> u8 {
  var rng = random.new(1)
  vague = CountPrior { mean: 900.0 }
  long_minimum = passes(List.filled_by(40, _ => promotions(edit rng)), 360, vague)

  // A firm prior that's far from the counts makes each piece cost hundreds in log evidence.
  firm = CountPrior { mean: 300.0, shape: 300.0 }
  costly_changes = passes(List.filled_by(100, _ => ramp(edit rng)), 28, firm)
  if long_minimum and costly_changes { 0 } else { 1 }
}

// Each promotion is shorter than the minimum length of 360.
fn promotions(edit rng: Rng) -> List<Int> {
  var counts = List<Int>()
  while counts.size < 1200 {
    counts.grow_by(rng.between(250, 600), 300)
    counts.grow_by(rng.between(50, 250), 900)
  }

  counts + List.filled(rng.between(50, 400), 300)
}

fn ramp(edit rng: Rng) -> List<Int> {
  (first, slope) = (rng.between(1000, 3000), rng.between(1, 10))
  List.filled_by(300, at => first + slope * at + rng.below(100))
}

fn passes(stretches: [List<Int>], min_length: Int, rates: CountPrior) -> Bool {
  prior: ChangePrior = :change_chance(0.001)
  var counts = List<Int>(), required = List<Int>(), exact = List<F64>()
  for stretch in stretches {
    required.push(counts.size)
    counts.extend(stretch)
    exact.append(exact_chances(Counts(stretch, rates), min_length, [], prior).of_change)
  }

  for at in required[1..] { exact[at] = 1.0 }

  var wrong = 0
  for start in Start.all {
    options = Options { required: copy required, prior, start }
    found = changepoints.sample(Counts(counts, rates), min_length, options)
    for at, chance in found.change_chances() {
      if not (chance - exact[at]).abs() <= tolerance { wrong += 1 }
    }
  }

  Console.print("with a minimum of {min_length}, {wrong} chances were wrong")
  wrong == 0
}
