// Checks the summaries of runs with one or two samples, where ties are common.

import changepoints { Counts, Options, Posterior, Start }
import ./case { repeated }
import ./checks { from_both_starts }

fn main() -> u8 {
  from_both_starts(start => one_sample(start) + two_samples(start))
}

fn runs(samples: Int, start: Start) -> List<Posterior> {
  series = Counts(repeated([(20, 60), (24, 60)]))
  List.filled_by(100, seed => changepoints.sample(series, 5, Options { samples, start, seed }))
}

fn one_sample(start: Start) -> List<(Text, Bool)> {
  [("one sample", runs(1, start).all(found => found.summary() == found.samples[0]))]
}

fn two_samples(start: Start) -> List<(Text, Bool)> {
  var took_fewer = List<Bool>(), took_earlier = List<Bool>()
  for found in runs(2, start) {
    (first, second) = (found.samples[0].boundaries(), found.samples[1].boundaries())
    chosen = found.summary().boundaries()
    if first.size != second.size {
      took_fewer.push(chosen == if first.size < second.size { first } else { second })
    } else if first.size == 1 {
      took_earlier.push(chosen == [min(first[0], second[0])])
    }
  }

  [
    ("the one with fewer pieces", took_fewer.has(true) and not took_fewer.has(false)),
    ("the earlier boundary", took_earlier.has(true) and not took_earlier.has(false)),
  ]
}
