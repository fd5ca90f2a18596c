// Runs series whose pieces are close to the minimum length with the default steps, from both starts
// and ten seeds. The answers for the short ones come from summing over every segmentation.

import changepoints { Counts, Measurements }
import ./case { Case, passes, repeated }

fn main() -> u8 {
  shifts = repeated([(400, 11), (100, 12), (300, 11)])
  four_levels = repeated([(100, 11), (300, 12), (100, 7), (200, 12)])
  short_end = repeated([(200, 9), (100, 6), (200, 6)])
  short_dip = repeated([(400, 14), (100, 5), (400, 11), (300, 11)])
  thirds: List<Int> = [12, 13, 14, 19, 20, 21]
  late_shifts = repeated([(200, 10)]) + shifts
  levels = repeated([(40, 22), (10, 24), (30, 22)])
  values = List.filled_by(levels.size, at => F64(levels[at]) + if at % 2 == 0 { 0.5 } else { -0.5 })
  long = List.filled_by(100 * shifts.size, at => shifts[at % shifts.size])
  every_shift =
    List.filled_by(long.size, at => at).filter(at => at > 0 and long[at] != long[at - 1])

  passed = [
    passes(Counts(shifts), Case { number: 1, certain: [11, 23], pieces: 3, level: (10, 400.0) }),
    passes(Counts(four_levels), Case { number: 2, certain: [11, 23, 30] }),
    passes(Counts(short_end), Case { number: 3, certain: [7, 14] }),
    passes(Counts(short_dip), Case { number: 4, certain: [30], thirds, pieces: 4 }),
    passes(Counts(late_shifts), Case { number: 5, required: [10], certain: [10, 21, 33] }),
    passes(Measurements(values), Case { number: 6, min_length: 14, certain: [22, 46], pieces: 3 }),
    passes(Counts(long), Case { number: 7, certain: every_shift }),
  ]

  if passed.has(false) { 1 } else { 0 }
}
