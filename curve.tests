test "a band interpolates between the levels, and leaves equal tails" {
  point = summarize([40.0, 0.0, 10.0, 20.0, 130.0], 0.75)
  expect point == CurvePoint { mean: 40.0, low: 5.0, high: 85.0 }
  expect summarize([4.0, 0.0], 0.0) == CurvePoint { mean: 2.0, low: 2.0, high: 2.0 }
}

type Level = F64 where it.is_finite()

test "equal levels are their own mean and band" (level: Level, copies: u8) {
  point = summarize(List.filled(1 + Int(copies), F64(level)), 0.95)
  expect point == CurvePoint { mean: level, low: level, high: level }
}

test "a band is in order, and it and the mean stay among the levels" (
  first: Level,
  others: List<Level>,
) {
  expect_among([F64(first)].list() + others.map(level => F64(level)))
}

test "levels may be as far apart as finite numbers go" {
  most = F64.max_value()
  expect_among(
    each<List<F64>>(
      [-most, most],
      [-most, most, most, most],
      [-most, -most, -most, most],
      [0.0, most, most, most],
    )
  )
}

fn expect_among(levels: [F64]) {
  (least, most) = (levels.min() else panic("no levels"), levels.max() else panic("no levels"))
  point = summarize(levels, each(0.0, 0.5, 0.95, 1.0)) else panic("a level is a NaN")
  expect least <= point.low <= point.high <= most
  expect least <= point.mean <= most
}
