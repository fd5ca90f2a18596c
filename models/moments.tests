type Readings = List<i8> where it.size <= 40

test "every range agrees with a plain mean and scatter" (readings: Readings) {
  values = readings.map(reading => F64(reading))
  tree = MomentTree(values)
  for start in 0..values.size {
    for end in start + 1..=values.size {
      var sum = 0.0, scatter = 0.0
      for value in values[start..end] { sum += value }
      mean = sum / F64(end - start)
      for value in values[start..end] { scatter += (value - mean) * (value - mean) }

      found = tree.between(start, end)
      expect found.count == F64(end - start)
      expect found.mean.is_near(mean, 1e-9) and found.scatter.is_near(scatter, 1e-6)
    }
  }
}

test "large values don't swamp a small scatter" {
  tree = MomentTree([1e37, 1.0, 2.0, 3.0, 1e12 + 1.0, 1e12 + 2.0, 1e12 + 3.0])
  expect tree.between(1, 4).scatter.is_near(2.0, 1e-9)
  expect tree.between(4, 7).scatter.is_near(2.0, 1e-9)
}
