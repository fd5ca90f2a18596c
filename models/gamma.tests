import random

test "draws have the distribution's mean and variance" {
  shape = each(0.5, 1.0, 3.5, 2e12)
  var rng = random.new(1), sum = 0.0, squares = 0.0
  for _ in 0..50_000 {
    z = (draw(shape, edit rng) - shape) / shape.sqrt()
    sum += z
    squares += z * z
  }

  expect (sum / 50_000.0).is_near(0.0, 0.02)
  expect (squares / 50_000.0).is_near(1.0, 0.06)
}
