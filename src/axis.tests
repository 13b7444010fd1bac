test "ticks are at round times" {
  expect Axis(0, 500, 93, 100).ticks() == [0, 20, 40, 60, 80, 100]
  expect Axis(0, 400, 3500, 100).ticks() == [0, 900, 1800, 2700, 3600]
  expect Axis(0, 300, 50 * hour, 100).ticks() == [0, 20 * hour, 40 * hour, 60 * hour]
  expect Axis(0, 500, 0, 100).ticks() == [0, 1]
}

type Width = Int where 150 <= it <= 1400

test "an axis covers any time, with little to spare, and leaves room for its labels" (
  seconds: Size,
  width: Width,
) {
  axis = Axis(10, width, seconds, 150)
  xs = axis.ticks().map(tick => axis.x(tick))
  expect xs.first() == 10 and xs.last() == 10 + width
  expect axis.ticks().any(tick => tick >= seconds)
  expect seconds == 0 or axis.x(seconds) >= 10 + width * 2 / 5
  for at in 1..xs.size { expect xs[at] - xs[at - 1] >= 150 }
}
