import ./range { Span }

// The ticks of a straight scale that's `millimetres` long, and even in `measure` of its values.
fn on_scale(low: F64, high: F64, millimetres: F64, measure: pure fn(F64) -> F64) -> List<F64> {
  range = Range.around(low, high, 3)
  stretch = 10.0 * millimetres / (measure(high) - measure(low)).abs()
  ticks =
    choose(range, (a, b) => stretch * (measure(range.value(a)) - measure(range.value(b))).abs())
  ticks.map(tick => range.value(tick.value))
}

test "an even scale counts in ones, twos or fives, as there's room" {
  expect on_scale(0.0, 1.0, 12.0, x => x) == [0.0, 0.1, 0.2, 0.3, 0.4, 0.5, 0.6, 0.7, 0.8, 0.9, 1.0]
  expect on_scale(0.0, 1.0, 10.0, x => x) == [0.0, 0.2, 0.4, 0.6, 0.8, 1.0]
  expect on_scale(0.0, 1.0, 5.0, x => x) == [0.0, 0.5, 1.0]
  expect on_scale(0.0, 1.0, 2.0, x => x) == [0.0, 1.0]
}

test "a scale can run through zero, and end between round numbers" {
  expect on_scale(-17.0, 23.0, 10.0, x => x) == [-17.0, -10.0, -5.0, 0.0, 5.0, 10.0, 15.0, 23.0]
}

test "a logarithmic scale thins out toward the top of each decade" {
  expect on_scale(1.0, 100.0, 25.0, x => x.ln())
    == [1.0, 1.5, 2.0, 3.0, 4.0, 5.0, 10.0, 15.0, 20.0, 30.0, 40.0, 50.0, 100.0]
}

test "a scale that's crowded at one end still has ticks at the other" {
  ticks = on_scale(0.999, 100_000.0, 150.0, x => 1.0 / x)
  expect [1.1, 1.5, 2.0, 5.0, 10.0, 20.0].all(value => ticks.has(value))
}

test "ticks never run together, and an even or logarithmic scale has no long gaps" (
  start: u16,
  width: u16,
  millimetres: u8,
  is_logarithmic: Bool,
) {
  (low, high) = (F64(start) + 1.0, F64(start) + F64(width) + 20.0)
  Span { low: from, high: to } = Range.around(low, high, 3).span()
  length = F64(millimetres) + 2.0
  places = on_scale(from, to, length, x => if is_logarithmic { x.ln() } else { x }).map(
    x => length
      * if is_logarithmic { (x / from).ln() / (to / from).ln() } else { (x - from) / (to - from) }
  )

  for i in 1..places.size { expect 1.099 < places[i] - places[i - 1] < 7.0 }
}

test "a short logarithmic scale gets a tick, though those next to its ends have no room" {
  expect on_scale(6.0, 300.0, 7.0, x => x.ln()) == [6.0, 30.0, 300.0]
}
