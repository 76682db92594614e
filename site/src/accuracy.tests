import ./equation { Limits }
import ./frame
import ./geometry { Point }
import ./helpers { Specimen, point_of }
import ./nomogram { Shape }

fn upright_chart(equation: Equation) -> Chart {
  Chart { nomogram: Nomogram(equation, :straight, 100), frame: frame.upright }
}

test "a level ruler across a plain sum has the error that's worked out by hand" {
  chart = upright_chart(helpers.equation("w = a + b", (0.0, 10.0), (0.0, 10.0)))

  // The scale has 20 units in 154.44 mm, and the slips add up to 0.35 mm times the root of 1.5.
  expect error_at(chart, 4.0, 4.0, Reader {})?.is_near(0.055512, 1e-6) == true
  expect error_at(chart, 4.0, 4.0, Reader { aim: :hurried, paper: :large })?.is_near(0.079302, 1e-6)
    == true
}

test "a product's error is in percent, and is worst where the ruler is steepest" {
  chart = upright_chart(helpers.equation("w = a b", (1.0, 10.0), (1.0, 10.0)))
  whole = (chart.span(:first), chart.span(:second))
  Estimate { typical, worst } = estimate(chart, whole, Reader {}) else panic("no estimate")

  // Level, it's 100 ln(100) × 0.35 × √1.5 / 154.44 = 1.278%. The diagonal is 1.5093 times as long
  // as the 136.62 mm between the scales, and the median ruler rises 4/14 of the way.
  expect worst.is_near(1.9291, 1e-3) and typical.is_near(1.3432, 1e-3)
}

test "answers that are off the scale aren't counted" {
  chart =
    upright_chart(helpers.equation("w = a + b", (0.0, 10.0), (0.0, 10.0), Limits { high: 5.0 }))
  upper = Span { low: 6.0, high: 10.0 }
  expect error_at(chart, 6.0, 6.0, Reader {}) is none
  expect estimate(chart, (upper, upper), Reader {}) is none
}

test "the error at the zero of a scale of squares is finite" {
  chart = upright_chart(helpers.equation("w^2 = a^2 + b^2", (0.0, 10.0), (0.0, 10.0), Limits {
    low: 0.0,
    high: 10.0,
  }))

  // The chart's 154.44 mm hold squares up to 200, so the slip is a square of 0.5551.
  expect error_at(chart, 0.0, 0.0, Reader {})?.is_near(0.745, 0.003) == true
}

// The value at which a line through two points crosses the answer's scale, found by bisection.
fn reading(chart: Chart, from: Point, to: Point, near: F64) -> F64 {
  var low = near * 0.98, high = near * 1.02
  low_side = point_of(chart, :answer, low).minus(from).cross(to.minus(from)) > 0.0
  for _ in 0..50 {
    middle = (low + high) / 2.0
    side = point_of(chart, :answer, middle).minus(from).cross(to.minus(from)) > 0.0
    if side == low_side { low = middle } else { high = middle }
  }

  low
}

test "the estimate agrees with moving a ruler by hand" (shape: Shape, x: u8, y: u8) {
  frame =
    frame.upright.dragged(:top_left, Point { x: 200.0 + F64(x) * 2.0, y: 480.0 + F64(y) * 2.0 })
  chart = Chart { nomogram: Nomogram(Specimen.cut_short.equation(), shape, 100), frame }
  (first, second) = (point_of(chart, :first, 30.0), point_of(chart, :second, 20.0))
  answer = Specimen.cut_short.answer(30.0, 20.0)
  along = first.direction_to(second)
  nudge = Point { x: along.y, y: -along.x }.times(0.001)
  slips = [
    reading(chart, first.plus(nudge), second, answer),
    reading(chart, first, second.plus(nudge), answer),
    reading(chart, first.plus(nudge), second.plus(nudge), answer),
  ].map(read => (read - answer) / answer * 100.0 * 2000.0 / 1.4)

  by_hand = slips.sum(slip => slip * slip).sqrt()

  // Scaling up a tiny nudge is only right for small errors, so this is the steadiest reader.
  reader = Reader { aim: :careful, paper: :large }
  expect error_at(chart, 30.0, 20.0, reader)?.is_near(by_hand, by_hand * 0.002) == true
}
