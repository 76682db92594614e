import ./equation { Limits }
import ./forms
import ./frame
import ./geometry { Point }
import ./helpers { Drag, Specimen, after_drags, point_of }
import ./nomogram { Bend, Shape, goes_below_zero, point_past_ends }

fn upright_chart(equation: Equation) -> Chart {
  Chart { nomogram: Nomogram(equation, :straight, 100), frame: frame.upright }
}

test "a level ruler across a plain sum has the error that's worked out by hand" {
  chart = upright_chart(helpers.equation("w = a + b", (0.0, 10.0), (0.0, 10.0)))

  // The scale has 20 units in 154.44 mm, and the slips add up to 0.35 mm times the root of 1.5.
  expect error_at(chart, 4.0, 4.0, Reader {})?.is_near(0.055512, 1e-6) == true
  expect error_at(chart, 4.0, 4.0, Reader { aim: :hurried, paper: :large })?.is_near(0.079302, 1e-6)
    == true
}

test "a product's error is in percent, and is worst where the ruler is steepest" {
  chart = upright_chart(helpers.equation("w = a b", (1.0, 10.0), (1.0, 10.0)))
  whole = (chart.span(:first), chart.span(:second))
  Estimate { typical, worst } = estimate(chart, whole, Reader {}) else panic("no estimate")

  // Level, it's 100 ln(100) × 0.35 × √1.5 / 154.44 = 1.278%. The diagonal is 1.5093 times as long
  // as the 136.62 mm between the scales, and the median ruler rises 4/14 of the way.
  expect worst.is_near(1.9291, 1e-3) and typical.is_near(1.3432, 1e-3)
}

test "answers that are off the scale aren't counted" {
  chart =
    upright_chart(helpers.equation("w = a + b", (0.0, 10.0), (0.0, 10.0), Limits { high: 5.0 }))
  upper = Span { low: 6.0, high: 10.0 }
  expect error_at(chart, 6.0, 6.0, Reader {}) is none
  expect estimate(chart, (upper, upper), Reader {}) is none
}

test "the error at the zero of a scale of squares is finite" {
  chart = upright_chart(helpers.equation("w^2 = a^2 + b^2", (0.0, 10.0), (0.0, 10.0), Limits {
    low: 0.0,
    high: 10.0,
  }))

  // The chart's 154.44 mm hold squares up to 200, so the slip is a square of 0.5551.
  expect error_at(chart, 0.0, 0.0, Reader {})?.is_near(0.745, 0.003) == true
}

// What a ruler through two points reads, found by halving, or none if it misses the answer's scale.
fn read_off(chart: Chart, from: Point, to: Point) -> F64? {
  var low = chart.span(:answer).low, high = chart.span(:answer).high
  low_side = is_right_of(chart, low, from, to)
  if is_right_of(chart, high, from, to) == low_side { return none }
  for _ in 0..70 {
    middle = (low + high) / 2.0
    if is_right_of(chart, middle, from, to) == low_side { low = middle } else { high = middle }
  }

  low
}

fn is_right_of(chart: Chart, answer: F64, from: Point, to: Point) -> Bool {
  point_of(chart, :answer, answer).minus(from).cross(to.minus(from)) > 0.0
}

test "the estimate agrees with moving a ruler by hand" (shape: Shape, x: u8, y: u8) {
  frame =
    frame.upright.dragged(:top_left, Point { x: 200.0 + F64(x) * 2.0, y: 480.0 + F64(y) * 2.0 })
  chart = Chart { nomogram: Nomogram(Specimen.cut_short.equation(), shape, 100), frame }
  (first, second) = (point_of(chart, :first, 30.0), point_of(chart, :second, 20.0))
  answer = Specimen.cut_short.answer(30.0, 20.0)
  along = first.direction_to(second)
  nudge = Point { x: along.y, y: -along.x }.times(0.001)
  slips = [
    read_off(chart, first.plus(nudge), second),
    read_off(chart, first, second.plus(nudge)),
    read_off(chart, first.plus(nudge), second.plus(nudge)),
  ].map(read => ((read else panic("it misses")) - answer) / answer * 100.0 * 2000.0 / 1.4)

  by_hand = slips.sum(slip => slip * slip).sqrt()

  // Scaling up a tiny nudge is only right for small errors, so this is the steadiest reader.
  reader = Reader { aim: :careful, paper: :large }
  expect error_at(chart, 30.0, 20.0, reader)?.is_near(by_hand, by_hand * 0.002) == true
}

// The root mean square of the errors when each of the three slips goes each way, by its full size.
// It's none if one of those rulers misses the scale.
fn tried_error(chart: Chart, first: F64, second: F64, answer: F64, millimetres: F64) -> F64? {
  (from, to) = (point_of(chart, :first, first), point_of(chart, :second, second))
  along = from.direction_to(to)
  slip = Point { x: along.y, y: -along.x }.times(10.0 * millimetres)
  var squares = 0.0
  for at_first in [-1.0, 1.0] {
    for at_second in [-1.0, 1.0] {
      for eye in [-1.0, 1.0] {
        read = try read_off(
          chart,
          from.plus(slip.times(at_first + eye)),
          to.plus(slip.times(at_second + eye)),
        )
        squares += (read - answer) * (read - answer)
      }
    }
  }

  (squares / 8.0).sqrt()
}

// The two errors when the ruler is moved bodily, by as much as the three slips come to together.
fn errors_each_way(
  chart: Chart,
  first: F64,
  second: F64,
  answer: F64,
  millimetres: F64,
) -> (F64, F64)? {
  (from, to) = (point_of(chart, :first, first), point_of(chart, :second, second))
  (at, along) = (point_of(chart, :answer, answer), from.direction_to(to))
  levers = at.distance_to(from).hypot(at.distance_to(to)) / from.distance_to(to)
  slip = Point { x: along.y, y: -along.x }.times(10.0 * millimetres * levers.hypot(1.0))
  one = try read_off(chart, from.plus(slip), to.plus(slip))
  other = try read_off(chart, from.minus(slip), to.minus(slip))
  ((one - answer).abs(), (other - answer).abs())
}

test "any reading's stated error is what a slipping ruler gives, on any chart" (
  specimen: Specimen,
  shape: Shape,
  bend: Bend,
  drags: List<Drag>,
  reader: Reader,
) {
  chart = Chart { nomogram: Nomogram(specimen.equation(), shape, bend), frame: after_drags(drags) }
  millimetres = [0.2, 0.35, 0.7][Int(reader.aim)] / if reader.paper == :large { 1.4 } else { 1.0 }
  is_percent = specimen is :product | :reciprocal | :mix | :cut_short
  width = chart.span(:answer).width()
  for (up, across) in [(0.1, 0.1), (0.3, 0.8), (0.55, 0.45), (0.9, 0.2), (0.95, 0.85)] {
    (first, second) = (chart.span(:first).at(up), chart.span(:second).at(across))
    answer = specimen.answer(first, second)
    stated = error_at(chart, first, second, reader)
    expect (stated is not none) == chart.span(:answer).has(answer)

    size = (stated else continue) * if is_percent { answer / 100.0 } else { 1.0 }
    large = if is_percent { min(answer, width) } else { width }
    nudged =
      1000.0 * (tried_error(chart, first, second, answer, millimetres / 1000.0) else continue)
    if nudged < 0.049 * large {
      expect size.is_near(nudged, 0.001 * nudged)
    } else if errors_each_way(chart, first, second, answer, millimetres) is some((one, other)) {
      // A scale is uneven over an error this large, so a slip one way costs more than the other.
      expect 0.99 * min(one, other) <= size <= 1.01 * max(one, other)
    }
  }
}

test "cutting the answer's scale short doesn't make a slip cost less" {
  limits = Limits { low: 5.0, high: 5.01 }
  chart = upright_chart(helpers.equation("w = a + b", (0.0, 10.0), (0.0, 10.0), limits))

  // A level ruler is off by 0.0555 on the whole scale, of which only 0.08 mm is left here.
  expect error_at(chart, 2.5, 2.505, Reader {})?.is_near(0.0555, 1e-4) == true
}

type Thousandths = Int where 1 <= it <= 10

test "the stated error is a slipping ruler's even when the answer's scale is a sliver" (
  specimen: Specimen,
  shape: Shape,
  drags: List<Drag>,
  width: Thousandths,
) {
  whole = specimen.equation()
  (first, second) = (whole.span(:first).at(0.9), whole.span(:second).at(0.7))
  answer = specimen.answer(first, second)
  reach = answer.abs() * F64(width) / 1000.0
  limits = Limits { low: answer - reach, high: answer + reach }
  cut = helpers.equation(specimen.text, specimen.first, specimen.second, limits)
  nomogram = Nomogram(cut, shape, 100)

  // A tiny slip can be scaled up if the scale is even, as a short one is. A slanted chart stretches
  // it to full height, where it's only even if it's upright.
  dragged = if nomogram.shape() == :slanted { frame.upright } else { after_drags(drags) }
  chart = Chart { nomogram, frame: dragged }
  nudged = 1e6 * (tried_error(chart, first, second, answer, 0.35e-6) else panic("it misses"))
  stated = error_at(chart, first, second, Reader {}) else panic("there's no error")
  size = if is_in_percent(cut) { stated * answer / 100.0 } else { stated }
  if size < 0.05 * if is_in_percent(cut) { answer } else { cut.span(:answer).width() } {
    expect size.is_near(nudged, 0.02 * nudged)
  } else {
    // This slip runs far past the sliver's ends, where the scale is no longer even.
    (down, up) = costs_past_ends(chart, first, second, 0.35)
    expect size >= 0.98 * nudged
    expect size == max(down, up) or size.is_near(max(down, up), 1e-5 * size)
  }
}

// A cost that's past this stands for a slip through infinity.
const endless = 1e30

// What the three slips together cost downward and upward, found by halving along the answer's scale
// for as far as it has values.
fn costs_past_ends(chart: Chart, first: F64, second: F64, millimetres: F64) -> (F64, F64) {
  answer = chart.nomogram.equation.answer_on_scale(first, second) else panic("it misses")
  (from, to) = (point_of(chart, :first, first), point_of(chart, :second, second))
  (at, along) = (point_of(chart, :answer, answer), from.direction_to(to))
  levers = at.distance_to(from).hypot(at.distance_to(to)) / from.distance_to(to)
  slip = 10.0 * millimetres * levers.hypot(1.0)

  below = if goes_below_zero(chart.nomogram) { 2.0 * endless } else { answer }
  [down, up] = [(-1.0, below), (1.0, 2.0 * endless)].map(((way, most)) => {
    var low = min(1e-30, most), high = most
    for _ in 0..45 {
      cost = (low * high).sqrt()
      point = point_past_ends(chart.nomogram, chart.frame, answer + way * cost)
      is_short = point is some(found) and found.minus(at).cross(along).abs() < slip
      if is_short { low = cost } else { high = cost }
    }

    if high > endless { F64.infinity() } else { high }
  }) else panic("there are two ways")

  (down, up)
}

// The edges of a chart are where it's most uneven, and where a slip runs off the answer's scale.
// Small errors can be left out, since at the zero of an extreme scale they needn't be near either
// cost.
pub fn expect_worse_way(chart: Chart, reader: Reader, checks_small: Bool = true) {
  millimetres = [0.2, 0.35, 0.7][Int(reader.aim)] / if reader.paper == :large { 1.4 } else { 1.0 }
  equation = chart.nomogram.equation
  for (first, second) in forms.grid(chart.span(:first), chart.span(:second), 6) {
    answer = equation.answer_on_scale(first, second) else continue
    stated = error_at(chart, first, second, reader) else panic("there's no error")
    (down, up) = costs_past_ends(chart, first, second, millimetres)
    (size, whole) = if is_in_percent(equation) {
      (stated * answer / 100.0, answer)
    } else {
      (stated, chart.span(:answer).width())
    }

    if size < 0.05 * whole and not checks_small { continue }

    // An error under 5% needn't be the worse way's, but it can't be less than the better way's.
    worse = max(down, up)
    if size < 0.05 * whole and size < worse {
      expect size >= 0.99 * min(down, up)
    } else if size < 0.05 * whole {
      expect size <= 1.01 * worse
    } else if worse > 1e6 * whole {
      expect size > 1e6 * whole
    } else {
      expect size.is_near(worse, 1e-5 * worse)
    }
  }
}

test "an error of 5% or more is what the slip costs the worse way, on any chart" (
  specimen: Specimen,
  shape: Shape,
  bend: Bend,
  drags: List<Drag>,
  reader: Reader,
) {
  chart = Chart { nomogram: Nomogram(specimen.equation(), shape, bend), frame: after_drags(drags) }
  expect_worse_way(chart, reader)
}

test "a large error goes by the worse way on every form and shape that's squeezed toward an end" {
  squeezes: List<List<Drag>> = [
    [],
    [Drag { handle: :top_left, x: 195, y: 53 }],
    [Drag { handle: :bottom_left, x: 195, y: 209 }],
    [Drag { handle: :top_left, x: 33, y: 200 }, Drag { handle: :top_right, x: 205, y: 200 }],
  ]

  for specimen in Specimen.all {
    for shape in Shape.all {
      nomogram = Nomogram(specimen.equation(), shape, 100)
      for drags in squeezes {
        expect_worse_way(Chart { nomogram, frame: after_drags(drags) }, Reader { aim: :hurried })
      }
    }
  }
}

test "an error under 5% isn't raised to the worse way's, even where the scale is uneven" {
  // This would be 1.286% upward. It's under 5% of the answer, though not of its scale.
  narrow = Limits { low: 9.9, high: 10.1 }
  product = upright_chart(helpers.equation("w = a b", (1.0, 10.0), (1.0, 10.0), narrow))
  expect error_at(product, 3.16, 3.16, Reader {})?.is_near(1.281, 0.001) == true

  // The slip is a square of 0.5551, so this 0.707 could be read as 0. But 0.44 is under 5% of 15.
  squares = upright_chart(helpers.equation("w^2 = a^2 + b^2", (0.0, 10.0), (0.0, 10.0)))
  expect error_at(squares, 0.5, 0.5, Reader {})?.is_near(0.442, 0.001) == true
}

// The errors of up to 400 pairs that are scattered evenly over the spans, and land on the scale.
fn scattered_errors(chart: Chart, spans: (Span, Span)) -> List<F64> {
  var errors = List<F64>()
  for i in 1..60_000 {
    (up, across) = ((F64(i) * 0.7548776662466927) % 1.0, (F64(i) * 0.5698402909980532) % 1.0)
    if error_at(chart, spans.0.at(up), spans.1.at(across), Reader {}) is some(error) {
      errors.push(error)
      if errors.size == 400 { break }
    }
  }

  errors.sorted()
}

// Formulas whose error changes a great deal along the answer's scale.
const uneven = [
  "w = 1.84 (a - b)^1.5", "w = a b^3/12", "w = a^3 b", "w = a b + 4.9 b^2", "w^2 = a^2 + b^2",
  "w^2 = a^2 - b^2", "w = a - b", "w = sqrt(a) + b",
]

type Uneven = Int where 0 <= it < 8

// A cut keeps the answers from `low` to `high` in this list.
const cuts = [0.0, 0.001, 0.03, 0.3, 1.0, 1.1, 4.0, 9.0]
type Cut = (Int, Int) where 0 <= it.0 < it.1 < 8

test "both figures speak for all the pairs that land on the answer's scale, however it's cut" (
  formula: Uneven,
  cut: Cut,
  shape: Shape,
  drags: List<Drag>,
  is_shaded: Bool,
) {
  set_time_limit(120s)
  limits = Limits { low: cuts[cut.0], high: cuts[cut.1] }
  equation = helpers.equation(uneven[formula], (0.0, 10.0), (0.0, 10.0), limits) catch problem {
    expect problem.message.contains("is a speck")
    return
  }

  chart = Chart { nomogram: Nomogram(equation, shape, 100), frame: after_drags(drags) }
  spans = if is_shaded {
    (Span { low: 0.2, high: 7.0 }, Span { low: 0.0, high: 3.0 })
  } else {
    (chart.span(:first), chart.span(:second))
  }

  errors = scattered_errors(chart, spans)
  if errors.size < 100 { return }

  Estimate { typical, worst } = estimate(chart, spans, Reader {}) else panic("no estimate")
  expect 0.98 * errors[errors.size * 4 / 10] <= typical <= 1.02 * errors[errors.size * 6 / 10]

  // An error jumps where it becomes large, so it can have a narrow peak that no reading is on.
  expect worst >= 0.95 * errors[errors.size * 99 / 100]
}

fn cut_chart(limits: Limits, shape: Shape, drags: [Drag]) -> Chart {
  equation = helpers.equation("w = a b^3/12", (0.0, 10.0), (0.0, 10.0), limits)
  Chart { nomogram: Nomogram(equation, shape, 100), frame: after_drags(drags) }
}

test "the hardest spot is found at the tip of the pairs that land on the scale" {
  chart = cut_chart(Limits { low: 0.001, high: 1.0 }, :straight, [
    Drag { handle: :bottom_left, x: 38, y: 0 },
  ])
  shaded = (Span { low: 0.2, high: 7.0 }, Span { low: 0.0, high: 3.0 })
  at_tip = error_at(chart, 7.0, (0.012 / 7.0).cbrt(), Reader {}) else panic("it misses")
  expect estimate(chart, shaded, Reader {})?.worst.is_near(at_tip, 1e-6 * at_tip) == true
}

test "the hardest spot is found part of the way along a side of the pairs that land on the scale" {
  drags = [Drag { handle: :top_left, x: 70, y: 0 }, Drag { handle: :bottom_left, x: 0, y: 0 }]
  chart = cut_chart(Limits { low: 0.0, high: 0.001 }, :slanted, drags)
  whole = (chart.span(:first), chart.span(:second))
  on_side = error_at(chart, 10.0, 0.01, Reader {}) else panic("it misses")
  expect estimate(chart, whole, Reader {})?.worst.is_near(on_side, 0.01 * on_side) == true
}

test "a scale that only a speck of the chart lands on still has its own figures" {
  (low, high) = each((0.0, 0.001), (19.99, 20.0))
  chart = upright_chart(helpers.equation("w = a - b + 10", (0.0, 10.0), (0.0, 10.0), Limits {
    low,
    high,
  }))

  whole = (chart.span(:first), chart.span(:second))
  expect Readings(chart.nomogram.equation, whole, 15).spread
      .count(((a, b)) => { low < chart.nomogram.equation.answer(a, b) < high })
    == 225

  expect estimate(chart, whole, Reader {})?.typical.is_near(0.0555, 1e-4) == true
}

test "with the answer's range empty, the readings are a plain grid, even if some miss the scale" {
  equation = helpers.equation("s = v t + 4.9 t^2", (-10.0, 20.0), (0.0, 40.0))
  spans = (equation.span(:first), Span { low: 0.0, high: 2.0 })
  grid = forms.grid(spans.0, spans.1, 15)
  expect grid.any(((v, t)) => equation.answer_on_scale(v, t) is none)
  expect Readings(equation, spans, 15) == Readings { spread: grid }
}
