import ./equation { Limits }
import ./forms
import ./helpers { Drag, Specimen, after_drags, spot_of }

// This is a hundred times as strict as `lines_stay_straight` needs, which then covers every frame.
fn is_between(middle: Spot, from: Spot, to: Spot) -> Bool {
  (step, part) = (
    Point { x: to.x - from.x, y: to.y - from.y },
    Point { x: middle.x - from.x, y: middle.y - from.y },
  )
  share = (part.dot(step) / step.dot(step)).clamp(0.0, 1.0)
  part.distance_to(step.times(share)) <= 1e-9
}

fn are_in_line(nomogram: Nomogram, answer: F64, first: F64, second: F64) -> Bool {
  (a, b, c) = (
    spot_of(nomogram, :answer, answer),
    spot_of(nomogram, :first, first),
    spot_of(nomogram, :second, second),
  )
  is_between(a, b, c) or is_between(b, a, c) or is_between(c, a, b)
}

test "values that satisfy the formula are in line" (specimen: Specimen, shape: Shape, bend: Bend) {
  equation = specimen.equation()
  nomogram = Nomogram(equation, shape, bend)
  var tried = 0
  for (first, second) in forms.grid(equation.span(:first), equation.span(:second), 12) {
    answer = specimen.answer(first, second)
    if not equation.span(:answer).has(answer) { continue }
    expect are_in_line(nomogram, answer, first, second)

    // The proof for all values starts from this, so it has to be true of real charts.
    claim is_in_form(nomogram, answer, first, second) == (nomogram.shape() != :circular)
    tried += 1
  }

  expect tried > 40
}

type Exponent = Int where -6 <= it <= 6 and it != 0

test "any sum or product of powers can be drawn in line" (
  is_sum: Bool,
  powers: (Exponent, Exponent, Exponent),
  factor: u8,
  shape: Shape,
  shares: (u8, u8),
) {
  (p, q, r) = (F64(powers.0) / 2.0, F64(powers.1) / 2.0, F64(powers.2) / 2.0)
  k = 1.0 + F64(factor) / 64.0
  text = "w^({r}) = {k} a^({p}) {if is_sum { "+" } else { "*" }} b^({q})"
  nomogram = Nomogram(helpers.equation(text, (0.5, 4.0), (1.0, 6.0)), shape, 100)
  expect shape == :slanted or nomogram.shape() == shape

  (a, b) = (between(0.5, 4.0, F64(shares.0) / 255.0), between(1.0, 6.0, F64(shares.1) / 255.0))
  right = if is_sum { k * a.pow(p) + b.pow(q) } else { k * a.pow(p) * b.pow(q) }
  expect are_in_line(nomogram, right.pow(1.0 / r), a, b)
  claim is_in_form(nomogram, right.pow(1.0 / r), a, b) == (nomogram.shape() != :circular)
}

test "a wrong answer isn't in line" {
  for shape in Shape.all {
    nomogram = Nomogram(Specimen.product.equation(), shape, 100)
    expect are_in_line(nomogram, 600.0, 20.0, 4.0) and not are_in_line(nomogram, 601.0, 20.0, 4.0)
  }
}

test "values that satisfy the formula are in line on the sheet, after any drags" (
  shape: Shape,
  drags: List<Drag>,
) {
  (nomogram, frame) = (Nomogram(Specimen.product.equation(), shape, 100), after_drags(drags))
  answer = frame.place(spot_of(nomogram, :answer, 600.0))
  first = frame.place(spot_of(nomogram, :first, 20.0))
  second = frame.place(spot_of(nomogram, :second, 4.0))
  expect answer.minus(first).cross(first.direction_to(second)).abs() < 1e-6
}

test "at full bend, both inputs are on one true circle" {
  equation = Specimen.product.equation()
  nomogram = Nomogram(equation, :circular, 100)
  for role in [Role.first, Role.second] {
    for value in equation.span(role).samples(9) {
      point = frame.upright.place(spot_of(nomogram, role, value))
      expect point.distance_to(Point { x: 950.0, y: 1310.0 }).is_near(690.0 * 0.99, 1.0)
    }
  }
}

test "a shape that the formula doesn't allow gives way to one that it does" {
  expect Nomogram(Specimen.mix.equation(), :circular, 100).shape() == :slanted
  expect Nomogram(Specimen.sum.equation(), :slanted, 100).shape() == :straight
  expect Shape.all.all(shape => is_allowed(shape, Specimen.product.equation()))
}

test "a value at which the formula gives no number, or runs off the chart, has no spot" {
  hole = helpers.equation("S = a (r^5 - 1)/(r - 1)", (1.0, 10.0), (0.5, 3.0))
  pole = helpers.equation("w = a + b + 0.0001/(b - 5)", (1.0, 10.0), (1.0, 10.0))
  for shape in Shape.all {
    expect [0.99, 1.0, 1.01].map(r => Nomogram(hole, shape, 100).spot(:second, r) is none)
      == [false, true, false]
    expect Nomogram(pole, shape, 100).spot(:second, 5.0) is none
  }

  expect Nomogram(pole, :straight, 100).spot(:second, 5.00001) is none
}

test "a formula that only has its form at the sampled values is refused" {
  // The bump is at the second of the twelve values that are checked, and between the nine samples.
  bumpy = helpers.equation(
    "w = a + b + 1/(1 + (20 (a - 1))^8 + (20 (b - 1))^8)^3",
    (0.0, 11.0),
    (0.0, 11.0),
  )
  for shape in Shape.all { expect Nomogram(bumpy, shape, 100) fails Problem { .. } }
}

test "a formula that's only close to a form is refused if its answer's range magnifies the misfit" {
  // Answers below zero rule out its square, which is a true mix.
  limits = Limits { low: -100.0, high: 1e9 }
  nearly = helpers.equation("w^2 = a^3 b^2 + 3 a", (7.0, 1e9), (-2.5, 0.0), limits)
  expect Nomogram(nearly, :slanted, 100) fails Problem { .. }
}

test "a shape that would be out of line gives way to one that isn't" {
  // This bump is among the smallest answers, which only a logarithmic scale spreads out.
  text = "w = a b (1 + 1/(1 + (10 a - 31.5)^4 + (10 b - 31.5)^4)^3)"
  bumpy = helpers.equation(text, (1.0, 3e5), (1.0, 3e5))
  expect is_allowed(:straight, bumpy) and Nomogram(bumpy, :straight, 100).shape() == :slanted
}

test "each specimen is drawn in every shape that it allows" (bend: Bend) {
  for specimen in Specimen.all {
    for shape in Shape.all.filter(shape => is_allowed(shape, specimen.equation())) {
      expect Nomogram(specimen.equation(), shape, bend).shape() == shape
    }
  }
}

// Where an answer would be drawn if its scale went on past its ends, and past the unit square. It's
// none beyond the frame's horizon.
pub fn point_past_ends(nomogram: Nomogram, corners: frame.Frame, answer: F64) -> Point? {
  point = nomogram.plot.layout.point(:answer, answer)
  (x, y) = (inset(point.x), inset(nomogram.plot.heights.share(point.y)))
  [across, down, depth] = [corners.across(), corners.down(), corners.depth()].map(
    plane => plane.at(Spot { x, y: 0.0 }) + (plane.top_left - plane.bottom_left) * y
  ) else panic("there are three planes")

  if depth > 0.0 { Point { x: across / depth, y: down / depth } } else { none }
}

// Only a scale that's even in the answer itself goes on below zero.
pub fn goes_below_zero(nomogram: Nomogram) -> Bool {
  match nomogram.plot.layout {
    :straight(sum) | :circular(sum, _) => sum.levels.power == 1.0
    :slanted(slant, _) => slant.levels.power == 1.0
  }
}
