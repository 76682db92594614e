import ./forms
import ./helpers { Drag, Specimen, after_drags, equation, spot_of }

// This is the hypothesis of `lines_stay_straight`, which then covers every frame.
fn is_between(middle: Spot, from: Spot, to: Spot) -> Bool {
  (step, part) = (
    Point { x: to.x - from.x, y: to.y - from.y },
    Point { x: middle.x - from.x, y: middle.y - from.y },
  )
  share = (part.dot(step) / step.dot(step)).clamp(0.0, 1.0)
  part.distance_to(step.times(share)) <= 1e-9
}

fn are_in_line(nomogram: Nomogram, answer: F64, first: F64, second: F64) -> Bool {
  (a, b, c) = (
    spot_of(nomogram, :answer, answer),
    spot_of(nomogram, :first, first),
    spot_of(nomogram, :second, second),
  )
  is_between(a, b, c) or is_between(b, a, c) or is_between(c, a, b)
}

test "values that satisfy the formula are in line" (specimen: Specimen, shape: Shape, bend: Bend) {
  equation = specimen.equation()
  nomogram = Nomogram(equation, shape, bend)
  var tried = 0
  for (first, second) in forms.grid(equation.span(:first), equation.span(:second), 12) {
    answer = specimen.answer(first, second)
    if not equation.span(:answer).has(answer) { continue }
    expect are_in_line(nomogram, answer, first, second)
    tried += 1
  }

  expect tried > 40
}

type Exponent = Int where -6 <= it <= 6 and it != 0

test "any sum or product of powers can be drawn in line" (
  is_sum: Bool,
  powers: (Exponent, Exponent, Exponent),
  factor: u8,
  shape: Shape,
  shares: (u8, u8),
) {
  (p, q, r) = (F64(powers.0) / 2.0, F64(powers.1) / 2.0, F64(powers.2) / 2.0)
  k = 1.0 + F64(factor) / 64.0
  text = "w^({r}) = {k} a^({p}) {if is_sum { "+" } else { "*" }} b^({q})"
  nomogram = Nomogram(equation(text, (0.5, 4.0), (1.0, 6.0)), shape, 100)
  expect shape == :slanted or nomogram.shape() == shape

  (a, b) = (between(0.5, 4.0, F64(shares.0) / 255.0), between(1.0, 6.0, F64(shares.1) / 255.0))
  right = if is_sum { k * a.pow(p) + b.pow(q) } else { k * a.pow(p) * b.pow(q) }
  expect are_in_line(nomogram, right.pow(1.0 / r), a, b)
}

test "a wrong answer isn't in line" {
  for shape in Shape.all {
    nomogram = Nomogram(Specimen.product.equation(), shape, 100)
    expect are_in_line(nomogram, 600.0, 20.0, 4.0) and not are_in_line(nomogram, 601.0, 20.0, 4.0)
  }
}

test "they're still in line on the sheet, after any drags" (shape: Shape, drags: List<Drag>) {
  (nomogram, frame) = (Nomogram(Specimen.product.equation(), shape, 100), after_drags(drags))
  answer = frame.place(spot_of(nomogram, :answer, 600.0))
  first = frame.place(spot_of(nomogram, :first, 20.0))
  second = frame.place(spot_of(nomogram, :second, 4.0))
  expect answer.minus(first).cross(first.direction_to(second)).abs() < 1e-6
}

test "at full bend, both inputs are on one true circle" {
  equation = Specimen.product.equation()
  nomogram = Nomogram(equation, :circular, 100)
  for role in [Role.first, Role.second] {
    for value in equation.span(role).samples(9) {
      point = frame.upright.place(spot_of(nomogram, role, value))
      expect point.distance_to(Point { x: 950.0, y: 1310.0 }).is_near(690.0 * 0.99, 1.0)
    }
  }
}

test "a shape that the formula doesn't allow gives way to one that it does" {
  expect Nomogram(Specimen.mix.equation(), :circular, 100).shape() == :slanted
  expect Nomogram(Specimen.sum.equation(), :slanted, 100).shape() == :straight
  expect Shape.all.all(shape => is_allowed(shape, Specimen.product.equation()))
}

test "a value at which the formula gives no number, or runs off the chart, has no spot" {
  hole = equation("S = a (r^5 - 1)/(r - 1)", (1.0, 10.0), (0.5, 3.0))
  pole = equation("w = a + b + 0.0001/(b - 5)", (1.0, 10.0), (1.0, 10.0))
  for shape in Shape.all {
    expect [0.99, 1.0, 1.01].map(r => Nomogram(hole, shape, 100).spot(:second, r) is none)
      == [false, true, false]
    expect Nomogram(pole, shape, 100).spot(:second, 5.0) is none
  }

  expect Nomogram(pole, :straight, 100).spot(:second, 5.00001) is none
}
