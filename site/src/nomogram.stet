// Lays out an equation's three scales in the unit square, so that values which satisfy it are in
// line.
import json { Json }
import ./equation { Equation }
import ./expression { Role }
import ./forms { Slant, Sum }
import ./frame
import ./geometry { Point, Spot, between }
import ./problem { Problem }
import ./range { Span }

pub table Shape | label: Str {
  straight      | "Straight"
  circular      | "Circular"
  slanted       | "Slanted"
}

pub Shape is Json

// How far circular scales are bent, in percent. At 100, the upright frame shows a true circle.
pub type Bend = Int where 10 <= it <= 100

// A curve's height is found from samples, so a little of the square is spared for what they miss.
const margin = 0.005

// A greater curvature closes more of the circle, but crowds the scales' ends.
const full_curvature = 6.4

type Layout = straight(Sum) | circular(Sum, curvature: F64) | slanted(Slant, answers: Span)

// `heights` are those of the layout that fit in the square. Its widths are always 0 to 1.
pub type Nomogram { pub readonly equation: Equation, layout: Layout, heights: Span }

pub fn is_allowed(shape: Shape, equation: Equation) -> Bool {
  if shape == :slanted { equation.slant is not none } else { equation.sum is not none }
}

// If the equation doesn't allow that shape, this uses one that it does.
pub fn Nomogram.new(equation: Equation, shape: Shape, bend: Bend) -> Nomogram {
  bent = F64(bend) / 100.0
  layout: Layout = match (equation.sum, equation.slant) {
    (some(sum), _) if shape == :circular => :circular(sum, full_curvature * bent)
    (some(sum), _) if shape == :straight => :straight(sum)
    (_, some(slant)) => :slanted(slant, slant.levels.of_answers(equation.span(:answer)))
    (some(sum), none) => :straight(sum)
    (none, none) => panic("an equation has a form")
  }

  drawn = Span.over(Role.all.flat_map(role => {
    equation.span(role).probes().map(value => layout.point(role, value).y)
  }))

  // Arcs that are hardly bent fill the square, and they shrink to a circle's height as they bend.
  true_height = frame.upright.height() / frame.upright.width()
  height = if layout is :circular(_, _) {
    between(drawn.width(), true_height, bent * bent)
  } else {
    drawn.width()
  }

  spare = max(height - drawn.width(), 0.0) / 2.0
  heights = Span { low: drawn.low - spare, high: drawn.high + spare }
  nomogram = Nomogram { equation, layout, heights }
  for role in Role.all {
    Span { low, high } = equation.span(role)
    if [low, forms.ordinary(equation.span(role)), high].any(
      value => nomogram.spot(role, value) is none
    ) {
      fail Problem("This formula can’t be drawn truly over these ranges. Narrow them.")
    }
  }

  nomogram
}

pub fn Nomogram.shape(self) -> Shape {
  match @layout {
    :straight(_) => :straight
    :circular(_, _) => :circular
    :slanted(_, _) => :slanted
  }
}

// Where a value is, or none if it has no place in the square, as 1 hasn't in (r^5 - 1)/(r - 1).
// Moving such a value to the edge would take it off its line.
pub fn Nomogram.spot(self, role: Role, value: F64) -> Spot? {
  point = @layout.point(role, value)
  (x, y) = (inset(point.x), inset(@heights.share(point.y)))
  if 0.0 <= x <= 1.0 and 0.0 <= y <= 1.0 { Spot { x, y } } else { none }
}

// A spot on another scale, about which a ruler can be swung along the whole of this one. An input
// is known to push the answer just one way while the other input is at its ordinary value.
pub fn Nomogram.pivot(self, role: Role) -> Spot {
  other = match (role, @layout) {
    (:answer, :slanted(slant, _)) => slant.middle.other_input()
    (:answer, _) => Role.first
    else => role.other_input()
  }

  @spot(other, forms.ordinary(@equation.span(other))) else panic("an ordinary value has a place")
}

// Where a scale's lowest and highest values are.
pub fn Nomogram.ends(self, role: Role) -> (Spot, Spot) {
  Span { low, high } = @equation.span(role)
  (some(start), some(end)) =
    (@spot(role, low), @spot(role, high)) else panic("a scale's ends have places")
  (start, end)
}

fn inset(share: F64) -> F64 { between(margin, 1.0 - margin, share) }

fn Layout.point(self, role: Role, value: F64) -> Point {
  match self {
    :straight(sum) => on_parallels(sum, role, value)
    :circular(sum, curvature) => on_circle(sum, curvature, role, value)
    :slanted(slant, answers) => on_slant(slant, answers, role, value)
  }
}

// How far up its scale a value is. The answer's share is a weighted mean of the inputs' shares.
fn share(sum: Sum, role: Role, value: F64) -> F64 {
  match role {
    :answer => sum.total.share(sum.levels.of_answer(value))
    :first => sum.first.share(sum.levels.along(:first, value))
    :second => sum.second.share(sum.levels.along(:second, value))
  }
}

// A scale's weight in that mean.
fn weight(sum: Sum, role: Role) -> F64 {
  match role {
    :answer => 1.0
    :first => sum.first.width() / sum.total.width()
    :second => sum.second.width() / sum.total.width()
  }
}

// A line from one side to the other is at the weighted mean of their heights, that far across.
fn on_parallels(sum: Sum, role: Role, value: F64) -> Point {
  x = match role {
    :first => 0.0
    :answer => weight(sum, :second)
    :second => 1.0
  }

  Point { x, y: share(sum, role, value) }
}

// On the unit circle, the chord from (-sech a, tanh a) to (sech b, tanh b) crosses the upright
// diameter at tanh((a + b)/2). So the inputs go on the circle, and the answer on that line.
fn on_circle(sum: Sum, curvature: F64, role: Role, value: F64) -> Point {
  amount = curvature * weight(sum, role) * (share(sum, role, value) - 0.5)
  point = match role {
    :first => Point { x: -1.0 / amount.cosh(), y: amount.tanh() }
    :answer => Point { x: 0.0, y: (amount / 2.0).tanh() }
    :second => Point { x: 1.0 / amount.cosh(), y: amount.tanh() }
  }

  // The lighter input has the shorter arc. This projective map keeps the circle and evens them out.
  lean = (
    (curvature * weight(sum, :second) / 4.0).tanh() / (curvature * weight(sum, :first) / 4.0).tanh()
  ).sqrt()
  (from_left, from_right) = ((1.0 + point.x) * lean, (1.0 - point.x) / lean)
  Point { x: from_left / (from_left + from_right), y: point.y / (from_left + from_right) }
}

// The answer runs up the left side, and the outer input down the right. Each value of the middle
// input is where the lines cross that solve it for the two ends of the outer input.
fn on_slant(slant: Slant, answers: Span, role: Role, value: F64) -> Point {
  if role == :answer {
    return Point { x: 0.0, y: answers.share(slant.levels.of_answer(value)) }
  }

  if role != slant.middle { return Point { x: 1.0, y: 1.0 - slant.outer_share(value) } }

  reach = slant.reach(value)
  rise = reach.width() / answers.width()
  Point { x: rise / (1.0 + rise), y: answers.share(reach.high) / (1.0 + rise) }
}
