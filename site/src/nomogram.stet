// Lays out an equation's three scales in the unit square, so that values which satisfy it are in
// line.
import json { Json }
import ./equation { Equation }
import ./expression { Role }
import ./forms { Slant, Sum }
import ./frame
import ./geometry { Point, Spot, between, is_spot_between, line_up, spots_are_in_line }
import ./problem { Problem }
import ./range { Span }

part proofs/nomogram

pub table Shape | label: Str {
  straight      | "Straight"
  circular      | "Circular"
  slanted       | "Slanted"
}

pub Shape is Json

// How far circular scales are bent, in percent. At 100, the upright frame shows a true circle.
pub type Bend = Int where 10 <= it <= 100

// A curve's height is found from samples, so a little of the square is spared for what they miss.
const margin = 0.005

// A greater curvature closes more of the circle, but crowds the scales' ends.
const full_curvature = 6.4

type Layout = straight(Sum) | circular(Sum, curvature: F64) | slanted(Slant, answers: Span)

// A layout is checked with this many values of each input. Apart from the ends, they aren't the
// ones by which the formula's form was recognized.
const checked_values = 12

// `heights` are those of the layout that fit in the square. Its widths are always 0 to 1.
type Plot { layout: Layout, heights: Span }

pub type Nomogram { pub readonly equation: Equation, plot: Plot }
  claim @plot.has_landmarks(@equation) and @plot.solves(@equation)

pub fn is_allowed(shape: Shape, equation: Equation) -> Bool {
  if shape == :slanted { equation.slant is not none } else { equation.sum is not none }
}

// If the equation doesn't allow that shape, or it wouldn't be true, this uses another.
pub fn Nomogram.new(equation: Equation, shape: Shape, bend: Bend) -> Nomogram {
  claim if succeeds { identical(result.equation, equation) }

  bent = F64(bend) / 100.0
  for choice in [shape, :straight, :slanted] {
    plot = Plot(equation, Layout.of(equation, choice, bent) else continue, bent)
    if plot.has_landmarks(equation) and plot.solves(equation) { return Nomogram { equation, plot } }
  }

  fail Problem("This formula can’t be drawn truly over these ranges. Narrow them.")
}

fn Layout.of(equation: Equation, shape: Shape, bent: F64) -> Layout? {
  match (shape, equation.sum, equation.slant) {
    (:straight, some(sum), _) => :straight(sum)
    (:circular, some(sum), _) => :circular(sum, full_curvature * bent)
    (:slanted, _, some(slant)) => :slanted(slant, slant.levels.of_answers(equation.span(:answer)))
    else => none
  }
}

fn Plot.new(equation: Equation, layout: Layout, bent: F64) -> Plot {
  drawn = Span.over(Role.all.flat_map(role => {
    equation.span(role).probes().map(value => layout.point(role, value).y)
  }))

  // Arcs that are hardly bent fill the square, and they shrink to a circle's height as they bend.
  true_height = frame.upright.height() / frame.upright.width()
  height = if layout is :circular(_, _) {
    between(drawn.width(), true_height, bent * bent)
  } else {
    drawn.width()
  }

  spare = max(height - drawn.width(), 0.0) / 2.0
  Plot { layout, heights: Span { low: drawn.low - spare, high: drawn.high + spare } }
}

// Whether there are places for the values by which each scale is drawn.
fn Plot.has_landmarks(self, equation: Equation) -> Bool {
  Role.all.all(role => {
    span = equation.span(role)
    @spot(role, span.low) is not none
      and @spot(role, span.high) is not none
      and @spot(role, forms.ordinary(span)) is not none
  })
}

// Whether a ruler reads the formula's own answer, wherever that's on its scale.
fn Plot.solves(self, equation: Equation) -> Bool {
  (firsts, seconds) = (equation.span(:first), equation.span(:second))
  every row in 0..checked_values {
    every column in 0..checked_values {
      @reads(equation, checked_value(firsts, row), checked_value(seconds, column))
    }
  }
}

pub fn checked_value(span: Span, index: Int) -> F64 {
  span.at(F64(index) / F64(checked_values - 1))
}

fn Plot.reads(self, equation: Equation, first: F64, second: F64) -> Bool {
  answer = equation.answer_on_scale(first, second) else return true
  @spot(:answer, answer) is some(a)
    and @spot(:first, first) is some(b)
    and @spot(:second, second) is some(c)
    and line_up(a, b, c)
}

pub proof fn checked_readings_line_up(nomogram: Nomogram, row: Int, column: Int) {
  require 0 <= row < 12, 0 <= column < 12

  spec first = checked_value(nomogram.equation.span(:first), row)
  spec second = checked_value(nomogram.equation.span(:second), column)
  claim if nomogram.equation.answer_on_scale(first, second) is some(answer) {
    nomogram.spot(:answer, answer) is some(a)
      and nomogram.spot(:first, first) is some(b)
      and nomogram.spot(:second, second) is some(c)
      and spots_are_in_line(a, b, c)
  }

  prove nomogram.plot.reads(nomogram.equation, first, second)
}

pub fn Nomogram.shape(self) -> Shape {
  match @plot.layout {
    :straight(_) => :straight
    :circular(_, _) => :circular
    :slanted(_, _) => :slanted
  }
}

// Where a value is, or none if it has no place in the square, as 1 hasn't in (r^5 - 1)/(r - 1).
pub fn Nomogram.spot(self, role: Role, value: F64) -> Spot? { @plot.spot(role, value) }

// A spot on another scale, about which a ruler can be swung along the whole of this one. An input
// is known to push the answer just one way while the other input is at its ordinary value.
pub fn Nomogram.pivot(self, role: Role) -> Spot {
  other = match (role, @plot.layout) {
    (:answer, :slanted(slant, _)) => slant.middle.other_input()
    (:answer, _) => Role.first
    else => role.other_input()
  }

  @spot(other, forms.ordinary(@equation.span(other))) else panic("an ordinary value has a place")
}

// Where a scale's lowest and highest values are.
pub fn Nomogram.ends(self, role: Role) -> (Spot, Spot) {
  Span { low, high } = @equation.span(role)
  (some(start), some(end)) =
    (@spot(role, low), @spot(role, high)) else panic("a scale's ends have places")
  (start, end)
}

// The answer at a height of the square. Its scale is upright in every layout, and is taken to go on
// past its ends as far as it has values.
pub fn Nomogram.answer_at(self, height: F64) -> F64 {
  y = between(@plot.heights.low, @plot.heights.high, (height - margin) / (1.0 - 2.0 * margin))
  match @plot.layout {
    :straight(sum) => answer_at_share(sum, y)
    :circular(sum, curvature) => {
      // The answers reach infinity where their diameter meets the circle.
      leaning = lean(sum, curvature)
      amount = 2.0 * (y * (leaning + 1.0 / leaning)).clamp(-1.0, 1.0).atanh()
      answer_at_share(sum, amount / curvature + 0.5)
    }
    :slanted(slant, answers) => slant.levels.answer_at(between(answers.low, answers.high, y))
  }
}

fn answer_at_share(sum: Sum, share: F64) -> F64 {
  sum.levels.answer_at(between(sum.total.low, sum.total.high, share))
}

// Moving a stray point to the edge would take it off its line.
fn Plot.spot(self, role: Role, value: F64) -> Spot? {
  point = @layout.point(role, value)
  (x, y) = (inset(point.x), inset(@heights.share(point.y)))
  if 0.0 <= x <= 1.0 and 0.0 <= y <= 1.0 { Spot { x, y } } else { none }
}

fn inset(share: F64) -> F64 { between(margin, 1.0 - margin, share) }

fn Layout.point(self, role: Role, value: F64) -> Point {
  match self {
    :straight(sum) => on_parallels(sum, role, value)
    :circular(sum, curvature) => on_circle(sum, curvature, role, value)
    :slanted(slant, answers) => on_slant(slant, answers, role, value)
  }
}

// How far up its scale a value is. The answer's share is a weighted mean of the inputs' shares.
fn share(sum: Sum, role: Role, value: F64) -> F64 {
  match role {
    :answer => sum.total.share(sum.levels.of_answer(value))
    :first => sum.first.share(sum.levels.along(:first, value))
    :second => sum.second.share(sum.levels.along(:second, value))
  }
}

// A scale's weight in that mean.
fn weight(sum: Sum, role: Role) -> F64 {
  match role {
    :answer => 1.0
    :first => sum.first.width() / sum.total.width()
    :second => sum.second.width() / sum.total.width()
  }
}

// A line from one side to the other is at the weighted mean of their heights, that far across.
fn on_parallels(sum: Sum, role: Role, value: F64) -> Point {
  x = match role {
    :first => 0.0
    :answer => weight(sum, :second)
    :second => 1.0
  }

  Point { x, y: share(sum, role, value) }
}

// On the unit circle, the chord from (-sech a, tanh a) to (sech b, tanh b) crosses the upright
// diameter at tanh((a + b)/2). So the inputs go on the circle, and the answer on that line.
fn on_circle(sum: Sum, curvature: F64, role: Role, value: F64) -> Point {
  amount = curvature * weight(sum, role) * (share(sum, role, value) - 0.5)
  point = match role {
    :first => Point { x: -1.0 / amount.cosh(), y: amount.tanh() }
    :answer => Point { x: 0.0, y: (amount / 2.0).tanh() }
    :second => Point { x: 1.0 / amount.cosh(), y: amount.tanh() }
  }

  // The lighter input has the shorter arc. This projective map keeps the circle and evens them out.
  leaning = lean(sum, curvature)
  (from_left, from_right) = ((1.0 + point.x) * leaning, (1.0 - point.x) / leaning)
  Point { x: from_left / (from_left + from_right), y: point.y / (from_left + from_right) }
}

fn lean(sum: Sum, curvature: F64) -> F64 {
  (
    (curvature * weight(sum, :second) / 4.0).tanh() / (curvature * weight(sum, :first) / 4.0).tanh()
  ).sqrt()
}

// The answer runs up the left side, and the outer input down the right. Each value of the middle
// input is where the lines cross that solve it for the two ends of the outer input.
fn on_slant(slant: Slant, answers: Span, role: Role, value: F64) -> Point {
  if role == :answer {
    return Point { x: 0.0, y: answers.share(slant.levels.of_answer(value)) }
  }

  if role != slant.middle { return Point { x: 1.0, y: 1.0 - slant.outer_share(value) } }

  reach = slant.reach(value)
  rise = reach.width() / answers.width()
  Point { x: rise / (1.0 + rise), y: answers.share(reach.high) / (1.0 + rise) }
}
