// The ruler that lies across a chart, and is printed as its worked example.
import unicode
import ./design { Design }
import ./expression { Role }
import ./geometry { Point }
import ./numbers
import ./range { Span }
import ./stock

// `answer` comes from the formula and not from the drawing. It's none if it's off its scale.
pub data Ruler { first: F64, second: F64, answer: F64?, at_first: Point, at_second: Point }

pub fn Ruler.of(design: Design) -> Ruler? {
  (first, second) = (try crossing(design, :first), try crossing(design, :second))
  Ruler {
    first,
    second,
    answer: design.equation().answer_on_scale(first, second),
    at_first: try design.chart.point(:first, first),
    at_second: try design.chart.point(:second, second),
  }
}

// Where the ruler crosses an input's scale, or none if what was typed isn't on it.
pub fn crossing(design: Design, input: Role) -> F64? {
  (typed, span) = (design.quantity(input).example, design.chart.span(input))
  if typed.is_blank() {
    middle = (design.useful_part(input) else span).at(0.5)
    usual = rounded(middle, span, 2).clamp(span.low, span.high)
    return stock.nearest(design.marks(input), usual)?.value else usual
  }

  named = design.marks(input).first_where(mark => mark.name == unicode.trim(typed))
  value = try (named?.value else numbers.read(typed))
  if span.has(value) { value } else { none }
}

pub fn Ruler.value(self, role: Role) -> F64? {
  match role {
    :answer => @answer
    :first => @first
    :second => @second
  }
}

pub fn Ruler.point(self, design: Design, role: Role) -> Point? {
  design.chart.point(role, try @value(role))
}

// A narrow scale, such as 99.5 to 99.9, needs more figures than a wide one.
pub fn rounded(value: F64, span: Span, figures: Int) -> F64 {
  numbers.rounded(
    value,
    figures + max(numbers.magnitude(value) - numbers.magnitude(span.width()), 0),
  )
}

// The ruler's ends on the sheet, which reach a little past the outer scales.
pub fn Ruler.ends(self, design: Design, overhang: F64) -> (Point, Point) {
  (start, along) = (@at_first, @at_first.direction_to(@at_second))
  points = Role.all.filter_map(role => @point(design, role))
  reach = Span.over(points.map(point => point.minus(start).dot(along)))
  (start.plus(along.times(reach.low - overhang)), start.plus(along.times(reach.high + overhang)))
}

// Dragging the answer turns the ruler about the first input. So each pin sets one of the inputs.
pub fn input_set_by(pin: Role) -> Role {
  if pin == :first { :first } else { :second }
}

// The values that a pin can give that input, which are its marks and the ticks of a graduated
// scale, and where each would put the pin.
fn Ruler.stops(self, design: Design, pin: Role) -> List<(F64, Point)> {
  claim every stop in result { keeps_to_marks(design, pin, stop.0) }

  input = input_set_by(pin)
  ticks: List<F64> = if design.shows_only_marks(input) {
    []
  } else {
    design.chart.scale(input).ticks.map(tick => tick.value)
  }

  (ticks + design.marks(input).map(mark => mark.value)).filter_map(value => {
    shown = if pin == :answer {
      try design.equation().answer_on_scale(@first, value)
    } else {
      value
    }

    (value, try design.chart.point(pin, shown))
  })
}

// With Marks only, a pin can give its input nothing but the value of a mark that's drawn.
spec fn keeps_to_marks(design: Design, pin: Role, value: F64) -> Bool {
  input = input_set_by(pin)
  if design.shows_only_marks(input) {
    any mark in design.marks(input) { mark.value == value }
  }
}

// The value of its input that brings a pin nearest to a place.
pub fn Ruler.pulled(self, design: Design, pin: Role, place: Point) -> F64? {
  claim if result is some(value) { keeps_to_marks(design, pin, value) }

  @stops(design, pin).min_by(((_, point)) => point.distance_to(place)).map(stop => stop.0)
}

// The value of its input that moves a pin to its next stop in a direction, if there's one.
pub fn Ruler.stepped(self, design: Design, pin: Role, direction: Point) -> F64? {
  claim if result is some(value) { keeps_to_marks(design, pin, value) }

  here = try @point(design, pin)

  // A mark can be any distance from the last stop, however small.
  ahead = @stops(design, pin).filter(((_, point)) => {
    point.minus(here).dot(direction) > 0.01 * min(point.distance_to(here), 1.0)
  })

  ahead.min_by(((_, point)) => point.distance_to(here)).map(stop => stop.0)
}
