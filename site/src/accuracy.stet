// How far off a reading is likely to be.
//
// The ruler misses each input's mark by a little, and the eye misses the crossing by as much. Those
// three slips are independent, so their squares add.
import json { Json }
import ./chart { Chart }
import ./equation { Equation }
import ./forms
import ./frame { Frame }
import ./geometry { Spot }
import ./nomogram { Nomogram }
import ./range { Span }

// A scale is as good as even over this share of its values.
const hair = 1e-5

// `slip` is in millimetres.
pub table Aim | label: Str      | slip: F64 {
  careful     | "With a pencil" | 0.2
  ordinary    | "With care"     | 0.35
  hurried     | "At a glance"   | 0.7
}

pub Aim is Json

// `zoom` is how much larger the sheet is printed than it's drawn.
pub table Paper | label: Str      | zoom: F64 {
  small         | "A4 or Letter"  | 1.0
  large         | "A3 or Tabloid" | 1.4
}

pub Paper is Json

pub data Reader is Json { aim: Aim = :ordinary, paper: Paper = :small }

// In the sheet's own units.
pub fn Reader.slip(self) -> F64 { 10.0 * @aim.slip / @paper.zoom }

// A plain sum is as good to the nearest unit everywhere, and a share of zero means nothing. Any
// other error is given in percent.
pub fn is_in_percent(equation: Equation) -> Bool {
  equation.span(:answer).low > 0.0 and equation.sum?.levels.power != 1.0
}

// One use of the chart. `below` and `above` are either side of the answer, and `change` is the
// difference between their values. None of this depends on the frame, so it can be tried in many.
pub type Trial { first: Spot, second: Spot, answer: Spot, below: Spot, above: Spot, change: F64 }

fn Trial.new(nomogram: Nomogram, first: F64, second: F64, answer: F64, reach: F64) -> Trial? {
  span = nomogram.equation.span(:answer)
  (below, above) = (max(answer - reach, span.low), min(answer + reach, span.high))
  Trial {
    first: try nomogram.spot(:first, first),
    second: try nomogram.spot(:second, second),
    answer: try nomogram.spot(:answer, answer),
    below: try nomogram.spot(:answer, below),
    above: try nomogram.spot(:answer, above),
    change: above - below,
  }
}

// The error for a slip of one unit of the sheet, in the answer's units. It's infinite if the ruler
// can't be placed.
pub fn Trial.error(self, frame: Frame) -> F64 {
  first = frame.place(@first)
  ruler = frame.place(@second).minus(first)

  // The ruler is a lever, so a slip at an input counts for more the nearer it is to the answer.
  along = frame.place(@answer).minus(first).dot(ruler) / ruler.dot(ruler)
  slip = (1.0 + along * along + (1.0 - along) * (1.0 - along)).sqrt()

  // Only movement across the ruler changes the reading, so a shallow crossing is a poor one.
  across = frame.place(@above).minus(frame.place(@below)).cross(ruler).abs() / ruler.length()
  (slip * @change / across).min_ignoring_nan(F64.infinity())
}

// What counts as a big difference in this answer.
fn yardstick(equation: Equation, answer: F64) -> F64 {
  width = equation.span(:answer).width()
  if is_in_percent(equation) { min(answer, width) } else { width }
}

// Trials that are spread over two spans of the inputs, with `count` values of each.
pub fn trials(nomogram: Nomogram, spans: (Span, Span), count: Size) -> List<Trial> {
  forms.grid(spans.0, spans.1, count).filter_map(((first, second)) => {
    answer = try nomogram.equation.answer_on_scale(first, second)
    Trial(nomogram, first, second, answer, hair * yardstick(nomogram.equation, answer))
  })
}

// The likely error of one reading, or none if one of its values isn't on its scale.
pub fn error_at(chart: Chart, first: F64, second: F64, reader: Reader) -> F64? {
  Chart { nomogram, frame } = chart
  answer = try nomogram.equation.answer_on_scale(first, second)
  size = yardstick(nomogram.equation, answer)
  var error = reader.slip() * (try Trial(nomogram, first, second, answer, hair * size)).error(frame)

  // A scale isn't even over a large error. At the 0 of a scale of squares it has no length at all.
  // So then the scale is measured over a stretch that's as long as the error itself.
  if error > 0.05 * size {
    error = own_size(Span { low: hair * size, high: chart.span(:answer).width() }, reach => {
      trial = Trial(nomogram, first, second, answer, reach) else return F64.infinity()
      reader.slip() * trial.error(frame)
    })
  }

  if is_in_percent(nomogram.equation) { 100.0 * error / answer } else { error }
}

// The value in a span that `measure` gives back unchanged, found by halving.
fn own_size(span: Span, measure: pure fn(F64) -> F64) -> F64 {
  var left = span
  for _ in 0..12 {
    middle = left.at(0.5)
    if measure(middle) > middle { left.low = middle } else { left.high = middle }
  }

  left.high
}

// Half of all readings are better than `typical`. `worst` is the likely error at the hardest spot
// that was tried, so one reading can still be farther off.
pub data Estimate { typical: F64, worst: F64 }

// It's none if no answer in those spans is on the scale.
pub fn estimate(chart: Chart, spans: (Span, Span), reader: Reader) -> Estimate? {
  var errors =
    forms.grid(spans.0, spans.1, 15).filter_map(((a, b)) => error_at(chart, a, b, reader))
  errors.sort()
  Estimate { typical: try errors.get(errors.size / 2), worst: try errors.last() }
}
