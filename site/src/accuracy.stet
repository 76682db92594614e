// How far off a reading is likely to be.
//
// The ruler misses each input's mark by a little, and the eye misses the crossing by as much. Those
// three slips are independent, so their squares add.
import json { Json }
import ./chart { Chart }
import ./equation { Equation }
import ./forms
import ./frame { Frame }
import ./geometry { Spot }
import ./nomogram { Nomogram }
import ./range { Span }

// `slip` is in millimetres.
pub table Aim | label: Str      | slip: F64 {
  careful     | "With a pencil" | 0.2
  ordinary    | "With care"     | 0.35
  hurried     | "At a glance"   | 0.7
}

pub Aim is Json

// `zoom` is how much larger the sheet is printed than it's drawn.
pub table Paper | label: Str      | zoom: F64 {
  small         | "A4 or Letter"  | 1.0
  large         | "A3 or Tabloid" | 1.4
}

pub Paper is Json

pub data Reader is Json { aim: Aim = :ordinary, paper: Paper = :small }

// In the sheet's own units.
pub fn Reader.slip(self) -> F64 { 10.0 * @aim.slip / @paper.zoom }

// One use of the chart. `below` and `above` are just either side of the answer, and `change` is the
// difference between their values. None of this depends on the frame, so it can be tried in many.
pub data Trial { first: Spot, second: Spot, below: Spot, above: Spot, change: F64 }

// A plain sum is as good to the nearest unit everywhere, and a share of zero means nothing. Any
// other error is given in percent.
pub fn is_in_percent(equation: Equation) -> Bool {
  equation.span(:answer).low > 0.0 and equation.sum?.levels.power != 1.0
}

// It's none if the answer is off its scale.
pub fn Trial.of(nomogram: Nomogram, first: F64, second: F64) -> Trial? {
  span = nomogram.equation.span(:answer)
  answer = try nomogram.equation.answer_on_scale(first, second)
  step = 1e-5 * min(if span.low > 0.0 { answer } else { span.width() }, span.width())
  (below, above) = (max(answer - step, span.low), min(answer + step, span.high))
  Trial {
    first: nomogram.spot(:first, first),
    second: nomogram.spot(:second, second),
    below: nomogram.spot(:answer, below),
    above: nomogram.spot(:answer, above),
    change: (above - below) * if is_in_percent(nomogram.equation) { 100.0 / answer } else { 1.0 },
  }
}

// The error for a slip of one unit of the sheet. It's infinite if the ruler can't be placed.
pub fn Trial.error(self, frame: Frame) -> F64 {
  (first, second, below) = (frame.place(@first), frame.place(@second), frame.place(@below))
  ruler = second.minus(first)

  // The ruler is a lever, so a slip at an input counts for more the nearer it is to the answer.
  along = below.minus(first).dot(ruler) / ruler.dot(ruler)
  slip = (1.0 + along * along + (1.0 - along) * (1.0 - along)).sqrt()

  // Only movement across the ruler changes the reading, so a shallow crossing is a poor one.
  across = frame.place(@above).minus(below).cross(ruler).abs() / ruler.length()
  (slip * @change / across).min_ignoring_nan(F64.infinity())
}

// Trials that are spread over two spans of the inputs, with `count` values of each.
pub fn trials(nomogram: Nomogram, spans: (Span, Span), count: Size) -> List<Trial> {
  forms.grid(spans.0, spans.1, count)
    .filter_map(((first, second)) => Trial.of(nomogram, first, second))
}

// Half of all readings are better than `typical`.
pub data Estimate { typical: F64, worst: F64 }

// It's none if no answer in those spans is on the scale.
pub fn estimate(chart: Chart, spans: (Span, Span), reader: Reader) -> Estimate? {
  errors = trials(chart.nomogram, spans, 15)
    .map(trial => reader.slip() * trial.error(chart.frame))
    .sorted()
  Estimate { typical: try errors.get(errors.size / 2), worst: try errors.last() }
}

pub fn error_at(chart: Chart, first: F64, second: F64, reader: Reader) -> F64? {
  Trial.of(chart.nomogram, first, second).map(trial => reader.slip() * trial.error(chart.frame))
}
