// How far off a reading is likely to be.
//
// The ruler misses each input's value by a little, and the eye misses the crossing by as much.
// Those three slips are independent, so their squares add.
import json { Json }
import ./chart { Chart }
import ./equation { Equation }
import ./frame { Frame }
import ./geometry { Point, Spot }
import ./nomogram { Nomogram }
import ./range { Span }
import ./readings { Readings }

// A scale is as good as even over this share of its values.
const even_share = 1e-5

// From this share of the answer or of its scale, an error is too large for a simple estimate.
const large = 0.05

// An estimate tries this many values of each input.
const grid_size = 15

// `slip` is in millimetres.
pub table Aim | label: Str      | slip: F64 {
  careful     | "With a pencil" | 0.2
  ordinary    | "With care"     | 0.35
  hurried     | "At a glance"   | 0.7
}

pub Aim is Json

// `zoom` is how much larger the sheet is printed than it's drawn.
pub table Paper | label: Str      | zoom: F64 {
  small         | "A4 or Letter"  | 1.0
  large         | "A3 or Tabloid" | 1.4
}

pub Paper is Json

pub data Reader is Json { aim: Aim = :ordinary, paper: Paper = :small }

// In the sheet's own units.
pub fn Reader.slip(self) -> F64 { 10.0 * @aim.slip / @paper.zoom }

// A plain sum is as good to the nearest unit everywhere, and a share of zero means nothing. Any
// other error is given in percent.
pub fn is_in_percent(equation: Equation) -> Bool {
  equation.span(:answer).low > 0.0 and equation.sum?.levels.power != 1.0
}

pub fn is_too_large(equation: Equation, error: F64) -> Bool {
  error == F64.infinity() or (is_in_percent(equation) and error > 100.0)
}

// One use of the chart. `below` and `above` are either side of the answer, and `change` is the
// difference between their values. None of this depends on the frame, so it can be tried in many.
pub type Trial { first: Spot, second: Spot, answer: Spot, below: Spot, above: Spot, change: F64 }

fn Trial.new(nomogram: Nomogram, first: F64, second: F64, answer: F64, reach: F64) -> Trial? {
  span = nomogram.equation.span(:answer)
  (below, above) = (max(answer - reach, span.low), min(answer + reach, span.high))
  Trial {
    first: try nomogram.spot(:first, first),
    second: try nomogram.spot(:second, second),
    answer: try nomogram.spot(:answer, answer),
    below: try nomogram.spot(:answer, below),
    above: try nomogram.spot(:answer, above),
    change: above - below,
  }
}

// The error for a slip of one unit of the sheet, in the answer's units. It's infinite if the ruler
// can't be placed.
pub fn Trial.error(self, frame: Frame) -> F64 {
  first = frame.place(@first)
  ruler = frame.place(@second).minus(first)

  slip = combined_slip(ruler, frame.place(@answer).minus(first))
  across = length_across(ruler, frame.place(@above).minus(frame.place(@below)))
  (slip * @change / across).min_ignoring_nan(F64.infinity())
}

// The answers that are read when the slips all push the ruler down the scale, and all up it.
fn Trial.misread(self, chart: Chart, slip: F64) -> Span {
  Chart { nomogram, frame } = chart
  first = frame.place(@first)
  ruler = frame.place(@second).minus(first)

  moved = slip * combined_slip(ruler, frame.place(@answer).minus(first))
  share = moved / length_across(ruler, frame.rise_through(@answer))
  Span {
    low: nomogram.answer_at(frame.height_above(@answer, -share)),
    high: nomogram.answer_at(frame.height_above(@answer, share)),
  }
}

spec fn is_on_sheet(step: Point) -> Bool { step.x.abs() <= 3000.0 and step.y.abs() <= 3000.0 }

// It's at least a millimetre long.
spec fn is_ruler(ruler: Point) -> Bool {
  is_on_sheet(ruler) and ruler.x * ruler.x + ruler.y * ruler.y >= 100.0
}

// The ruler is a lever, so a slip at an input counts for more the nearer it is to the answer.
fn combined_slip(ruler: Point, to_answer: Point) -> F64 {
  claim if is_ruler(ruler) and is_on_sheet(to_answer) { result >= 1.2247 }

  along = to_answer.dot(ruler) / ruler.dot(ruler)
  prove if is_ruler(ruler) and is_on_sheet(to_answer) {
    along.abs() <= 2e5
      and (along - 0.5) * (along - 0.5) >= 0.0
      and 1.0 + along * along + (1.0 - along) * (1.0 - along) >= 1.4999
  }

  (1.0 + along * along + (1.0 - along) * (1.0 - along)).sqrt()
}

// If the answer is `share` of the way along the ruler, a slip at the second input moves the ruler
// there by that share of itself, and one at the first by the rest. The eye's slip counts in full.
pub proof fn slips_add_by_their_levers(ruler: Point, share: F64) {
  require is_ruler(ruler), share.abs() <= 300.0

  spec slip = combined_slip(ruler, ruler.times(share))
  claim (slip * slip - (share * share + (1.0 - share) * (1.0 - share) + 1.0)).abs() <= 1e-3

  spec along = ruler.times(share).dot(ruler) / ruler.dot(ruler)
  prove (along - share).abs() <= 1e-7
}

// Only movement across the ruler changes the reading, so a shallow crossing is a poor one.
fn length_across(ruler: Point, step: Point) -> F64 { step.cross(ruler).abs() / ruler.length() }

// A step that goes `along` the ruler and `across` it, in lengths of the ruler, counts for just the
// second.
pub proof fn only_movement_across_counts(ruler: Point, along: F64, across: F64) {
  require is_ruler(ruler), along.abs() <= 300.0, 0.0 <= across <= 300.0

  spec step = ruler.times(along).plus(Point { x: ruler.y, y: -ruler.x }.times(across))
  claim (length_across(ruler, step) - across * ruler.length()).abs() <= 1e-5
}

// The size against which a difference in this answer is judged. That's the width of its range, or
// the answer itself if that's less and the error is in percent.
fn yardstick(equation: Equation, answer: F64) -> F64 {
  width = equation.span(:answer).width()
  if is_in_percent(equation) { min(answer, width) } else { width }
}

// Trials that are spread over two spans of the inputs, with `count` values of each.
pub fn trials(nomogram: Nomogram, spans: (Span, Span), count: Size) -> List<Trial> {
  Readings(nomogram.equation, spans, count).spread.filter_map(((first, second)) => {
    answer = try nomogram.equation.answer_on_scale(first, second)
    Trial(nomogram, first, second, answer, even_share * yardstick(nomogram.equation, answer))
  })
}

// The likely error of one reading, or none if one of its values isn't on its scale. It's infinite
// if the slip passes through infinity.
pub fn error_at(chart: Chart, first: F64, second: F64, reader: Reader) -> F64? {
  Chart { nomogram, frame } = chart
  answer = try nomogram.equation.answer_on_scale(first, second)
  size = yardstick(nomogram.equation, answer)
  trial = try Trial(nomogram, first, second, answer, even_share * size)
  at_answer = reader.slip() * trial.error(frame)

  // The first test asks whether the scale's spacing at the answer can be trusted. It can't if the
  // error is much of either the answer or the scale, so this goes by the yardstick. At the 0 of a
  // scale of squares, the spacing gives an endless error where the true one is small.
  is_uneven = at_answer > large * size
  by_spacing = if is_uneven {
    error_over_own_length(chart, first, second, answer, reader)
  } else {
    at_answer
  }

  // The second asks whether that error is large as it's stated, from 5% on, since it can then cost
  // far more one way than the other. One in percent goes by the answer alone. So the tests differ
  // on a scale such as 9.9 to 10.1, where ±1% is half of the scale, and is still a small error.
  is_share = is_in_percent(nomogram.equation)
  is_large = by_spacing >= large * if is_share { answer } else { size }
  error = if is_large {
    Span { low, high } = trial.misread(chart, reader.slip())
    max(answer - low, high - answer)
  } else {
    by_spacing
  }

  if is_share { 100.0 * (error / answer) } else { error }
}

// The error when the scale's spacing is measured over a part that's as long as that error itself.
fn error_over_own_length(
  chart: Chart,
  first: F64,
  second: F64,
  answer: F64,
  reader: Reader,
) -> F64 {
  shortest = even_share * yardstick(chart.nomogram.equation, answer)
  own_size(Span { low: shortest, high: chart.span(:answer).width() }, reach => {
    wider = Trial(chart.nomogram, first, second, answer, reach) else return F64.infinity()
    reader.slip() * wider.error(chart.frame)
  })
}

// The value in a span that `measure` gives back unchanged, found by halving. If even the span's end
// measures more than itself, as when a scale is shorter than a slip, it's that measure.
fn own_size(span: Span, measure: pure fn(F64) -> F64) -> F64 {
  largest = measure(span.high)
  if largest > span.high { return largest }

  var left = span
  for _ in 0..12 {
    middle = left.at(0.5)
    if measure(middle) > middle { left.low = middle } else { left.high = middle }
  }

  left.high
}

// Half of all readings are better than `typical`. `worst` is the likely error at the hardest spot
// that was tried, so one reading can still be farther off.
pub data Estimate { typical: F64, worst: F64 }

spec fn is_median(value: F64, values: [F64]) -> Bool {
  values.has(value)
    and 2 * values.count(other => other <= value) > values.size
    and 2 * values.count(other => other >= value) >= values.size
}

spec fn is_largest(value: F64, values: [F64]) -> Bool {
  values.has(value) and every other in values { other <= value }
}

pub spec fn summarizes(estimate: Estimate?, spread: [F64], edge: [F64]) -> Bool {
  found = estimate else return spread.is_empty()
  (spread + edge).any(error => error.is_nan())
    or (is_median(found.typical, spread) and is_largest(found.worst, spread + edge))
}

fn Estimate.of(spread: [F64], edge: [F64]) -> Estimate? {
  claim summarizes(result, spread, edge)

  Estimate { typical: try median(spread), worst: try highest(spread + edge) }
}

fn median(values: [F64]) -> F64? {
  claim if result is some(found) {
    values.any(value => value.is_nan()) or is_median(found, values)
  } else {
    values.is_empty()
  }

  values.sorted().get(values.size / 2)
}

fn highest(values: [F64]) -> F64? {
  claim if result is some(found) {
    values.any(value => value.is_nan()) or is_largest(found, values)
  } else {
    values.is_empty()
  }

  values.sorted().last()
}

fn errors_at(chart: Chart, pairs: [(F64, F64)], reader: Reader) -> List<F64> {
  pairs.filter_map(((a, b)) => error_at(chart, a, b, reader))
}

// It's none if no answer in those spans is on the scale.
pub fn estimate(chart: Chart, spans: (Span, Span), reader: Reader) -> Estimate? {
  spec tried = Readings(chart.nomogram.equation, spans, grid_size)
  claim summarizes(
    result,
    errors_at(chart, tried.spread, reader),
    errors_at(chart, tried.edge, reader),
  )

  Readings { spread, edge } = Readings(chart.nomogram.equation, spans, grid_size)
  Estimate.of(errors_at(chart, spread, reader), errors_at(chart, edge, reader))
}
