// The sentences at the foot of the sheet and on the board, and the figures in them.
import ./accuracy { Reader }
import ./design { Design }
import ./expression { Role }
import ./marking { Notch }
import ./numbers
import ./ruler { Ruler }
import ./stock { Mark }
import ./taking

pub fn instruction(design: Design) -> Text {
  reading = "Lay a ruler through the two values that you know, and read the third."
  symbol = design.quantity(:answer).symbol
  match taking.way(design) {
    :as_read => reading
    :larger => "{reading} For {symbol}, take the next larger mark."
    :smaller => "{reading} For {symbol}, take the next smaller mark."
  }
}

// A value with its symbol and unit, as in "D = 16 mm".
fn value(design: Design, role: Role, number: F64) -> Text {
  quantity = design.quantity(role)
  "{quantity.symbol} = {quantity.with_unit(numbers.write(number))}"
}

pub fn answer(design: Design, number: F64) -> Text {
  value(design, :answer, taking.shown(design, number))
}

// One of the answer's marks, as in "16 mm" or "10 mm (M10)".
fn stock_size(design: Design, mark: Mark) -> Text {
  with_name(design.quantity(:answer).with_unit(mark.figure), mark.name)
}

// The sentence that follows an answer, unless it's taken as it's read.
pub fn advice(design: Design, number: F64) -> Text? {
  match (taking.way(design), taking.mark_for(design, number)) {
    (:as_read, _) => none
    (_, some(mark)) => "Take {stock_size(design, mark)}."
    (:larger, none) => "No mark is large enough."
    (:smaller, none) => "No mark is small enough."
  }
}

pub fn warning(design: Design, number: F64, likely_error: F64) -> Text? {
  mark = try taking.close_call(design, number, likely_error)
  "A ruler could fall on either side of {stock_size(design, mark)}."
}

// An input with the name of any mark that it's on, as in "d = 10 mm (M10)".
fn input(design: Design, role: Role, number: F64) -> Text {
  mark = design.marks(role).first_where(mark => mark.value == number)
  with_name(value(design, role, number), mark?.name)
}

fn with_name(figure: Str, name: Text?) -> Text {
  if name is some(words) { "{figure} ({words})" } else { figure }
}

// It's none if the ruler misses the answer's scale.
pub fn example(design: Design, laid: Ruler) -> Text? {
  (first, second, found) = (laid.first, laid.second, try laid.answer)
  reading = "The dashed line joins {input(design, :first, first)} to {input(design, :second, second)}, and reads {answer(design, found)}."
  if advice(design, found) is some(sentence) { "{reading} {sentence}" } else { reading }
}

// An error in the answer, as in "±1.4%" or "±0.058 mm".
pub fn error(design: Design, size: F64) -> Text {
  if accuracy.is_too_large(design.equation(), size) { return "too large to state" }

  is_in_percent = accuracy.is_in_percent(design.equation())
  figure = "±{numbers.write(numbers.rounded(size, 2))}"
  if is_in_percent { "{figure}%" } else { design.quantity(:answer).with_unit(figure) }
}

// Straight after an answer, "too large to state" would seem to be said of the answer.
pub fn error_after_answer(design: Design, size: F64) -> Text {
  stated = error(design, size)
  if accuracy.is_too_large(design.equation(), size) { "error {stated}" } else { stated }
}

spec fn ends_with_figure(sentence: Str, figure: Str) -> Bool {
  sentence.ends_with(" {figure}.") or sentence.ends_with(" {figure} overall.")
}

// A sentence on the typical error, and one on the worst.
pub fn reading_error(design: Design, reader: Reader) -> (Text, Text) {
  // The figures are this chart's and this reader's, and each is stated as what it is.
  claim if accuracy.estimate(design.chart, design.whole(), reader) returns some(whole) {
    ends_with_figure(result.0, error(design, whole.typical))
      and ends_with_figure(result.1, error(design, whole.worst))
  }

  claim if design.has_useful_part()
      and accuracy.estimate(design.chart, design.whole(), reader) returns some(_)
      and accuracy.estimate(design.chart, design.useful, reader) returns some(useful) {
    result.0.contains("{error(design, useful.typical)} in the shaded range")
      and result.1.contains("{error(design, useful.worst)} in that range")
  }

  opening = "Likely reading error in {design.quantity(:answer).symbol}:"
  whole = accuracy.estimate(design.chart, design.whole(), reader)
    else return ("{opening} unknown, since so few answers are on its scale.", "")
  (typical, worst) = (error(design, whole.typical), error(design, whole.worst))

  if design.has_useful_part()
      and accuracy.estimate(design.chart, design.useful, reader) is some(useful) {
    return (
      "{opening} {error(design, useful.typical)} in the shaded range, and {typical} overall.",
      "At the hardest spots, it’s {error(design, useful.worst)} in that range and {worst} overall.",
    )
  }

  ("{opening} {typical}.", "At the hardest spot, it’s {worst}.")
}

pub fn assumption(reader: Reader) -> Text {
  "That’s for a ruler within {reader.aim.slip} mm of each value, on {reader.paper.label} at full size, when this bar is 50 mm long."
}

// What the board says of the marks that a scale doesn't show, and of the names that it doesn't.
pub fn missing_marks(design: Design, role: Role, left_off: [Notch]) -> List<Text> {
  span = design.chart.span(role)
  unused = design.listed[Int(role)].filter(mark => not design.chart.shows(role, mark.value))
  off_scale = unused.filter(mark => not span.has(mark.value))
  placeless = unused.filter(mark => span.has(mark.value))
  nameless = left_off.filter(notch => notch.role == role).map(notch => notch.mark)
  listing("Off the scale of {span.text()}, so not drawn or used", off_scale)
    + listing("With no place on the scale, so not drawn or used", placeless)
    + listing("Names left off, for lack of room", nameless)
}

// A sentence that lists some marks, unless there are none.
fn listing(opening: Str, marks: [Mark]) -> List<Text> {
  if marks.is_empty() { return [] }
  ["{opening}: {marks.map(mark => mark.label()).join(", ")}."]
}
