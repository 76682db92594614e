// The sentences at the foot of the sheet, and the figures in them.
import ./accuracy { Estimate, Reader }
import ./design { Design }
import ./expression { Role }
import ./numbers
import ./ruler { Ruler }

pub const instruction = "Lay a ruler through the two values that you know, and read the third."

// A value with its symbol and unit, as in "D = 16 mm".
fn value(design: Design, role: Role, number: F64) -> Text {
  quantity = design.quantity(role)
  "{quantity.symbol} = {quantity.with_unit(numbers.write(number))}"
}

pub fn answer(design: Design, number: F64) -> Text {
  value(design, :answer, ruler.rounded(number, design.chart.span(:answer), 3))
}

// It's none if the ruler misses the answer's scale.
pub fn example(design: Design, laid: Ruler) -> Text? {
  (first, second, found) = (laid.first, laid.second, try laid.answer)
  "The dashed line joins {value(design, :first, first)} to {value(design, :second, second)}, and reads {answer(design, found)}."
}

// An error in the answer, as in "±1.4%" or "±0.058 mm".
pub fn error(design: Design, size: F64) -> Text {
  if not size.is_finite() { return "unreadable" }
  figure = "±{numbers.write(numbers.rounded(size, 2))}"
  if accuracy.is_in_percent(design.equation()) {
    "{figure}%"
  } else {
    design.quantity(:answer).with_unit(figure)
  }
}

fn estimate(design: Design, found: Estimate?) -> Text {
  Estimate { typical, worst } = found else return "no answers on the scale"
  "{error(design, typical)} ({error(design, worst)} at worst)"
}

pub fn reading_error(design: Design, reader: Reader) -> Text {
  opening = "Likely reading error in {design.quantity(:answer).symbol}:"
  whole = estimate(design, accuracy.estimate(design.chart, design.whole(), reader))
  if not design.has_useful_part() { return "{opening} {whole}." }

  useful = estimate(design, accuracy.estimate(design.chart, design.useful, reader))
  "{opening} {useful} in the shaded range, {whole} overall."
}

pub fn assumption(reader: Reader) -> Text {
  "That’s for a ruler within {reader.aim.slip} mm of each mark, on {reader.paper.label} at full size, when this bar is 50 mm long."
}
