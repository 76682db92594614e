fn ends(low: F64, high: F64, figures: Figures) -> Text {
  Range.around(low, high, figures).span().text()
}

test "ends that are round stay as they were typed" {
  expect ends(0.3, 125.0, 3) == "0.3 to 125"
  expect ends(-40.0, 0.0, 3) == "−40 to 0"
  expect ends(99.52, 99.87, 3) == "99.52 to 99.87"
  expect ends(0.1 + 0.2, 0.1 * 7.0, 2) == "0.3 to 0.7"
}

test "ends that aren't round move outward" {
  expect ends(31.83, 3183.1, 2) == "31 to 3200"
  expect ends(-12.34, -1.234, 2) == "−13 to −1.2"
}

test "a range that can't be drawn is refused" {
  expect Range.around(5.0, 5.0, 3) fails Unsuitable.backward
  expect Range.around(F64.nan(), 5.0, 3) fails Unsuitable.backward
  expect Range.around(1000.0, 1000.01, 3) fails Unsuitable.too_narrow
  expect Range.around(1.0, 1e30, 3) fails Unsuitable.too_extreme
}

test "a range covers what was asked for" (low: F64, high: F64) {
  span = (Range.around(low, high, 2) catch _ { return }).span()
  slack = max(low.abs(), high.abs()) * 1e-13
  expect span.low <= low + slack and high - slack <= span.high
}

expect Span { low: 1.0, high: 100.0 }.samples(3) == [1.0, 10.0, 100.0]
expect Span { low: 0.0, high: 100.0 }.samples(3) == [0.0, 50.0, 100.0]

// The figures of a number that's written out, without the zeros that only place its point.
fn figures_in(text: Str) -> Text {
  digits = text.cut_text("×").0.bytes.filter(byte => byte.is_digit()).utf8_lossy()
  digits.trim_chars("0")
}

test "a value is printed with just the figures of its units" (units: Units, exponent: Exponent) {
  if units.abs() >= 1_000_000_000_000_000 { return }
  value = Range { low: 0, high: 1, exponent }.value(units)
  expect figures_in(numbers.write(value)) == figures_in("{units}")
  expect numbers.write(value).starts_with("−") == (units < 0)
}

type Exponent = Int where -28 <= it <= 5
