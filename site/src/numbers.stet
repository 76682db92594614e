// Numbers as people type and read them.

// Takes a plain or an exponent form, and the spaces and minus sign that `write` uses.
pub fn read(text: Str) -> F64? {
  number = try text.replace("\u{202f}", "").replace("−", "-").trim().to_float()
  if number.is_finite() { number } else { none }
}

// The shortest way to write a number that's exactly right, as in 0.25, 12 500 or 2×10⁶.
pub fn write(number: F64) -> Text {
  if number == 0.0 { return "0" }
  if number < 0.0 { return "−{write(-number)}" }
  (digits, exponent) = number.decimal_digits() else return "—"

  figures = "{digits}"
  magnitude = figures.size - 1 + exponent
  if magnitude < -4 or magnitude > 5 {
    mantissa = F64.from_decimal(digits, 1 - figures.size).without_exponent()
    return "{mantissa}×10{superscript(magnitude)}"
  }

  plain = number.without_exponent()
  if magnitude < 4 { return plain }
  "{plain[..magnitude - 2]}\u{202f}{plain[magnitude - 2..]}"
}

// Rounds to a number of significant figures.
pub fn rounded(number: F64, figures: Int) -> F64 {
  if number == 0.0 or not number.is_finite() { return number }
  exponent = magnitude(number) - figures + 1
  F64.from_decimal(count_units(number, exponent), exponent)
}

// The power of ten that a number's first digit counts.
pub fn magnitude(number: F64) -> Int { number.abs().log10().floor().to_int_clamped(-290, 290) }

// The nearest whole number of units, where a unit is 10 to the `exponent`.
pub fn count_units(number: F64, exponent: Int) -> Int {
  (number / F64.from_decimal(1, exponent)).round().to_int_clamped()
}

const raised_digits = ["⁰", "¹", "²", "³", "⁴", "⁵", "⁶", "⁷", "⁸", "⁹"]

fn superscript(number: Int) -> Text {
  "{number}".bytes
    .map(byte => if byte == '-' { "⁻" } else { raised_digits[Int(byte - '0')] })
    .join("")
}

test "numbers are written as a scale prints them" {
  expect [0.0, 0.25, 7.0, 1500.0, -40.0].map(write) == ["0", "0.25", "7", "1500", "−40"]
  expect [12500.0, 250000.5].map(write) == ["12\u{202f}500", "250\u{202f}000.5"]
  expect [2e6, 1.25e12, 0.0001, 0.000035].map(write) == ["2×10⁶", "1.25×10¹²", "0.0001", "3.5×10⁻⁵"]
}

test "only a finite number is read" {
  expect [" 2.5 ", "−4", "1e3", write(12500.0)].map(read) == [2.5, -4.0, 1000.0, 12500.0]
  expect ["", "1,5", "inf", "NaN", "1e999", "3 mm"].all(text => read(text) is none)
}

expect [0.30000000000000004, 1234.5, -0.0009996].map(n => rounded(n, 3)) == [0.3, 1230.0, -0.001]
