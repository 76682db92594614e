import ./helpers { complaint, equation }

// The power at which a formula is a sum, and whether it's also a slant.
fn form_of(text: Str) -> (F64?, Bool) {
  found = equation(text, (1.0, 10.0), (2.0, 5.0))
  (found.sum?.levels.power, found.slant is not none)
}

fn verdict(text: Str, first: (F64, F64), second: (F64, F64), answer: Limits = Limits {}) -> Text {
  complaint(() => equation(text, first, second, answer))
}

test "sums, products and mixes are told apart, however they're written" {
  expect form_of("w = 2 a - b^3 + 7") == (1.0, false)
  expect form_of("w = sqrt(a^2 + b^2)/4") == (2.0, false)
  expect form_of("w = a b/(a + b)") == (-1.0, false)
  expect form_of("w = (a + b)^2") == (0.5, false)
  expect form_of("w = 3 a^2/b") == (0.0, true)
  expect form_of("w = a b + a") == (0.0, true)
  expect form_of("w = a b + 5 b^2") == (none, true)
  expect form_of("w^2 = a^3 + a b") == (none, true)
}

test "a product that reaches zero has no logarithm, but is still a slant" {
  found = equation("w = a b", (0.0, 10.0), (0.0, 5.0))
  expect found.sum is none and found.slant is not none
}

test "the answer's range is all that the inputs give, unless it's cut short" {
  text = "N = 1000 V/(pi D)"
  expect equation(text, (10.0, 100.0), (10.0, 100.0)).span(:answer).text() == "31 to 3200"
  cut = equation(text, (10.0, 100.0), (10.0, 100.0), Limits { high: 1250.0 })
  expect cut.span(:answer).text() == "31 to 1250"
}

test "inputs that have no answer are allowed once the answer has a range" {
  text = "a = sqrt(c^2 - b^2)"
  expect verdict(text, (1.0, 10.0), (1.0, 10.0)).ends_with("enter the range of a that you want.")
  expect verdict(text, (1.0, 10.0), (1.0, 10.0), Limits { low: 0.0, high: 10.0 }) == "none"
  expect verdict(text, (1.0, 10.0), (1.0, 10.0), Limits { low: -1.0, high: 10.0 })
    .contains("above zero")
}

test "a formula that can't be drawn says why" {
  expect verdict("w = a/b", (1.0, 2.0), (0.0, 5.0)).ends_with("enter the range of w that you want.")
  expect verdict("w = a + 1/(b - 1)", (1.0, 2.0), (1.0, 5.0))
    == "There’s no w when a is 1 and b is 1. Narrow the ranges."
  expect verdict("w = a + b^2", (1.0, 2.0), (-2.0, 5.0)).contains("keep falling, as b grows")
  expect verdict("w = a + 1/b", (1.0, 2.0), (-2.0, 5.0)).contains("keep falling, as b grows")
  expect verdict("w = a + 1/b^2", (1.0, 2.0), (-2.5, 999.0)).contains("keep falling, as b grows")
  expect verdict("w = a + 0 b", (1.0, 2.0), (1.0, 5.0)).contains("keep falling, as b grows")
  expect verdict("w = a^2 + a b + b^2", (1.0, 2.0), (1.0, 5.0)).contains("can’t find three scales")
  expect verdict("w = a b", (2.0, 1.0), (1.0, 5.0)).starts_with("The range of a has to run from")
  expect verdict("w = a^40 b", (1.0, 10.0), (1.0, 5.0)).starts_with("The values of w are too large")
}

test "ranges that are too unequal to draw truly are refused" {
  expect verdict("w = a + b", (1.0, 1e9), (1.0, 2.0))
    == "Over these ranges, b makes almost no difference to w."
  expect verdict("1/w = a^1.85 b^2 + 3/a", (1.0, 1e9), (0.0, 7.0), Limits { low: 1e-6, high: 1.0 })
    != "none"

  expect verdict("w = 5 - sqrt(a) b^4", (0.3, 7.0), (-1.0, 999.0), Limits { low: 0.3, high: 7.0 })
    .contains("is a speck")
}

test "an answer that's off the scale that was asked for is refused" {
  expect verdict("w = a + b", (1.0, 2.0), (1.0, 2.0), Limits { low: 10.0, high: 20.0 })
    == "None of these values give a w from 10 to 20."
}

test "a root can't equal a negative number, so those inputs have no answer" {
  // This tank is empty by t = 20, and squaring both sides would have it fill up again.
  text = "sqrt(h) = sqrt(H) - 0.1 t"
  expect verdict(text, (1.0, 4.0), (25.0, 60.0)).starts_with("Some of these values give no h")

  draining = equation(text, (1.0, 4.0), (0.0, 30.0), Limits { low: 0.0, high: 4.0 })
  expect draining.answer_on_scale(4.0, 10.0) == 1.0 and draining.answer_on_scale(4.0, 30.0) is none
}

test "a product is told that only one of its ranges can cross zero" {
  expect verdict("w = a b", (-5.0, 5.0), (-3.0, 3.0))
    == "Only one of a product’s two ranges can cross zero. Narrow the range of a, or of b."

  found = equation("w = a b", (-5.0, 5.0), (1.0, 3.0))
  expect found.sum is none and found.slant is not none
}

test "a factor that changes its sign in another way is told which range to narrow" {
  advice = "w rises with a for some values of b, and falls for others. Narrow the range of b."
  expect verdict("w = a b + 5 b^2", (100.0, 200.0), (-5.0, 5.0)) == advice
  expect verdict("w = a b + 5 b^2", (100.0, 200.0), (0.0, 5.0)) == "none"
  expect verdict("w = (a - 2) (b - 2)", (1.0, 3.0), (1.0, 3.0)).ends_with("the range of a.")
  expect verdict("w = (a - 2) (b - 2)", (2.0, 3.0), (1.0, 3.0)) == "none"
}

// Formulas of the kinds that the page says it can draw.
const drawable = [
  "w = a + b", "w = a^2 + b^2", "w = a b", "w = -3 a b", "w = a^2 b", "w = a^3 b", "w = a/b",
  "w = a b + 7", "w = (a - 2) (b - 2)", "w = a b + 5 b^2", "w = a b + 5 a^2", "w^3 = a b",
  "w^2 = a b + 9000",
]

const placings = [
  (-5.0, -1.0), (-5.0, 0.0), (-5.0, 5.0), (-1.0, 30.0), (0.0, 5.0), (1.0, 3.0), (100.0, 200.0),
]

test "a sum, a product or a mix is never refused for its form, wherever its ranges are" {
  for text in drawable {
    for first in placings {
      for second in placings {
        message = verdict(text, first, second)
        expect not message.contains("It can draw")

        // Zero is only blamed if both ranges do cross it, and always is for a plain product.
        both_cross = first.0 < 0.0 < first.1 and second.0 < 0.0 < second.1
        if message.contains("cross zero") { expect both_cross }
        if text == "w = a b" { expect (message == "none") == not both_cross }
        if text == "w = a b" and both_cross { expect message.contains("cross zero") }
      }
    }
  }
}

test "a range that only has to stop short of 0 is named" {
  advice = "This formula can be drawn, but the range of a has to stop short of 0."
  for text in ["1/R = 1/a + 1/b", "R = a b/(a + b)"] {
    expect verdict(text, (0.0, 100.0), (1.0, 100.0)) == advice
    expect verdict(text, (1.0, 100.0), (0.0, 100.0)) == advice.replace("of a ", "of b ")
    expect verdict(text, (1.0, 100.0), (1.0, 100.0)) == "none"
  }

  expect verdict("w = a b + a^2 + b^2 + a^3 b^2", (0.0, 10.0), (1.0, 10.0))
    .starts_with("This page can’t find three scales")
}

test "a range is named if it gives no answer at 0, ends at 0 from below, or is the answer's" {
  expect verdict("w = a + 1/b", (1.0, 2.0), each((0.0, 5.0), (-5.0, 0.0)))
    == "This formula can be drawn, but the range of b has to stop short of 0."
  expect verdict("w = a/b", (0.0, 2.0), (0.0, 5.0))
    == "This formula can be drawn, but the range of b has to stop short of 0."
  expect verdict("w = a/b", (1.0, 2.0), (0.0, 5.0))
    == "Some of these values give no w, so the range of b has to stop short of 0, unless you enter the range of w that you want."

  text = "1/R = 1/a + 1/b"
  expect verdict(text, (0.0, 100.0), (0.0, 100.0))
    == "This formula can be drawn, but the ranges of a and b have to stop short of 0."
  expect verdict(text, (0.0, 100.0), (1.0, 100.0), Limits { low: 0.0, high: 50.0 })
    == "This formula can be drawn, but the ranges of a and R have to stop short of 0."
  expect verdict(
    text,
    (1.0, 100.0),
    (1.0, 100.0),
    each(Limits { low: 0.0 }, Limits { low: 0.0, high: 9.0 }),
  ) == "This formula can be drawn, but the range of R has to stop short of 0."
}

test "0 isn't blamed for trouble that's only near it" {
  for text in [
    "w = sqrt(a - 0.05) + b", "w = (a - 0.05)^2 + b", "w = a (a - 1) b", "w = (a - 2) (b - 2)",
    "w = sqrt(a - b)", "w = 30000 a + b",
  ] {
    expect verdict(text, (5.0, 10.0), (1.0, 3.0)) == "none"
    message = verdict(text, (0.0, 10.0), (1.0, 3.0))
    expect message != "none" and not message.contains("short of 0")
  }

  expect verdict("w = -a - b", (1.0, 2.0), (1.0, 2.0), Limits { low: 0.0 })
    .starts_with("The range of w has to run from")
}
