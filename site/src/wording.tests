import ./equation { Limits }
import ./helpers { ranged }
import ./rule { Quantity, Rule }
import ./samples

test "a product's error is stated in percent" {
  expect reading_error(Design(Rule { formula: "w = a b" }), Reader {})
    == ("Likely reading error in w: ±1.3%.", "At the hardest spot, it’s ±1.9%.")
}

test "a sum's error is stated in its unit, and for its useful range too" {
  quantities = [
    Quantity { symbol: "w", unit: "mm" },
    Quantity { symbol: "a", low: "0", high: "10", useful_high: "1" },
    Quantity { symbol: "b", low: "0", high: "10", useful_high: "1" },
  ]

  // It's 0.0555 mm for a level ruler, and 1.051 or 1.509 times that for the median and the
  // steepest.
  expect reading_error(Design(Rule { formula: "w = a + b", quantities }), Reader {})
    == (
      "Likely reading error in w: ±0.056 mm in the shaded range, and ±0.058 mm overall.",
      "At the hardest spots, it’s ±0.056 mm in that range and ±0.084 mm overall.",
    )
}

test "the error is stated even if the answer's scale passes between all the readings of the grid" {
  quantities = [
    Quantity { symbol: "w", low: "10.1", high: "10.4" },
    Quantity { symbol: "a", low: "0", high: "10" },
    Quantity { symbol: "b", low: "0", high: "10" },
  ]

  // The grid's sums go by 10/14. A level ruler is off by 0.0555. The steepest rises 0.99 of the
  // chart's height, and is 1.501 times as far off, and the median rises 0.51 and is 1.15 times.
  expect reading_error(Design(Rule { formula: "w = a + b", quantities }), Reader {})
    == ("Likely reading error in w: ±0.064.", "At the hardest spot, it’s ±0.083.")
}

test "the error is too large to state if the answer jumps through infinity between readings" {
  quantities = [
    Quantity { symbol: "w", low: "3", high: "150" },
    Quantity { symbol: "a", low: "3", high: "150" },
    Quantity { symbol: "b", low: "-20", high: "40" },
  ]
  (typical, _) = reading_error(Design(Rule { formula: "1/w = a - b", quantities }), Reader {})

  // The scale's 1/w is under 1/3, and the slip is over 0.5.
  expect typical == "Likely reading error in w: too large to state."
}

test "a sum's error is a figure even when it's larger than the answer's whole scale" {
  quantities = [
    Quantity { symbol: "w", low: "5", high: "5.01" },
    Quantity { symbol: "a", low: "0", high: "10" },
    Quantity { symbol: "b", low: "0", high: "10" },
  ]
  expect reading_error(Design(Rule { formula: "w = a + b", quantities }), Reader {})
    == ("Likely reading error in w: ±0.058.", "At the hardest spot, it’s ±0.064.")
}

test "readings that are too large to state still count toward the median" {
  quantities =
    ["a", "b"].map(symbol => Quantity { symbol, low: "1", high: "1000", useful_low: "170" })

  // A slip of 0.005546 in 1/R costs over 100% wherever R is over 90, as it nearly always is there.
  expect reading_error(Design(Rule { formula: "1/R = 1/a + 1/b", quantities }), Reader {})
    == (
      "Likely reading error in R: too large to state in the shaded range, and ±3.5% overall.",
      "At the hardest spots, it’s too large to state in that range and too large to state overall.",
    )
}

test "an error is too large to state if it's over 100%, or infinite" {
  (product, sum) = (Design(Rule { formula: "w = a b" }), Design(Rule { formula: "w = a + b" }))
  sizes = [100.0, 100.01, F64.infinity()]
  expect sizes.map(size => error(product, size))
    == ["±100%", "too large to state", "too large to state"]
  expect sizes.map(size => error(sum, size)) == ["±100", "±100", "too large to state"]
}

fn example_of(rule: Rule) -> Text? {
  design = Design(rule)
  example(design, try Ruler.of(design))
}

test "an answer of zero is printed as 0, in the example and at the end of its scale" {
  quantities = [
    Quantity { symbol: "D", low: "1000.3", high: "1000.6", example: "1000.3" },
    Quantity { symbol: "d", low: "999.8", high: "1000.1", example: "1000.1" },
  ]
  clearance = Rule { formula: "g = D - d - 0.2", quantities }
  expect example_of(clearance) == "The dashed line joins D = 1000.3 to d = 1000.1, and reads g = 0."
  expect Design(clearance).chart.span(:answer).text().starts_with("0 to ")
}

type Hundredths = Int where 1 <= it <= 99_999

// The formula is zero when a is `a` and b is `b`, and a is then `above` that by so many billionths.
fn near_zero(left: Str, factor: Int, a: Int, b: Int, above: Int) -> Text? {
  offset = F64.from_decimal(b - factor * a, -2)
  (at_a, at_b) = (F64.from_decimal(a * 10_000_000 + above, -9), F64.from_decimal(b, -2))
  example_of(Rule {
    formula: "{left} = {factor} a - b + ({offset})",
    quantities: [
      Quantity { symbol: "w", low: "0", high: "10" },
      Quantity { symbol: "a", low: "0", high: "1001", example: "{at_a}" },
      Quantity { symbol: "b", low: "0", high: "1001", example: "{at_b}" },
    ],
  })
}

test "the example is 0 just when decimal arithmetic gives 0" (a: Hundredths, b: Hundredths) {
  for factor in [1, 3, 7] {
    for left in ["w", "w^2", "sqrt(w)"] {
      expect near_zero(left, factor, a, b, 0)?.ends_with("reads w = 0.") == true
      expect near_zero(left, factor, a, b, 1)?.ends_with("reads w = 0.") == false
    }
  }
}

test "an answer that's infinite isn't taken for 0" (a: Hundredths) {
  (at_a, at_b) = (F64.from_decimal(a, -2), F64.from_decimal(3 * a, -2))
  lens = helpers.equation("1/w = 3 a - b", (0.0, 1000.0), (0.0, 3000.0), Limits {
    low: 0.001,
    high: 1.0,
  })

  expect lens.answer(at_a, at_b).abs() > 1e9
}

fn overall(design: Design) -> accuracy.Estimate {
  accuracy.estimate(design.chart, design.whole(), Reader {}) else panic("there's no estimate")
}

fn weir(lowest: Str) -> Design {
  Design(ranged("Q = 1.84 (H - h)^1.5", [("H", "0", "10"), ("h", "0", "10"), ("Q", lowest, "1")]))
}

test "a weir's error speaks for all of its short scale, and not just for its zero" {
  expect 0.07 <= overall(weir("0")).typical <= 0.15 and overall(weir("0")).worst >= 0.13
  expect 15.0 <= overall(weir("0.001")).typical <= 60.0

  for (design, stated) in [(weir("0"), "±0.11"), (weir("0.001"), "±17%")] {
    expect answer(design, design.equation().answer(5.5, 5.0)) == "Q = 0.651"
    size = accuracy.error_at(design.chart, 5.5, 5.0, Reader {}) else panic("it misses")
    expect error(design, size) == stated
  }
}

test "a beam's error speaks for all of its full-length scale, and not just for its zero" {
  beam = Design(ranged("I = b h^3/12", [("b", "0", "100"), ("h", "0", "300"), ("I", "0", "1000")]))
  expect 30.0 <= overall(beam).typical <= 300.0 and overall(beam).worst >= 170.0
}

test "a rule whose answer's range is empty goes by the 15 by 15 readings" {
  expect reading_error(Design(samples.rules[0]), Reader {}).0
    == "Likely reading error in N: ±1.6% in the shaded range, and ±2.4% overall."
}
