import ./rule { Quantity, Rule }

test "a product's error is stated in percent" {
  expect reading_error(Design(Rule { formula: "w = a b" }), Reader {})
    == ("Likely reading error in w: ±1.3%.", "At the hardest spot, it’s ±1.9%.")
}

test "a sum's error is stated in its unit, and for its useful range too" {
  quantities = [
    Quantity { symbol: "w", unit: "mm" },
    Quantity { symbol: "a", low: "0", high: "10", useful_high: "1" },
    Quantity { symbol: "b", low: "0", high: "10", useful_high: "1" },
  ]

  // It's 0.0555 mm for a level ruler, and 1.051 or 1.509 times that for the median and the
  // steepest.
  expect reading_error(Design(Rule { formula: "w = a + b", quantities }), Reader {})
    == (
      "Likely reading error in w: ±0.056 mm in the shaded range, and ±0.058 mm overall.",
      "At the hardest spots, it’s ±0.056 mm in that range and ±0.084 mm overall.",
    )
}
