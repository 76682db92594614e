import ./rule { Quantity, Rule }

test "a product's error is stated in percent" {
  expect reading_error(Design(Rule { formula: "w = a b" }), Reader {})
    == "Likely reading error in w: ±1.3% (±1.9% at worst)."
}

test "a sum's error is stated in its unit, and for its useful range too" {
  quantities = [
    Quantity { symbol: "w", unit: "mm" },
    Quantity { symbol: "a", low: "0", high: "10", useful_high: "1" },
    Quantity { symbol: "b", low: "0", high: "10", useful_high: "1" },
  ]

  // It's 0.0555 mm for a level ruler, and 1.051 or 1.509 times that for the median and the
  // steepest.
  expect reading_error(Design(Rule { formula: "w = a + b", quantities }), Reader {})
    == "Likely reading error in w: ±0.056 mm (±0.056 mm at worst) in the shaded range, ±0.058 mm (±0.084 mm at worst) overall."
}
