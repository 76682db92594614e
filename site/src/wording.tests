import ./rule { Quantity, Rule }

test "a product's error is stated in percent" {
  expect reading_error(Design(Rule { formula: "w = a b" }), Reader {})
    == "Likely reading error in w: ±1.4% (±2% at worst)."
}

test "a sum's error is stated in its unit, and for its useful range too" {
  quantities = [
    Quantity { symbol: "w", unit: "mm" },
    Quantity { symbol: "a", low: "0", high: "10", useful_high: "1" },
    Quantity { symbol: "b", low: "0", high: "10", useful_high: "1" },
  ]

  // It's 0.0582 mm for a level ruler, and 1.048 or 1.483 times that for the median and the
  // steepest.
  expect reading_error(Design(Rule { formula: "w = a + b", quantities }), Reader {})
    == "Likely reading error in w: ±0.058 mm (±0.059 mm at worst) in the shaded range, ±0.061 mm (±0.086 mm at worst) overall."
}
