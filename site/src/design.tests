import ./samples

fn rule_with(a: Quantity) -> Rule { Rule { formula: "w = a + b", quantities: [a] } }

fn complaint(a: Quantity) -> Text {
  _ = Design(rule_with(a)) catch problem { return problem.message }
  "none"
}

test "every sample can be drawn in the shape that it asks for" {
  for rule in samples.rules { expect Design(rule).chart.nomogram.shape() == rule.shape }
}

test "a formula by itself is enough for a chart" {
  design = Design(Rule { formula: "w = a b" })
  expect Role.all.map(role => design.chart.span(role).text()) == ["1 to 100", "1 to 10", "1 to 10"]
  expect design.title == "Untitled rule" and design.useful_part(:answer) is none
}

test "a useful range is cut to its scale, and carries over to the answer" {
  design = Design(rule_with(Quantity {
    symbol: "a",
    low: "0",
    high: "50",
    useful_low: "20",
    useful_high: "80",
  }))

  expect Role.all.map(role => design.useful_part(role)?.text() else "")
    == ["21 to 60", "20 to 50", "1 to 10"]
}

test "a field that's wrong is named" {
  expect complaint(Quantity { symbol: "a", low: "1" }) == "Enter both ends of the range of a."
  expect complaint(Quantity { symbol: "a", low: "1", high: "5 mm" })
    == "“5 mm” isn’t a number, under a."
  expect complaint(Quantity { symbol: "a", low: "1", high: "5", useful_low: "7" })
    == "The useful range of a has to run upward, within 1 to 5."
}
