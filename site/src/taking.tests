import ./rule { Quantity, Rule }

// The answer's scale is from -1000 to 1000.
fn difference(marks: Str, taking: Take) -> Design {
  inputs = ["a", "b"].map(symbol => Quantity { symbol, low: "0", high: "1000" })
  Design(Rule {
    formula: "w = a - b",
    quantities: inputs + [Quantity { symbol: "w", marks, taking }],
  })
}

// The answer as it's written, and the marks to take as the next smaller and the next larger.
fn advice(marks: Str, answer: F64) -> (F64, F64?, F64?) {
  (down, up) = (difference(marks, :smaller), difference(marks, :larger))
  expect shown(down, answer) == shown(up, answer)
  (shown(up, answer), mark_for(down, answer)?.value, mark_for(up, answer)?.value)
}

test "an answer gets as many figures as show which side of a mark it's on" {
  expect advice("20\n12\n16", 15.1411) == (15.1, 12.0, 16.0)
  expect advice("20\n12\n16", 15.9771) == (15.98, 12.0, 16.0)
  expect advice("20\n12\n16", 16.0004321) == (16.0004, 16.0, 20.0)
  expect advice("12.71\n12.73", 12.7234) == (12.72, 12.71, 12.73)
  expect advice("-16\n-20", -16.0321) == (-16.03, -20.0, -16.0)
}

test "an answer within a billionth of a mark takes it, and is written as it" {
  expect advice("0.25\n0.3\n0.35", 0.1 + 0.2) == (0.3, 0.3, 0.3)
  expect advice("12.75\n20", 12.75) == (12.75, 12.75, 12.75)
  expect advice("-500\n500", 500.0000004) == (500.0, 500.0, 500.0)
  expect advice("-500\n500", -500.0000004) == (-500.0, -500.0, -500.0)
  expect advice("-500\n500", 500.0000006) == (500.000001, 500.0, none)
  expect advice("-500\n500", -500.0000006) == (-500.000001, none, -500.0)
}

test "a billionth is a share of the mark, so tiny sizes are still told apart" {
  expect advice("0\n1e-12\n2e-12", 1.5e-12) == (1.5e-12, 1e-12, 2e-12)
  expect advice("0\n1e-12", 0.0) == (0.0, 0.0, 0.0)
}

test "of two marks that both count as equal, the one on the right side is taken" {
  expect mark_for(difference("1\n1.0000000004", :larger), 1.0000000001)?.value == 1.0000000004
  expect mark_for(difference("1\n1.0000000004", :smaller), 1.0000000003)?.value == 1.0
}

test "nothing is taken as read, or if the scale has no mark" {
  for design in [difference("16", :as_read), difference("", :larger), difference("2000", :larger)] {
    expect way(design) == :as_read and mark_for(design, 15.98) is none
    expect shown(design, 15.98) == 16.0 and close_call(design, 15.98, 1.0) is none
  }
}

test "the mark to take is the one that whole thousandths give" (sizes: List<i8>, at: i8, off: i8) {
  marks = Set.of(sizes[..min(sizes.size, 39)] + [at]).map(size => Int(size) * 1000)
  answer = Int(at) * 1000 + off
  (written, down, up) = advice(marks.map(size => "{size}e-3").join("\n"), F64(answer) / 1000.0)
  expect down == marks.filter(size => size <= answer).max().map(size => F64(size / 1000))
  expect up == marks.filter(size => size >= answer).min().map(size => F64(size / 1000))
  expect (written - F64(at)).sign() == F64(off).sign()
}

test "a call is close if the nearest mark is within the error, on whichever side" {
  sum = difference("10\n20", :larger)
  expect [0.24, 0.25, 30.0].map(error => close_call(sum, 10.25, error)?.value) == [none, 10.0, 10.0]
  expect close_call(sum, 19.0, 30.0)?.value == 20.0

  // This error is in percent, and 100% doesn't reach the mark.
  quantities = [Quantity { symbol: "w", marks: "50", taking: :smaller }]
  product = Design(Rule { formula: "w = a b", quantities })
  expect [24.0, 26.0].map(error => close_call(product, 40.0, error)?.value) == [none, 50.0]
  expect [100.0, 101.0].map(error => close_call(product, 2.0, error)?.value) == [none, 50.0]
}
