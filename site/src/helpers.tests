import math
import ./chart { Chart }
import ./design { equation_for }
import ./equation { Equation, Limits, Request }
import ./expression { Role }
import ./formula
import ./frame { Frame, Handle, upright }
import ./geometry { Point, Spot }
import ./nomogram { Nomogram, Shape }
import ./problem { Problem }
import ./range { Span }
import ./rule { Quantity, Rule }

// Any frame that someone could reach, from a list of drags. The targets go past the sheet's edges.
pub data Drag { handle: Handle, x: u8, y: u8 }

pub fn after_drags(drags: [Drag]) -> Frame {
  var frame = upright
  for drag in drags {
    frame = frame.dragged(drag.handle, Point { x: F64(drag.x) * 8.0, y: F64(drag.y) * 10.0 })
  }

  frame
}

// These two fail the test if the value has no place.
pub fn spot_of(nomogram: Nomogram, role: Role, value: F64) -> Spot {
  nomogram.spot(role, value) else panic("{value} has no spot")
}

pub fn point_of(chart: Chart, role: Role, value: F64) -> Point {
  chart.point(role, value) else panic("{value} has no point")
}

// The message that an attempt is refused with, or "none" if it isn't refused.
pub fn complaint<R>(attempt: fn() -> R fails Problem) -> Text {
  _ = attempt() catch problem { return problem.message }
  "none"
}

pub fn equation(
  text: Str,
  first: (F64, F64),
  second: (F64, F64),
  answer: Limits = Limits {},
) -> Equation {
  equation_for(Request {
    formula: formula.read(text),
    first: Span { low: first.0, high: first.1 },
    second: Span { low: second.0, high: second.1 },
    answer,
  })
}

// Each range is a quantity's symbol, and its two ends as they're typed.
pub fn ranged(formula: Str, ranges: [(Text, Text, Text)]) -> Rule {
  Rule { formula, quantities: ranges.map(((symbol, low, high)) => Quantity { symbol, low, high }) }
}

// A rule whose inputs, a and b, have one range, with the ruler at these values of them.
pub fn with_ruler(formula: Str, low: Str, high: Str, values: (Text, Text)) -> Rule {
  var rule = ranged(formula, [("a", low, high), ("b", low, high)])
  (rule.quantities[0].example, rule.quantities[1].example) = values
  rule
}

// Formulas of each form, with ranges that are wide, negative, cut short or down to zero.
pub table Specimen | text: Str           | first: (F64, F64) | second: (F64, F64) | limits: Limits {
  sum              | "w = 2 a - b/3 + 7" | (-20.0, 40.0)     | (0.0, 900.0)       | Limits {}
  product          | "w = 3 a^2/sqrt(b)" | (0.02, 500.0)     | (1.0, 8.0)         | Limits {}
  from_zero        | "w = a b"           | (0.0, 10.0)       | (0.0, 250.0)       | Limits {}
  reciprocal       | "1/w = 1/a + 1/b"   | (1.0, 1000.0)     | (10.0, 50.0)       | Limits {}
  leg              | "w^2 = a^2 - b^2"   | (1.0, 10.0)       | (0.0, 10.0)        | Limits { low: 0.0, high: 10.0 }
  mix              | "w = a b + 4.9 b^2" | (0.0, 30.0)       | (0.5, 5.0)         | Limits {}
  cut_short        | "w = 1000 a/(pi b)" | (5.0, 300.0)      | (1.0, 200.0)       | Limits { low: 40.0, high: 3000.0 }
}

pub fn Specimen.equation(self) -> Equation { equation(@text, @first, @second, @limits) }

// `marks` has each role's field of marks.
pub fn Specimen.rule(self, shape: Shape, drags: [Drag], marks: [Text] = ["", "", ""]) -> Rule {
  solved = @equation()
  quantities = Role.all.map(role => Quantity {
    symbol: solved.formula.name(role),
    low: "{solved.span(role).low}",
    high: "{solved.span(role).high}",
    marks: marks[Int(role)],
  })

  Rule { formula: @text, quantities, shape, frame: after_drags(drags) }
}

// The same formulas, written without the page's own reader.
pub fn Specimen.answer(self, a: F64, b: F64) -> F64 {
  match self {
    :sum => 2.0 * a - b / 3.0 + 7.0
    :product => 3.0 * a * a / b.sqrt()
    :from_zero => a * b
    :reciprocal => a * b / (a + b)
    :leg => (a * a - b * b).sqrt()
    :mix => a * b + 4.9 * b * b
    :cut_short => 1000.0 * a / (math.pi * b)
  }
}

// From "size 100 = 100" to "size 139 = 139".
pub const forty_sizes = List.filled_by(40, i => "size {100 + i} = {100 + i}").join("\n")

pub const crowded = Rule {
  formula: "w = a b",
  quantities: [
    Quantity { symbol: "a", low: "1", high: "1000", marks: forty_sizes },
    Quantity { symbol: "b", low: "1", high: "1000" },
  ],
}

// A bolt's torque, with marks on its diameter.
pub const torque = Rule {
  formula: "T = 0.2 F d",
  quantities: [
    Quantity { symbol: "F", low: "2", high: "300", useful_low: "10", useful_high: "80" },
    Quantity {
      symbol: "d",
      low: "4",
      high: "36",
      useful_low: "6",
      useful_high: "16",
      marks: "M8 = 8\nM10 = 10\nM12 = 12\n1/2\" = 12.7",
    },
  ],
}

// Such as "M3 = 3", for each of these sizes.
fn metric(sizes: [Int]) -> Text { sizes.map(size => "M{size} = {size}").join("\n") }

pub const bolt_sizes = [4, 5, 6, 8, 10, 12, 14, 16, 18, 20, 22, 24, 27, 30, 33, 36]

// The same rule, with all of the sizes that bolts come in.
pub const all_bolts = Rule {
  ..torque,
  quantities: [
    torque.quantities[0],
    Quantity { ..torque.quantities[1], marks: metric(bolt_sizes) },
  ],
}

// The scales of D and d are 15 mm apart.
pub const tap_drill = Rule {
  formula: "d = D - p",
  quantities: [
    Quantity {
      symbol: "D",
      low: "3",
      high: "24",
      marks: metric([3, 4, 5, 6, 8, 10, 12, 16, 20, 24]),
    },
    Quantity { symbol: "p", low: "0.5", high: "3" },
    Quantity {
      symbol: "d",
      low: "2.5",
      high: "21",
      marks: "2.5\n3.3\n4.2\n5\n6.8\n8.5\n10.2\n14\n17.5\n21",
      taking: :larger,
    },
  ],
}

// The rule with Marks only on for these of its quantities, and off for the rest.
pub fn with_marks_only(rule: Rule, symbols: [Text]) -> Rule {
  quantities = rule.quantities.map(it => Quantity { ..it, marks_only: symbols.has(it.symbol) })
  Rule { ..rule, quantities }
}
