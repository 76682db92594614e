// A rule that has been read and checked, and so can be drawn.
import ./chart { Chart }
import ./drawing { Drawing }
import ./equation { Equation, Limits, Request }
import ./expression { Role }
import ./formula
import ./nomogram { Nomogram }
import ./numbers
import ./problem { Problem }
import ./range { Span }
import ./rule { Quantity, Rule }
import ./stock { Mark }
import ./zero_ends

pub data Design {
  title: Text,
  note: Text,
  // There's one for each role.
  quantities: List<Quantity>,
  // Each role's marks, whether or not they're on its scale.
  listed: List<List<Mark>>,
  chart: Chart,
  // The parts of the inputs' ranges that are used most, which are the whole ranges unless it says.
  useful: (Span, Span),
}

pub fn Design.new(rule: Rule) -> Design {
  read = formula.read(rule.formula)
  quantities = Role.all.map(role => rule.quantity(read.name(role), role))
  [answer, first, second] = quantities else panic("there are three roles")
  limits = Limits { low: number(answer, answer.low), high: number(answer, answer.high) }
  equation = equation_for(Request {
    formula: read,
    first: whole_span(first),
    second: whole_span(second),
    answer: limits,
  })

  Design {
    title: rule.name(),
    note: rule.note.trim(),
    useful: (
      useful_span(first, equation.span(:first)),
      useful_span(second, equation.span(:second)),
    ),
    chart: Chart { nomogram: Nomogram(equation, rule.shape, rule.bend), frame: rule.frame },
    listed: quantities.map(quantity => stock.read(quantity.marks, quantity.symbol)),
    quantities,
  }
}

// It fails with the most helpful reason that can be found.
pub fn equation_for(request: Request) -> Equation {
  Equation(request) catch refusal {
    reason = zero_ends.blame(request, refusal) else refusal
    fail reason.problem(request.formula)
  }
}

spec fn are_alike(one: Quantity, other: Quantity) -> Bool {
  identical(Quantity { ..other, marks_only: one.marks_only }, one)
}

// Rules that differ only in their Marks only have the same chart, which gives each value its place.
pub proof fn marks_only_keeps_the_chart(rule: Rule, other: Rule) {
  require identical(Rule { ..other, quantities: rule.quantities }, rule)
  require other.quantities.size == rule.quantities.size
  require every i, quantity in rule.quantities { are_alike(quantity, other.quantities[i]) }
  claim if Design(rule) returns one and Design(other) returns two {
    identical(one.chart, two.chart) and identical(one.useful, two.useful)
  }

  prove every symbol: Text {
    every role: Role {
      are_alike(rule.quantity(symbol, role), other.quantity(symbol, role))
    }
  }

  prove if Design(rule) returns one and Design(other) returns two {
    every i in 0..3 { are_alike(one.quantities[i], two.quantities[i]) }
  }
}

pub type Outcome = drawn(Design) | refused(Text)

pub fn Outcome.of(rule: Rule) -> Outcome {
  :drawn(Design(rule) catch problem { return :refused(problem.message) })
}

pub fn Design.quantity(self, role: Role) -> read Quantity { @quantities[Int(role)] }

// The marks that are drawn and used, from the lowest value to the highest.
pub fn Design.marks(self, role: Role) -> List<Mark> {
  claim is_permutation(result, @listed[Int(role)].filter(mark => @chart.shows(role, mark.value)))

  @listed[Int(role)].filter(mark => @chart.shows(role, mark.value)).sorted_by(mark => mark.value)
}

pub fn Design.has_marks(self) -> Bool { @listed.any(marks => not marks.is_empty()) }

// Whether a scale's marks stand in for its ticks.
pub fn Design.shows_only_marks(self, role: Role) -> Bool {
  spec has_drawn_mark = any mark in @listed[Int(role)] { @chart.shows(role, mark.value) }
  claim result == (@quantities[Int(role)].marks_only and has_drawn_mark)

  @quantity(role).marks_only and not @marks(role).is_empty()
}

pub fn Design.drawing(self) -> Drawing {
  claim every scale in result.scales {
    scale.is_graduated != @shows_only_marks(scale.role)
      and identical(scale.ticks, @chart.scale(scale.role).ticks)
  }

  ungraduated = Role.all.filter(role => @shows_only_marks(role))
  Drawing(@chart, @quantities.map(quantity => quantity.title()), ungraduated)
}

pub fn Design.equation(self) -> read Equation { @chart.nomogram.equation }

pub fn Design.whole(self) -> (Span, Span) { (@chart.span(:first), @chart.span(:second)) }

pub fn Design.has_useful_part(self) -> Bool { @useful != @whole() }

// The part of a scale that's used most, or none if no part has been singled out.
pub fn Design.useful_part(self, role: Role) -> Span? {
  if not @has_useful_part() { return none }
  match role {
    :first => @useful.0
    :second => @useful.1
    :answer => @equation().levels().given_by(@useful, @chart.span(:answer))
  }
}

// None stands for a field that's been left empty.
fn number(quantity: Quantity, text: Str) -> F64? {
  if text.is_blank() { return none }
  numbers.read(text) else fail Problem("“{text.trim()}” isn’t a number, under {quantity.symbol}.")
}

fn whole_span(quantity: Quantity) -> Span {
  (some(low), some(high)) = (number(quantity, quantity.low), number(quantity, quantity.high))
    else fail Problem("Enter both ends of the range of {quantity.symbol}.")
  Span { low, high }
}

fn useful_span(quantity: Quantity, whole: Span) -> Span {
  low = number(quantity, quantity.useful_low) else whole.low
  high = number(quantity, quantity.useful_high) else whole.high
  Span { low, high }.within(whole) else fail Problem(
    "The useful range of {quantity.symbol} has to run upward, within {whole.text()}."
  )
}
