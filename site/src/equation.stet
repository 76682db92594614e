// A formula with a range for each of its quantities, which is known to make a chart.
import ./expression { Role, inputs }
import ./forms { Levels, Slant, Sum }
import ./formula { Formula }
import ./range { Figures, Range, Span }
import ./refusal { Refusal }

// The ends that someone asked for. One that's none is worked out from the inputs.
pub data Limits { low: F64? = none, high: F64? = none }

// A formula and its ranges as they were asked for, which may make no chart.
pub data Request { formula: Formula, first: Span, second: Span, answer: Limits }

pub type Equation {
  pub readonly formula: Formula,
  pub readonly ranges: [Range; 3],
  // Whether either end of the answer's range was asked for.
  pub readonly has_limits: Bool,
  pub readonly sum: Sum?,
  pub readonly slant: Slant?,
}
  claim @sum is not none or @slant is not none

pub fn Equation.new(request: Request) -> Equation fails Refusal {
  Request { formula, first, second, answer } = request
  first_range = round_range(:first, first, 3)
  second_range = round_range(:second, second, 3)
  candidates = forms.candidates(formula.answer, first_range.span(), second_range.span())
  suitable = suitable_levels(candidates)
  answer_range = answer_range(formula, suitable[0], answer)

  usable = usable_levels(suitable, answer_range.span())
  sum = copy usable.filter_map(levels => levels.as_sum()).first()
  slant = copy usable.filter_map(levels => true_slant(levels)).first()
  if sum is none and slant is none { panic("every suitable candidate has a form") }
  ranges = [answer_range, first_range, second_range]
  Equation { formula, ranges, has_limits: answer != Limits {}, sum, slant }
}

pub fn Equation.range(self, role: Role) -> Range { @ranges[Int(role)] }

pub fn Equation.span(self, role: Role) -> Span { @range(role).span() }

pub fn Equation.levels(self) -> Levels {
  @sum?.levels else @slant?.levels else panic("an equation has a form")
}

pub fn Equation.answer(self, first: F64, second: F64) -> F64 {
  @formula.answer.value(first, second)
}

// The answer, unless it's off its scale. Rounding can put one just past an end, which is forgiven.
pub fn Equation.answer_on_scale(self, first: F64, second: F64) -> F64? {
  (answer, span) = (@answer(first, second), @span(:answer))
  if not answer.is_finite() { return none }
  nearest = answer.clamp(span.low, span.high)
  slack = 1e-12 * if nearest == 0.0 { span.width() } else { nearest.abs() }
  if nearest.is_near(answer, slack) { nearest } else { none }
}

fn round_range(role: Role, span: Span, figures: Figures) -> Range {
  Range.around(span.low, span.high, figures) catch reason { fail Refusal.bad_range(role, reason) }
}

// A sum is a slant too, but it would only give three parallel lines again.
fn true_slant(levels: Levels) -> Slant? {
  if levels.as_sum() is not none { return none }

  // If either input can go in the middle, the one that gives the more even scale goes outside.
  inputs.filter_map(middle => levels.as_slant(middle)).min_by(slant => slant.unevenness())
}

// The candidates that have a form, and whose scales don't double back. There's at least one.
fn suitable_levels(candidates: [Levels]) -> List<Levels> {
  formed =
    candidates.filter(levels => levels.as_sum() is not none or true_slant(levels) is not none)
  suitable = formed.filter(
    levels => inputs.all(
      input => levels.is_one_way(input) and levels.can_resolve(levels.swing(input))
    )
  )
  if suitable.is_empty() {
    fail why_unsuitable(formed.first() else candidates[0], candidates)
  }

  suitable
}

// The candidates that can show these answers. There's at least one.
fn usable_levels(suitable: [Levels], answers: Span) -> List<Levels> {
  covering = suitable.filter(levels => levels.covers(answers))
  if covering.is_empty() { fail Refusal.answers_not_above_zero }
  if covering[0].given_by((covering[0].first, covering[0].second), answers) is none {
    fail Refusal.answers_never_given(answers)
  }

  usable = covering.filter(levels => levels.can_resolve(levels.of_answers(answers)))
  if usable.is_empty() { fail Refusal.answers_are_a_speck }

  usable
}

fn why_unsuitable(levels: Levels, candidates: [Levels]) -> Refusal {
  for (a, b) in forms.grid(levels.first, levels.second, 9) {
    if not levels.at(a, b).is_finite() { return :no_answer_at(a, b) }
  }

  for input in inputs {
    if not levels.is_one_way(input) { return :turns_back(input) }
  }

  for input in inputs {
    if not levels.can_resolve(levels.swing(input)) { return :makes_no_difference(input) }
  }

  reversing = inputs.filter(input => candidates.any(other => other.is_reversed_by(input)))
  both_cross_zero = inputs.all(input => levels.span(input).low < 0.0 < levels.span(input).high)
  if reversing.size == 2 and both_cross_zero { return :both_cross_zero }
  if reversing.first() is some(input) { :reversed_by(input) } else { :no_form }
}

fn answer_range(formula: Formula, levels: Levels, limits: Limits) -> Range {
  answers = forms.grid(levels.first, levels.second, 17).map(((a, b)) => formula.answer.value(a, b))
  round_range(:answer, filled_in(limits, answers), 3)
}

fn filled_in(limits: Limits, answers: [F64]) -> Span {
  if limits is Limits { low: some(low), high: some(high) } { return Span { low, high } }
  if not answers.all(answer => answer.is_finite()) { fail Refusal.needs_answer_range }

  reach = round_range(:answer, Span.over(answers), 2).span()
  Span { low: limits.low else reach.low, high: limits.high else reach.high }
}
