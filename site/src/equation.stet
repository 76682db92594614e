// A formula with a range for each of its quantities, which is known to make a chart.
import ./expression { Role, inputs }
import ./forms { Levels, Slant, Sum }
import ./formula { Formula }
import ./numbers
import ./problem { Problem }
import ./range { Figures, Range, Span }

// The ends that someone asked for. One that's none is worked out from the inputs.
pub data Limits { low: F64? = none, high: F64? = none }

pub type Equation {
  pub readonly formula: Formula,
  pub readonly ranges: [Range; 3],
  // Whether either end of the answer's range was asked for.
  pub readonly has_limits: Bool,
  pub readonly sum: Sum?,
  pub readonly slant: Slant?,
}
  claim @sum is not none or @slant is not none

pub fn Equation.new(
  formula: Formula,
  first: Span,
  second: Span,
  answer: Limits = Limits {},
) -> Equation {
  asked = Request { formula, first, second, answer }
  asked.equation() catch problem { fail asked.blame_zero(problem) else problem }
}

data Request { formula: Formula, first: Span, second: Span, answer: Limits }

fn Request.equation(self) -> Equation {
  Request { formula, first, second, answer } = self
  first_range = round_range(formula.name(:first), first, 3)
  second_range = round_range(formula.name(:second), second, 3)
  candidates = forms.candidates(formula.answer, first_range.span(), second_range.span())
  suitable = suitable_levels(formula, candidates)
  answer_range = answer_range(formula, suitable[0], answer)

  usable = usable_levels(formula.name(:answer), suitable, answer_range.span())
  sum = copy usable.filter_map(levels => levels.as_sum()).first()
  slant = copy usable.filter_map(levels => true_slant(levels)).first()
  if sum is none and slant is none { panic("every suitable candidate has a form") }
  ranges = [answer_range, first_range, second_range]
  Equation { formula, ranges, has_limits: answer != Limits {}, sum, slant }
}

pub fn Equation.range(self, role: Role) -> Range { @ranges[Int(role)] }

pub fn Equation.span(self, role: Role) -> Span { @range(role).span() }

pub fn Equation.levels(self) -> Levels {
  @sum?.levels else @slant?.levels else panic("an equation has a form")
}

pub fn Equation.answer(self, first: F64, second: F64) -> F64 {
  @formula.answer.value(first, second)
}

// The answer, unless it's off its scale. Rounding can put one just past an end, which is forgiven.
pub fn Equation.answer_on_scale(self, first: F64, second: F64) -> F64? {
  (answer, span) = (@answer(first, second), @span(:answer))
  if not answer.is_finite() { return none }
  nearest = answer.clamp(span.low, span.high)
  slack = 1e-12 * if nearest == 0.0 { span.width() } else { nearest.abs() }
  if nearest.is_near(answer, slack) { nearest } else { none }
}

fn round_range(name: Str, span: Span, figures: Figures) -> Range {
  Range.around(span.low, span.high, figures) catch reason {
    fail Problem(match reason {
      :backward => "The range of {name} has to run from a smaller number to a larger one."
      :too_narrow => "The two ends of {name} are too close together to make a scale."
      :too_extreme => "The values of {name} are too large or too small to print. Try other units."
    })
  }
}

// A sum is a slant too, but it would only give three parallel lines again.
fn true_slant(levels: Levels) -> Slant? {
  if levels.as_sum() is not none { return none }

  // If either input can go in the middle, the one that gives the more even scale goes outside.
  inputs.filter_map(middle => levels.as_slant(middle)).min_by(slant => slant.unevenness())
}

// The candidates that have a form, and whose scales don't double back. There's at least one.
fn suitable_levels(formula: Formula, candidates: [Levels]) -> List<Levels> {
  formed =
    candidates.filter(levels => levels.as_sum() is not none or true_slant(levels) is not none)
  suitable = formed.filter(
    levels => inputs.all(
      input => levels.is_one_way(input) and levels.can_resolve(levels.swing(input))
    )
  )
  if suitable.is_empty() {
    fail why_unsuitable(formula, formed.first() else candidates[0], candidates)
  }

  suitable
}

// The candidates that can show these answers. There's at least one.
fn usable_levels(name: Str, suitable: [Levels], answers: Span) -> List<Levels> {
  covering = suitable.filter(levels => levels.covers(answers))
  if covering.is_empty() {
    fail Problem("This formula’s chart can only show {name} above zero. Give it such a range.")
  }

  if covering[0].given_by((covering[0].first, covering[0].second), answers) is none {
    fail Problem("None of these values give a {name} from {answers.text()}.")
  }

  usable = covering.filter(levels => levels.can_resolve(levels.of_answers(answers)))
  if usable.is_empty() {
    fail Problem(
      "That range of {name} is a speck among all the answers. Narrow the other two ranges."
    )
  }

  usable
}

fn why_unsuitable(formula: Formula, levels: Levels, candidates: [Levels]) -> Problem {
  [answer, first, second] = formula.names else panic("a formula has three names")
  for (a, b) in forms.grid(levels.first, levels.second, 9) {
    if levels.at(a, b).is_finite() { continue }
    (at_first, at_second) =
      (numbers.write(numbers.rounded(a, 3)), numbers.write(numbers.rounded(b, 3)))
    return Problem(
      "There’s no {answer} when {first} is {at_first} and {second} is {at_second}. Narrow the ranges."
    )
  }

  for input in inputs {
    if not levels.is_one_way(input) {
      return Problem(
        "{answer} has to keep rising, or keep falling, as {formula.name(input)} grows. Narrow that range."
      )
    }
  }

  if inputs.first_where(input => not levels.can_resolve(levels.swing(input))) is some(input) {
    return Problem(
      "Over these ranges, {formula.name(input)} makes almost no difference to {answer}."
    )
  }

  reversing = inputs.filter(input => candidates.any(other => other.is_reversed_by(input)))
  both_cross_zero = inputs.all(input => levels.span(input).low < 0.0 < levels.span(input).high)
  if reversing.size == 2 and both_cross_zero {
    return Problem(
      "Only one of a product’s two ranges can cross zero. Narrow the range of {first}, or of {second}."
    )
  }

  if reversing.first() is some(input) {
    (name, other) = (formula.name(input), formula.name(input.other_input()))
    return Problem(
      "{answer} rises with {other} for some values of {name}, and falls for others. Narrow the range of {name}."
    )
  }

  Problem(
    "This page can’t find three scales for that formula. It can draw a sum such as a² + b², a product such as a² b, and a mix such as a b + 5 b²."
  )
}

fn answer_range(formula: Formula, levels: Levels, limits: Limits) -> Range {
  name = formula.name(:answer)
  answers = forms.grid(levels.first, levels.second, 17).map(((a, b)) => formula.answer.value(a, b))
  round_range(name, filled_in(name, limits, answers), 3)
}

fn filled_in(name: Str, limits: Limits, answers: [F64]) -> Span {
  if limits is Limits { low: some(low), high: some(high) } { return Span { low, high } }
  if not answers.all(answer => answer.is_finite()) { fail needs_range(name) }

  reach = round_range(name, Span.over(answers), 2).span()
  Span { low: limits.low else reach.low, high: limits.high else reach.high }
}

fn needs_range(name: Str) -> Problem {
  Problem("Some of these values give no {name}, so enter the range of {name} that you want.")
}

// An end at 0 is tried at these shares of its range's other end. A steep power needs a large one.
const shortenings = [0.01, 0.1, 0.5, 1e-4, 1e-6, 1e-9]

// Trouble that's nearer to 0 than this share is as good as at 0.
const hair = 1e-6

// The ranges that could be to blame, with the fewest first.
const suspects: List<List<Role>> = [
  [:first],
  [:second],
  [:answer],
  [:first, :second],
  [:first, :answer],
  [:second, :answer],
  [:first, :second, :answer],
]

// A better refusal than `problem`, if only ends at 0 stand in the way of a chart.
fn Request.blame_zero(self, problem: Problem) -> Problem? {
  at_zero = Role.all.filter(role => @shortened([role], hair) != self)
  blamed = try suspects.first_where(
    roles => roles.all(role => at_zero.has(role)) and @is_held_up_by(roles)
  )
  names = blamed.map(role => @formula.name(role)).join(" and ")
  advice = if blamed.size == 1 {
    "the range of {names} has to stop short of 0"
  } else {
    "the ranges of {names} have to stop short of 0"
  }

  answer = @formula.name(:answer)
  Problem(
    if problem == needs_range(answer) {
      "Some of these values give no {answer}, so {advice}, unless you enter the range of {answer} that you want."
    } else {
      "This formula can be drawn, but {advice}."
    }
  )
}

// Whether it's drawn once these ranges stop short of 0, and 0 itself is why. Moving an end can also
// get past trouble that's only near it, as 1 is in sqrt(a - 1).
fn Request.is_held_up_by(self, roles: [Role]) -> Bool {
  shortenings.any(share => {
    drawn = @shortened(roles, share).equation() catch _ { return false }
    share <= hair or (not @is_sound(drawn) and @shortened(roles, hair).is_sound(drawn))
  })
}

// Moves these ranges' ends off 0. An ordinary answer stands in for an end that's been left empty.
fn Request.shortened(self, roles: [Role], share: F64) -> Request {
  var moved = self
  if roles.has(:first) { moved.first = off_zero(@first, share) }
  if roles.has(:second) { moved.second = off_zero(@second, share) }
  if roles.has(:answer) {
    size = @formula.answer.value(forms.ordinary(moved.first), forms.ordinary(moved.second)).abs()
    if @answer.low == 0.0 { moved.answer.low = share * (@answer.high else size) }
    if @answer.high == 0.0 { moved.answer.high = share * (@answer.low else -size) }
  }

  moved
}

fn off_zero(span: Span, share: F64) -> Span {
  Span {
    low: if span.low == 0.0 { share * span.high } else { span.low },
    high: if span.high == 0.0 { share * span.low } else { span.high },
  }
}

// Whether the levels of a chart that's been `drawn` would carry on over these ranges, if no scale
// could be too short.
fn Request.is_sound(self, drawn: Equation) -> Bool {
  levels = Levels { ..drawn.levels(), first: @first, second: @second }
  has_range = @answer.low is not none and @answer.high is not none
  answers = drawn.span(:answer)
  levels.covers(Span { ..answers, low: @answer.low else answers.low })
    and forms.grid(@first, @second, 9).all(((a, b)) => {
      levels.at(a, b).is_finite() and (has_range or drawn.answer(a, b).is_finite())
    })
    and inputs.all(input => levels.is_one_way(input))
}
