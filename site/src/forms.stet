// Finds out whether a formula has one of the two forms that three scales can solve.
//
// It goes by the formula's values and not by how it's written, so a b/(a + b) is recognized as
// readily as 1/(1/a + 1/b).
import ./expression { Expression, Role }
import ./geometry { between }
import ./range { Span }

// A form has to match the formula to this share of the chart's height.
const tolerance = 1e-9

// Anything that's drawn has to be at least this share of that height, so that the tolerance is far
// too small to show in it.
const least_share = 1e-5

// The formula over its inputs' spans, with its answer raised to a `power`. That's called its level.
// The right power makes a formula simpler: 2 for sqrt(a² + b²), -1 for a b/(a + b), and for a
// product 0, which stands for the logarithm.
pub data Levels { answer: Expression, first: Span, second: Span, power: F64 }

// The powers that are worth trying, with the simplest first.
pub fn candidates(answer: Expression, first: Span, second: Span) -> List<Levels> {
  var powers: List<F64> = [1.0, 0.0]
  for power in answer.undoing_powers().flat_map(power => [power, -power]) {
    if not powers.has(power) { powers.push(power) }
  }

  powers.map(power => Levels { answer, first, second, power })
}

// The sign makes the level rise with the answer.
pub fn Levels.of_answer(self, answer: F64) -> F64 {
  if @power == 0.0 { answer.ln() } else { @power.sign() * answer.pow(@power) }
}

// The answer that has a level. Past the last level that has one, it's where the answers end, which
// is at zero or infinity.
pub fn Levels.answer_at(self, level: F64) -> F64 {
  if @power == 0.0 { return level.exp() }
  if @power == 1.0 { return level }
  max(@power.sign() * level, 0.0).pow(1.0 / @power)
}

pub fn Levels.of_answers(self, answers: Span) -> Span {
  Span { low: @of_answer(answers.low), high: @of_answer(answers.high) }
}

// Whether each answer in the span has a level of its own.
pub fn Levels.covers(self, answers: Span) -> Bool {
  @of_answer(answers.low).is_finite()
    and @of_answer(answers.high).is_finite()
    and (@power == 1.0 or answers.low >= 0.0)
}

pub fn Levels.at(self, first: F64, second: F64) -> F64 {
  answer = @answer.value(first, second)
  if @power == 0.0 or (answer.is_finite() and answer >= 0.0) { return @of_answer(answer) }

  // Some inputs have no answer, as in sqrt(a² - b²). The ruler then misses the answer's scale, and
  // the level has to carry on past its end.
  raised = @answer.raised(@power, first, second)
  if raised <= 0.0 { @power.sign() * raised } else { F64.nan() }
}

// The part of a scale of `answers` that these spans of the inputs give, if they give any. It goes
// by levels, since an answer can stop short or jump through infinity, as in 1/w = a - b.
pub fn Levels.given_by(self, spans: (Span, Span), answers: Span) -> Span? {
  ends = @of_answers(answers)
  nearest = grid(spans.0, spans.1, 17)
    .map(((first, second)) => {
      level = @at(first, second)
      if level <= ends.low {
        answers.low
      } else if level >= ends.high {
        answers.high
      } else {
        @answer.value(first, second)
      }
    })
    .filter(answer => not answer.is_nan())
  if nearest.is_empty() { none } else { Span.over(nearest).within(answers) }
}

// The same as `at`, for a caller that knows which input `value` is.
pub fn Levels.with_input(self, input: Role, value: F64, other: F64) -> F64 {
  if input == :first { @at(value, other) } else { @at(other, value) }
}

pub fn Levels.span(self, input: Role) -> Span {
  if input == :first { @first } else { @second }
}

// The level as one input changes, and the other is held at an ordinary value.
pub fn Levels.along(self, input: Role, value: F64) -> F64 {
  @with_input(input, value, ordinary(@span(input.other_input())))
}

// The very middle of a span could be 0, which would hide what the other input does.
pub fn ordinary(span: Span) -> F64 { span.at(0.618) }

// The levels that `along` gives from one end of an input to the other.
pub fn Levels.swing(self, input: Role) -> Span {
  Span.over([@along(input, @span(input).low), @along(input, @span(input).high)])
}

// Whether a stretch of levels is more than a speck among all those that the formula gives.
pub fn Levels.can_resolve(self, part: Span) -> Bool {
  all = Span.over(grid(@first, @second, 3).map(((first, second)) => @at(first, second)))
  part.width() > least_share * all.width()
}

// A scale can't double back on itself, so its input has to push the level just one way.
pub fn Levels.is_one_way(self, input: Role) -> Bool {
  levels = @span(input).probes().map(value => @along(input, value))
  slack = tolerance * @swing(input).width()
  direction = (levels[levels.size - 1] - levels[0]).sign()
  every i in 1..levels.size {
    direction != 0.0 and (levels[i] - levels[i - 1]) * direction >= -slack
  }
}

fn Levels.matches(self, form: pure fn(F64, F64) -> F64) -> Bool {
  pairs = grid(@first, @second, 9)
  levels = pairs.map(((first, second)) => @at(first, second))
  if not levels.all(level => level.is_finite()) { return false }

  slack = tolerance * Span.over(levels).width()
  every i, pair in pairs { (form(pair.0, pair.1) - levels[i]).abs() <= slack }
}

// `count` values of one input, each with `count` values of the other.
pub fn grid(first: Span, second: Span, count: Size) -> List<(F64, F64)> {
  seconds = second.samples(count)
  first.samples(count).flat_map(a => seconds.map(b => (a, b)))
}

// The form level = f(first) + g(second), which every plain sum or product of powers has. Each span
// has the levels that its scale's part of the sum runs over.
pub data Sum { levels: Levels, first: Span, second: Span, total: Span }

pub fn Levels.as_sum(self) -> Sum? {
  base = @along(:first, ordinary(@first))
  if not @matches((a, b) => @along(:first, a) + @along(:second, b) - base) { return none }

  (first, second) = (@swing(:first), @swing(:second))
  total = Span { low: first.low + second.low - base, high: first.high + second.high - base }
  Sum { levels: self, first, second, total }
}

// The form level = f(middle) + h(middle) g(outer), which also suits a formula such as v t + 5 t².
// Whatever the middle input is, the level is least when the outer one is `least`, and likewise
// `most`.
pub data Slant { levels: Levels, middle: Role, swing: Span, least: F64, most: F64 }

pub fn Levels.as_slant(self, middle: Role) -> Slant? {
  slant = try @matching_slant(middle)
  if slant.is_upright() { slant } else { none }
}

// Whether the formula has that form, but h changes its sign, as a does in a b when it crosses zero.
pub fn Levels.is_reversed_by(self, middle: Role) -> Bool {
  @matching_slant(middle)?.is_upright() == false
}

fn Levels.matching_slant(self, middle: Role) -> Slant? {
  outer = middle.other_input()
  Span { low, high } = @span(outer)
  (least, most) = if @along(outer, low) < @along(outer, high) { (low, high) } else { (high, low) }
  slant = Slant { levels: self, middle, swing: @swing(outer), least, most }
  if not @matches((a, b) => if middle == :first { slant.level(a, b) } else { slant.level(b, a) }) {
    return none
  }

  slant
}

// If h changed its sign, the middle scale would have to cross the others.
fn Slant.is_upright(self) -> Bool {
  @levels.span(@middle).probes().all(value => @reach(value).width() >= 0.0)
}

// The levels at the two ends of the outer input.
pub fn Slant.reach(self, middle: F64) -> Span {
  Span {
    low: @levels.with_input(@middle, middle, @least),
    high: @levels.with_input(@middle, middle, @most),
  }
}

// This is g, which runs from 0 to 1.
pub fn Slant.outer_share(self, outer: F64) -> F64 {
  @swing.share(@levels.along(@middle.other_input(), outer))
}

// It's rounded so that two even scales tie.
pub fn Slant.unevenness(self) -> F64 {
  (@outer_share(between(@least, @most, 0.5)) - 0.5).abs().round_to(6)
}

fn Slant.level(self, middle: F64, outer: F64) -> F64 {
  reach = @reach(middle)
  between(reach.low, reach.high, @outer_share(outer))
}
