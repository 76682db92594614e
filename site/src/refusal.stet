// The reasons why a formula and its ranges make no chart, and the words for each.
import ./expression { Role }
import ./formula { Formula }
import ./numbers
import ./problem { Problem }
import ./range { Span, Unsuitable }

pub type Refusal =
  | bad_range(Role, Unsuitable)
  | needs_answer_range
  | answers_not_above_zero
  | answers_never_given(Span)
  | answers_are_a_speck
  | no_answer_at(first: F64, second: F64)
  | turns_back(Role)
  | makes_no_difference(Role)
  | both_cross_zero
  | reversed_by(Role)
  | no_form
  // These ranges have an end at 0, and there'd be a chart if they stopped short of it.
  | ends_at_zero(List<Role>)
  // The same, where giving the answer a range is another way out.
  | ends_at_zero_or_needs_range(List<Role>)

pub fn Refusal.problem(self, formula: Formula) -> Problem {
  [answer, first, second] = formula.names else panic("a formula has three names")
  Problem(match self {
    :bad_range(role, reason) => bad_range(formula.name(role), reason)
    :needs_answer_range =>
      "Some of these values give no {answer}, so enter the range of {answer} that you want."
    :answers_not_above_zero =>
      "This formula’s chart can only show {answer} above zero. Give it such a range."
    :answers_never_given(span) => "None of these values give a {answer} from {span.text()}."
    :answers_are_a_speck =>
      "That range of {answer} is a speck among all the answers. Narrow the other two ranges."
    :no_answer_at(a, b) => "There’s no {answer} when {first} is {figure(a)} and {second} is {figure(b)}. Narrow the ranges."
    :turns_back(input) => "{answer} has to keep rising, or keep falling, as {formula.name(input)} grows. Narrow that range."
    :makes_no_difference(input) =>
      "Over these ranges, {formula.name(input)} makes almost no difference to {answer}."
    :both_cross_zero => "Only one of a product’s two ranges can cross zero. Narrow the range of {first}, or of {second}."
    :reversed_by(input) => {
      (name, other) = (formula.name(input), formula.name(input.other_input()))
      "{answer} rises with {other} for some values of {name}, and falls for others. Narrow the range of {name}."
    }
    :no_form => "This page can’t find three scales for that formula. It can draw a sum such as a² + b², a product such as a² b, and a mix such as a b + 5 b²."
    :ends_at_zero(roles) => "This formula can be drawn, but {stop_short(formula, roles)}."
    :ends_at_zero_or_needs_range(roles) => "Some of these values give no {answer}, so {stop_short(formula, roles)}, unless you enter the range of {answer} that you want."
  })
}

fn bad_range(name: Str, reason: Unsuitable) -> Text {
  match reason {
    :backward => "The range of {name} has to run from a smaller number to a larger one."
    :too_narrow => "The two ends of {name} are too close together to make a scale."
    :too_extreme => "The values of {name} are too large or too small to print. Try other units."
  }
}

fn figure(value: F64) -> Text { numbers.write(numbers.rounded(value, 3)) }

fn stop_short(formula: Formula, roles: [Role]) -> Text {
  names = roles.map(role => formula.name(role)).join(" and ")
  if roles.size == 1 {
    "the range of {names} has to stop short of 0"
  } else {
    "the ranges of {names} have to stop short of 0"
  }
}
