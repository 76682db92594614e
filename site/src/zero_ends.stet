// Finds out whether a refusal is only due to ranges that end at 0, by trying shorter ones.
import ./equation { Equation, Request }
import ./expression { Role, inputs }
import ./forms { Levels }
import ./range { Span }
import ./refusal { Refusal }

// An end at 0 is tried at these shares of its range's other end. Any one that works will do, so the
// order changes no answer, and only saves time. A hundredth usually works. Then come larger shares,
// for a steep power, and then smaller ones, for a wide range whose first hundredth matters.
const shortenings = [0.01, 0.1, 0.5, 1e-4, 1e-6, 1e-9]

// Trouble that's nearer to 0 than this share is taken to be at 0.
const as_good_as_zero = 1e-6

// The ranges that could be to blame, with the fewest first.
const suspects: List<List<Role>> = [
  [:first],
  [:second],
  [:answer],
  [:first, :second],
  [:first, :answer],
  [:second, :answer],
  [:first, :second, :answer],
]

// A better reason than `refusal`, if only ends at 0 stand in the way of a chart.
pub fn blame(request: Request, refusal: Refusal) -> Refusal? {
  at_zero = Role.all.filter(role => shortened(request, [role], as_good_as_zero) != request)
  blamed = try suspects.first_where(
    roles => roles.all(role => at_zero.has(role)) and is_held_up_by(request, roles)
  )
  if refusal is :needs_answer_range {
    :ends_at_zero_or_needs_range(blamed)
  } else {
    :ends_at_zero(blamed)
  }
}

// Whether it's drawn once these ranges stop short of 0, and 0 itself is why.
fn is_held_up_by(request: Request, roles: [Role]) -> Bool {
  shortenings.any(share => {
    drawn = Equation(shortened(request, roles, share)) catch _ { return false }
    if share <= as_good_as_zero { return true }

    // A larger move can also get past trouble that's only near 0, as 1 is in sqrt(a - 1). So the
    // chart has to break down at 0, and nowhere before it.
    not extends_over(drawn, request)
      and extends_over(drawn, shortened(request, roles, as_good_as_zero))
  })
}

// Moves these ranges' ends off 0. An ordinary answer stands in for an end that's been left empty.
fn shortened(request: Request, roles: [Role], share: F64) -> Request {
  Request { formula, first, second, answer } = request
  var moved = request
  if roles.has(:first) { moved.first = off_zero(first, share) }
  if roles.has(:second) { moved.second = off_zero(second, share) }
  if roles.has(:answer) {
    size = formula.answer.value(forms.ordinary(moved.first), forms.ordinary(moved.second)).abs()
    if answer.low == 0.0 { moved.answer.low = share * (answer.high else size) }
    if answer.high == 0.0 { moved.answer.high = share * (answer.low else -size) }
  }

  moved
}

fn off_zero(span: Span, share: F64) -> Span {
  Span {
    low: if span.low == 0.0 { share * span.high } else { span.low },
    high: if span.high == 0.0 { share * span.low } else { span.high },
  }
}

// Whether a chart that's been `drawn` could carry on over some `wider` ranges: the answer's ends
// have levels, so does each pair of inputs, and no scale turns back. It doesn't ask whether a scale
// would be too short, as one often is beside a range that comes close to a pole.
fn extends_over(drawn: Equation, wider: Request) -> Bool {
  Request { first, second, answer, .. } = wider
  levels = Levels { ..drawn.levels(), first, second }
  has_range = answer.low is not none and answer.high is not none
  answers = drawn.span(:answer)
  levels.covers(Span { ..answers, low: answer.low else answers.low })
    and forms.grid(first, second, 9).all(((a, b)) => {
      levels.at(a, b).is_finite() and (has_range or drawn.answer(a, b).is_finite())
    })
    and inputs.all(input => levels.is_one_way(input))
}
