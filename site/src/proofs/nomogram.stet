// The proof that the straight and slanted layouts are right for all values, and not only for those
// that are checked. A circular one needs facts about tanh, which the prover doesn't have.
part of nomogram

// The form holds to a hundred-millionth of `unit`.
spec fn is_slight(difference: F64, unit: F64) -> Bool { is_within(difference, 1e-8, unit) }

spec fn is_ordinary(width: F64) -> Bool { 1e-20 <= width <= 1e20 }

spec fn is_within(level: F64, limit: F64, unit: F64) -> Bool { level.abs() <= limit * unit }

// The answer's level rises by as much as the two inputs' levels do together.
spec fn adds_up(sum: Sum, answer: F64, first: F64, second: F64) -> Bool {
  are_sum(
    sum.levels.of_answer(answer) - sum.total.low,
    sum.levels.along(:first, first) - sum.first.low,
    sum.levels.along(:second, second) - sum.second.low,
    sum.total.width(),
    sum.first.width(),
    sum.second.width(),
  )
}

spec fn are_sum(
  total: F64,
  first: F64,
  second: F64,
  total_width: F64,
  first_width: F64,
  second_width: F64,
) -> Bool {
  is_ordinary(total_width)
    and is_ordinary(first_width)
    and is_ordinary(second_width)
    and first_width <= total_width
    and second_width <= total_width
    and is_within(total, 3.0, total_width)
    and is_within(first, 1.1, first_width)
    and is_within(second, 1.1, second_width)
    and is_slight(total - first - second, total_width)
    and is_slight(total_width - first_width - second_width, total_width)
}

// The answer's level is as far through the middle input's reach as the outer input is along.
spec fn slants_up(slant: Slant, answers: Span, answer: F64, middle: F64, outer: F64) -> Bool {
  is_slant(slant.levels.of_answer(answer), slant.reach(middle), slant.outer_share(outer), answers)
}

spec fn is_slant(level: F64, reach: Span, share: F64, answers: Span) -> Bool {
  unit = answers.width()
  is_ordinary(unit)
    and reach.low <= reach.high
    and -0.1 <= share <= 1.1
    and is_within(level, 1e6, unit)
    and is_within(answers.low, 1e6, unit)
    and is_within(reach.low, 1e6, unit)
    and is_within(reach.high, 1e6, unit)
    and is_slight(level - between(reach.low, reach.high, share), unit)
}

spec fn has_form(layout: Layout, answer: F64, first: F64, second: F64) -> Bool {
  match layout {
    :straight(sum) => adds_up(sum, answer, first, second)
    :circular(_, _) => false
    :slanted(slant, answers) => (slant.middle == :first
        and slants_up(slant, answers, answer, first, second))
      or (slant.middle == :second and slants_up(slant, answers, answer, second, first))
  }
}

spec fn is_near_between(value: F64, from: F64, to: F64, share: F64) -> Bool {
  value.abs() <= 3e6
    and from.abs() <= 3e6
    and to.abs() <= 3e6
    and 0.0 <= share <= 1.0
    and (value - between(from, to, share)).abs() <= 5e-8
}

spec fn lies_between(point: Point, from: Point, to: Point, share: F64) -> Bool {
  is_near_between(point.x, from.x, to.x, share) and is_near_between(point.y, from.y, to.y, share)
}

proof fn shares_add_up(
  total: F64,
  first: F64,
  second: F64,
  total_width: F64,
  first_width: F64,
  second_width: F64,
) {
  require are_sum(total, first, second, total_width, first_width, second_width)
  claim is_near_between(
    total / total_width,
    first / first_width,
    second / second_width,
    second_width / total_width,
  )

  prove 0.0 <= first_width / total_width <= 1.0 and 0.0 <= second_width / total_width <= 1.0

  quotients_cancel(first, first_width, total_width)
  quotients_cancel(second, second_width, total_width)
  division_spreads(total, first, second, total_width)
  division_spreads(total_width, first_width, second_width, total_width)
  prove (first / total_width).abs() <= 1.2 and (second / total_width).abs() <= 1.2
  prove (first_width / total_width + second_width / total_width - 1.0).abs() <= 2.1e-8
}

proof fn slant_adds_up(level: F64, reach: Span, share: F64, answers: Span) {
  require is_slant(level, reach, share, answers)

  spec rise = reach.width() / answers.width()
  claim is_near_between(
    answers.share(reach.high) / (1.0 + rise),
    answers.share(level),
    1.0 - share,
    rise / (1.0 + rise),
  )

  spec unit = answers.width()
  spec climb = share * reach.width()
  prove is_within(reach.width(), 2.1e6, unit)
  prove is_within(climb, 2.4e6, unit)
  shift_keeps_a_sum(level, reach.low, climb, answers.low, unit)
  shift_keeps_a_sum(reach.high, reach.low, reach.width(), answers.low, unit)
  division_commutes(share, reach.width(), unit)
  prove 0.0 <= rise <= 2.1e6
  prove answers.share(level).abs() <= 2.1e6 and answers.share(reach.high).abs() <= 2.1e6
  prove (answers.share(level) - (answers.share(reach.high) - (1.0 - share) * rise)).abs() <= 4.6e-8
}

proof fn fitting_keeps_a_line(heights: Span, value: F64, from: F64, to: F64, share: F64) {
  require is_tall(heights), is_near_between(value, from, to, share)
  require 0.0 <= inset(heights.share(value)) <= 1.0,
    0.0 <= inset(heights.share(from)) <= 1.0,
    0.0 <= inset(heights.share(to)) <= 1.0
  claim (
    inset(heights.share(value))
      - between(inset(heights.share(from)), inset(heights.share(to)), share)
  ).abs() <= 1e-7

  prove heights.share(value).abs() <= 1.1
    and heights.share(from).abs() <= 1.1
    and heights.share(to).abs() <= 1.1
  prove (heights.share(value) - between(heights.share(from), heights.share(to), share)).abs()
    <= 7e-8
}

proof fn inset_keeps_a_line(value: F64, from: F64, to: F64, share: F64) {
  require is_near_between(value, from, to, share)
  claim (inset(value) - between(inset(from), inset(to), share)).abs() <= 1e-7
}

proof fn quotients_cancel(level: F64, part: F64, whole: F64) {
  require is_ordinary(part), is_ordinary(whole), part <= whole, is_within(level, 1.1, part)
  claim (level / part * (part / whole) - level / whole).abs() <= 1e-12
  claim (level / part).abs() <= 1.11
}

proof fn division_spreads(total: F64, first: F64, second: F64, unit: F64) {
  require is_ordinary(unit),
    is_within(total, 3e6, unit),
    is_within(first, 3e6, unit),
    is_within(second, 3e6, unit)
  require is_within(total - first - second, 1.5e-8, unit)
  claim (total / unit - first / unit - second / unit).abs() <= 2e-8
}

proof fn division_commutes(factor: F64, level: F64, unit: F64) {
  require is_ordinary(unit), is_within(level, 3e6, unit), factor.abs() <= 1.2
  claim (factor * level / unit - factor * (level / unit)).abs() <= 3e-9
}

proof fn shift_keeps_a_sum(total: F64, first: F64, second: F64, origin: F64, unit: F64) {
  require is_ordinary(unit), is_within(total, 1e6, unit), is_within(first, 1e6, unit)
  require is_within(second, 2.4e6, unit),
    is_within(origin, 1e6, unit),
    is_slight(total - (first + second), unit)
  claim ((total - origin) / unit - (first - origin) / unit - second / unit).abs() <= 2e-8

  division_spreads(total - origin, first - origin, second, unit)
}

// Any values at which the formula has its form are laid out in line, unless one has no place at
// all.
pub proof fn values_of_the_form_line_up(nomogram: Nomogram, answer: F64, first: F64, second: F64) {
  require is_in_form(nomogram, answer, first, second)
  claim if nomogram.spot(:answer, answer) is some(a)
      and nomogram.spot(:first, first) is some(b)
      and nomogram.spot(:second, second) is some(c) {
    spots_are_in_line(a, b, c)
  }

  match nomogram.plot.layout {
    :straight(sum) => {
      parallels_line_up(sum, answer, first, second)
      fitting_keeps_points_in_line(
        nomogram.plot,
        :answer,
        answer,
        :first,
        first,
        :second,
        second,
        weight(sum, :second),
      )
    }
    :circular(_, _) => {}
    :slanted(slant, answers) => if slant.middle == :first {
      slant_lines_up(slant, answers, answer, first, second)
      fitting_keeps_points_in_line(
        nomogram.plot,
        :first,
        first,
        :answer,
        answer,
        :second,
        second,
        on_slant(slant, answers, :first, first).x,
      )
    } else {
      slant_lines_up(slant, answers, answer, second, first)
      fitting_keeps_points_in_line(
        nomogram.plot,
        :second,
        second,
        :answer,
        answer,
        :first,
        first,
        on_slant(slant, answers, :second, second).x,
      )
    }
  }
}

pub spec fn is_in_form(nomogram: Nomogram, answer: F64, first: F64, second: F64) -> Bool {
  has_form(nomogram.plot.layout, answer, first, second) and is_tall(nomogram.plot.heights)
}

// A straight or slanted layout is at least 1 high, since an input's scale is.
spec fn is_tall(heights: Span) -> Bool {
  0.9 <= heights.width() <= 1e20 and heights.low.abs() <= 1e20
}

proof fn parallels_line_up(sum: Sum, answer: F64, first: F64, second: F64) {
  require adds_up(sum, answer, first, second)
  claim lies_between(
    on_parallels(sum, :answer, answer),
    on_parallels(sum, :first, first),
    on_parallels(sum, :second, second),
    weight(sum, :second),
  )

  shares_add_up(
    sum.levels.of_answer(answer) - sum.total.low,
    sum.levels.along(:first, first) - sum.first.low,
    sum.levels.along(:second, second) - sum.second.low,
    sum.total.width(),
    sum.first.width(),
    sum.second.width(),
  )
}

proof fn width_is_its_own_share(share: F64) {
  require 0.0 <= share <= 1.0
  claim is_near_between(share, 0.0, 1.0, share)
}

proof fn slant_lines_up(slant: Slant, answers: Span, answer: F64, middle: F64, outer: F64) {
  require slant.middle != :answer, slants_up(slant, answers, answer, middle, outer)

  spec point = on_slant(slant, answers, slant.middle, middle)
  claim lies_between(
    point,
    on_slant(slant, answers, :answer, answer),
    on_slant(slant, answers, slant.middle.other_input(), outer),
    point.x,
  )

  slant_adds_up(
    slant.levels.of_answer(answer),
    slant.reach(middle),
    slant.outer_share(outer),
    answers,
  )
  width_is_its_own_share(point.x)
}

proof fn fitting_keeps_points_in_line(
  plot: Plot,
  role: Role,
  value: F64,
  from_role: Role,
  from: F64,
  to_role: Role,
  to: F64,
  share: F64,
) {
  spec point = plot.layout.point(role, value)
  spec start = plot.layout.point(from_role, from)
  spec end = plot.layout.point(to_role, to)

  require is_tall(plot.heights), lies_between(point, start, end, share)

  claim if plot.spot(role, value) is some(a)
      and plot.spot(from_role, from) is some(b)
      and plot.spot(to_role, to) is some(c) {
    is_spot_between(a, b, c, share)
  }

  if plot.spot(role, value) is not none
      and plot.spot(from_role, from) is not none
      and plot.spot(to_role, to) is not none {
    inset_keeps_a_line(point.x, start.x, end.x, share)
    fitting_keeps_a_line(plot.heights, point.y, start.y, end.y, share)
  }
}
