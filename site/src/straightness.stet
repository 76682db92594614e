// The proof that no drag can bend a straight line. Nothing here runs. It follows the rounding of
// every float, so each claim has a tolerance.
import ./chart { Chart }
import ./frame { Corner, Frame, Plane, bottom, left, right, top, turn }
import ./geometry { Point, Spot, between, is_spot_between, spots_are_in_line }
import ./nomogram

// The tolerance is a hundredth of a millimetre.
spec fn is_point_between(point: Point, from: Point, to: Point, share: F64) -> Bool {
  (point.x - between(from.x, to.x, share)).abs() <= 0.1
    and (point.y - between(from.y, to.y, share)).abs() <= 0.1
}

spec fn points_are_in_line(a: Point, b: Point, c: Point) -> Bool {
  any share: F64 {
    is_point_between(a, b, c, share)
      or is_point_between(b, a, c, share)
      or is_point_between(c, a, b, share)
  }
}

spec fn is_drawn_in_line(chart: Chart, answer: F64, first: F64, second: F64) -> Bool {
  chart.point(:answer, answer) is some(a)
    and chart.point(:first, first) is some(b)
    and chart.point(:second, second) is some(c)
    and points_are_in_line(a, b, c)
}

// Every chart, in any frame, draws each of the readings that it was checked with in line with the
// formula's own answer.
pub proof fn checked_readings_are_drawn_in_line(chart: Chart, row: Int, column: Int) {
  require 0 <= row < 12, 0 <= column < 12

  spec first = nomogram.checked_value(chart.span(:first), row)
  spec second = nomogram.checked_value(chart.span(:second), column)
  claim if chart.nomogram.equation.answer_on_scale(first, second) is some(answer) {
    is_drawn_in_line(chart, answer, first, second)
  }

  if chart.nomogram.equation.answer_on_scale(first, second) is some(answer) {
    nomogram.checked_readings_line_up(chart.nomogram, row, column)
    values_stay_in_line(chart, answer, first, second)
  }
}

// On a straight or slanted chart, that goes for all values at which the formula has its form.
pub proof fn values_of_the_form_are_drawn_in_line(
  chart: Chart,
  answer: F64,
  first: F64,
  second: F64,
) {
  require nomogram.is_in_form(chart.nomogram, answer, first, second)
  require chart.point(:answer, answer) is not none,
    chart.point(:first, first) is not none,
    chart.point(:second, second) is not none
  claim is_drawn_in_line(chart, answer, first, second)

  nomogram.values_of_the_form_line_up(chart.nomogram, answer, first, second)
  values_stay_in_line(chart, answer, first, second)
}

// On any chart, it goes for any values whose spots are in line.
pub proof fn values_stay_in_line(chart: Chart, answer: F64, first: F64, second: F64) {
  require chart.nomogram.spot(:answer, answer) is some(a)
    and chart.nomogram.spot(:first, first) is some(b)
    and chart.nomogram.spot(:second, second) is some(c)
    and spots_are_in_line(a, b, c)
  claim is_drawn_in_line(chart, answer, first, second)

  if chart.nomogram.spot(:answer, answer) is some(a)
      and chart.nomogram.spot(:first, first) is some(b)
      and chart.nomogram.spot(:second, second) is some(c) {
    spots_stay_in_line(chart.frame, a, b, c)
  }
}

proof fn spots_stay_in_line(frame: Frame, a: Spot, b: Spot, c: Spot) {
  require spots_are_in_line(a, b, c)
  claim points_are_in_line(frame.place(a), frame.place(b), frame.place(c))

  prove every share: F64 {
    if is_spot_between(a, b, c, share)
        or is_spot_between(b, a, c, share)
        or is_spot_between(c, a, b, share) {
      points_are_in_line(frame.place(a), frame.place(b), frame.place(c))
    }
  } by {
    if is_spot_between(a, b, c, share) { lines_stay_straight(frame, b, a, c, share) }
    if is_spot_between(b, a, c, share) { lines_stay_straight(frame, a, b, c, share) }
    if is_spot_between(c, a, b, share) { lines_stay_straight(frame, a, c, b, share) }
  }
}

// Three spots that are on one line are drawn on one line, wherever the corners are.
pub proof fn lines_stay_straight(frame: Frame, from: Spot, middle: Spot, to: Spot, share: F64) {
  require is_spot_between(middle, from, to, share)
  claim any drawn_share: F64 {
    is_point_between(frame.place(middle), frame.place(from), frame.place(to), drawn_share)
  }

  planes_are_bounded(frame)
  depth_is_positive(frame, from)
  depth_is_positive(frame, middle)
  depth_is_positive(frame, to)
  spots_stay_on_the_sheet(frame, from)
  coordinate_stays_between(frame.across(), frame.depth(), from, middle, to, share)
  coordinate_stays_between(frame.down(), frame.depth(), from, middle, to, share)
  spec drawn_share = share * frame.depth().at(to) / frame.depth().at(middle)
  prove is_point_between(frame.place(middle), frame.place(from), frame.place(to), drawn_share)
}

spec fn is_at(point: Point, corner: Corner) -> Bool {
  (point.x - F64(corner.x)).abs() <= 0.01 and (point.y - F64(corner.y)).abs() <= 0.01
}

// Drawing everything at one point would keep lines straight too. This says that the chart is
// stretched to the frame.
pub proof fn corners_follow_the_frame(frame: Frame) {
  claim is_at(frame.place(Spot { x: 0.0, y: 0.0 }), frame.bottom_left)
  claim is_at(frame.place(Spot { x: 1.0, y: 0.0 }), frame.bottom_right)
  claim is_at(frame.place(Spot { x: 0.0, y: 1.0 }), frame.top_left)
  claim is_at(frame.place(Spot { x: 1.0, y: 1.0 }), frame.top_right)

  planes_are_bounded(frame)
  corners_divide_out(frame.depth(), frame.bottom_left.x, frame.bottom_right.x, frame.top_left.x)
  corners_divide_out(frame.depth(), frame.bottom_left.y, frame.bottom_right.y, frame.top_left.y)
  fourth_corners_agree(frame)
  fourth_divides_out(frame.across(), frame.depth(), frame.top_right.x)
  fourth_divides_out(frame.down(), frame.depth(), frame.top_right.y)
}

spec fn fourth(plane: Plane) -> F64 { plane.bottom_right + plane.top_left - plane.bottom_left }

spec fn is_weighted(value: F64, depth: F64, coordinate: Int) -> Bool {
  (value - depth * F64(coordinate)).abs() <= 0.01
}

// The planes are given by three corners, and the fourth comes out weighted just as those are.
proof fn fourth_corners_agree(frame: Frame) {
  claim fourth(frame.depth()) >= 99_999.0
  claim is_weighted(fourth(frame.across()), fourth(frame.depth()), frame.top_right.x)
  claim is_weighted(fourth(frame.down()), fourth(frame.depth()), frame.top_right.y)

  Frame { top_left, top_right, bottom_left, bottom_right } = frame
  spec first = turn(top_left, top_right, bottom_right)
  spec second = turn(bottom_left, top_left, top_right)
  spec third = turn(top_right, bottom_right, bottom_left)
  fourth_is_large(first, second, third)
}

proof fn fourth_divides_out(plane: Plane, depth: Plane, coordinate: Int) {
  require is_under(plane, 1.1e10), is_under(depth, 5.1e6), fourth(depth) >= 99_999.0
  require 0 <= coordinate <= 2100, is_weighted(fourth(plane), fourth(depth), coordinate)
  claim divides_to(plane, depth, Spot { x: 1.0, y: 1.0 }, coordinate)
}

proof fn corners_divide_out(depth: Plane, bottom_left: Int, bottom_right: Int, top_left: Int) {
  require is_under(depth, 5.1e6), is_over(depth, 99_999.0)
  require 0 <= bottom_left <= 2100, 0 <= bottom_right <= 2100, 0 <= top_left <= 2100

  spec plane = depth.weighing(bottom_left, bottom_right, top_left)
  claim divides_to(plane, depth, Spot { x: 0.0, y: 0.0 }, bottom_left)
  claim divides_to(plane, depth, Spot { x: 1.0, y: 0.0 }, bottom_right)
  claim divides_to(plane, depth, Spot { x: 0.0, y: 1.0 }, top_left)
}

spec fn divides_to(plane: Plane, depth: Plane, spot: Spot, coordinate: Int) -> Bool {
  (plane.at(spot) / depth.at(spot) - F64(coordinate)).abs() <= 0.01
}

// No drag takes any part of the chart out of its part of the sheet.
pub proof fn spots_stay_on_the_sheet(frame: Frame, spot: Spot) {
  claim F64(left) - 0.01 <= frame.place(spot).x <= F64(right) + 0.01
  claim F64(top) - 0.01 <= frame.place(spot).y <= F64(bottom) + 0.01

  planes_are_bounded(frame)
  depth_is_positive(frame, spot)
  fourth_corners_agree(frame)
  Frame { top_left, top_right, bottom_left, bottom_right } = frame
  weighing_stays_within(
    frame.depth(),
    spot,
    bottom_left.x,
    bottom_right.x,
    top_left.x,
    top_right.x,
    left,
    right,
  )
  weighing_stays_within(
    frame.depth(),
    spot,
    bottom_left.y,
    bottom_right.y,
    top_left.y,
    top_right.y,
    top,
    bottom,
  )
}

proof fn weighing_stays_within(
  depth: Plane,
  spot: Spot,
  bottom_left: Int,
  bottom_right: Int,
  top_left: Int,
  top_right: Int,
  low: Int,
  high: Int,
) {
  require is_under(depth, 5.1e6), fourth(depth) >= 99_999.0, 9e4 <= depth.at(spot) <= 2e7
  require 0 <= low <= bottom_left <= high <= 2100, low <= bottom_right <= high
  require low <= top_left <= high, low <= top_right <= high

  spec plane = depth.weighing(bottom_left, bottom_right, top_left)

  require is_weighted(fourth(plane), fourth(depth), top_right)

  claim F64(low) - 0.01 <= plane.at(spot) / depth.at(spot) <= F64(high) + 0.01

  prove is_under(plane, 1.1e10)
  prove 0.0 <= F64(low) <= F64(bottom_left) <= F64(high) <= 2100.0
  prove F64(low) <= F64(bottom_right) <= F64(high)
    and F64(low) <= F64(top_left) <= F64(high)
    and F64(low) <= F64(top_right) <= F64(high)
  prove is_over(excess(plane, depth, F64(low)), -1.0)
  prove fourth(excess(plane, depth, F64(low))) >= -1.0
  prove is_over(shortfall(plane, depth, F64(high)), -1.0)
  prove fourth(shortfall(plane, depth, F64(high))) >= -1.0
  quotient_is_within(plane, depth, spot, F64(low), F64(high))
}

spec fn excess(plane: Plane, depth: Plane, limit: F64) -> Plane {
  Plane {
    bottom_left: plane.bottom_left - limit * depth.bottom_left,
    bottom_right: plane.bottom_right - limit * depth.bottom_right,
    top_left: plane.top_left - limit * depth.top_left,
  }
}

spec fn shortfall(plane: Plane, depth: Plane, limit: F64) -> Plane {
  Plane {
    bottom_left: limit * depth.bottom_left - plane.bottom_left,
    bottom_right: limit * depth.bottom_right - plane.bottom_right,
    top_left: limit * depth.top_left - plane.top_left,
  }
}

proof fn quotient_is_within(plane: Plane, depth: Plane, spot: Spot, low: F64, high: F64) {
  require is_under(plane, 1.1e10), is_under(depth, 5.1e6), 9e4 <= depth.at(spot) <= 2e7
  require 0.0 <= low <= 2100.0, 0.0 <= high <= 2100.0
  require is_over(excess(plane, depth, low), -1.0), fourth(excess(plane, depth, low)) >= -1.0
  require is_over(shortfall(plane, depth, high), -1.0),
    fourth(shortfall(plane, depth, high)) >= -1.0
  claim low - 0.01 <= plane.at(spot) / depth.at(spot) <= high + 0.01

  plane_is_hardly_negative(excess(plane, depth, low), spot)
  plane_is_hardly_negative(shortfall(plane, depth, high), spot)
  prove (excess(plane, depth, low).at(spot) - (plane.at(spot) - low * depth.at(spot))).abs() <= 1.0
  prove (shortfall(plane, depth, high).at(spot) - (high * depth.at(spot) - plane.at(spot))).abs()
    <= 1.0
}

proof fn plane_is_hardly_negative(plane: Plane, spot: Spot) {
  require is_over(plane, -1.0), fourth(plane) >= -1.0
  require plane.bottom_left <= 1.2e10, plane.bottom_right <= 1.2e10, plane.top_left <= 1.2e10
  claim plane.at(spot) >= -10.0
}

spec fn is_over(plane: Plane, limit: F64) -> Bool {
  plane.bottom_left >= limit and plane.bottom_right >= limit and plane.top_left >= limit
}

spec fn is_under(plane: Plane, limit: F64) -> Bool {
  0.0 <= plane.bottom_left <= limit
    and 0.0 <= plane.bottom_right <= limit
    and 0.0 <= plane.top_left <= limit
}

proof fn planes_are_bounded(frame: Frame) {
  claim is_under(frame.depth(), 5.1e6)
  claim is_under(frame.across(), 1.1e10) and is_under(frame.down(), 1.1e10)
}

// A convex frame keeps the horizon outside the square, so nothing is divided by zero.
proof fn depth_is_positive(frame: Frame, spot: Spot) {
  claim 9e4 <= frame.depth().at(spot) <= 2e7

  // Either diagonal cuts the frame into two triangles, which gives the depth at the fourth corner.
  fourth_is_large(
    turn(frame.top_left, frame.top_right, frame.bottom_right),
    turn(frame.bottom_left, frame.top_left, frame.top_right),
    turn(frame.top_right, frame.bottom_right, frame.bottom_left),
  )

  plane_is_above_its_corners(frame.depth(), spot)
}

proof fn fourth_is_large(first: Int, second: Int, third: Int) {
  require 0 <= first <= 5_100_000, 0 <= second <= 5_100_000, 0 <= third <= 5_100_000
  require second + third - first >= 100_000
  claim F64(second) + F64(third) - F64(first) >= 99_999.0
}

proof fn plane_is_above_its_corners(plane: Plane, spot: Spot) {
  require is_under(plane, 5.1e6), is_over(plane, 99_999.0)
  require fourth(plane) >= 99_999.0
  claim 9e4 <= plane.at(spot) <= 2e7
}

proof fn coordinate_stays_between(
  plane: Plane,
  depth: Plane,
  from: Spot,
  middle: Spot,
  to: Spot,
  share: F64,
) {
  require is_under(plane, 1.1e10), is_under(depth, 5.1e6), is_spot_between(middle, from, to, share)
  require 9e4 <= depth.at(from) <= 2e7, 9e4 <= depth.at(middle) <= 2e7, 9e4 <= depth.at(to) <= 2e7
  require 0.0 <= plane.at(from) / depth.at(from) <= 2100.0
  claim (
    plane.at(middle) / depth.at(middle) - between(
      plane.at(from) / depth.at(from),
      plane.at(to) / depth.at(to),
      share * depth.at(to) / depth.at(middle),
    )
  ).abs() <= 0.1

  plane_is_even(plane, from, middle, to, share)
  depth_is_even(depth, from, middle, to, share)
  quotient_stays_between(
    plane.at(from),
    plane.at(middle),
    plane.at(to),
    depth.at(from),
    depth.at(middle),
    depth.at(to),
    share,
  )
}

proof fn plane_is_even(plane: Plane, from: Spot, middle: Spot, to: Spot, share: F64) {
  require is_under(plane, 1.1e10), is_spot_between(middle, from, to, share)
  claim (plane.at(middle) - between(plane.at(from), plane.at(to), share)).abs() <= 2300.0
  claim plane.at(from).abs() <= 4e10
    and plane.at(middle).abs() <= 4e10
    and plane.at(to).abs() <= 4e10

  prove ((plane.bottom_right - plane.bottom_left) * (middle.x - between(from.x, to.x, share))).abs()
    <= 1120.0
  prove ((plane.top_left - plane.bottom_left) * (middle.y - between(from.y, to.y, share))).abs()
    <= 1120.0
}

proof fn depth_is_even(plane: Plane, from: Spot, middle: Spot, to: Spot, share: F64) {
  require is_under(plane, 5.1e6), is_spot_between(middle, from, to, share)
  claim (plane.at(middle) - between(plane.at(from), plane.at(to), share)).abs() <= 1.1

  prove ((plane.bottom_right - plane.bottom_left) * (middle.x - between(from.x, to.x, share))).abs()
    <= 0.52
  prove ((plane.top_left - plane.bottom_left) * (middle.y - between(from.y, to.y, share))).abs()
    <= 0.52
}

proof fn quotient_stays_between(
  from: F64,
  middle: F64,
  to: F64,
  from_depth: F64,
  middle_depth: F64,
  to_depth: F64,
  share: F64,
) {
  require from.abs() <= 4e10, middle.abs() <= 4e10, to.abs() <= 4e10, 0.0 <= share <= 1.0
  require 9e4 <= from_depth <= 2e7, 9e4 <= middle_depth <= 2e7, 9e4 <= to_depth <= 2e7
  require 0.0 <= from / from_depth <= 2100.0
  require (middle - between(from, to, share)).abs() <= 2300.0
  require (middle_depth - between(from_depth, to_depth, share)).abs() <= 1.1
  claim (
    middle / middle_depth
      - between(from / from_depth, to / to_depth, share * to_depth / middle_depth)
  ).abs() <= 0.1

  // Without rounding, the two sides would be equal. Half of the gap comes from this term.
  spec depth_slip = middle_depth - between(from_depth, to_depth, share)
  prove (from / from_depth * depth_slip).abs() <= 2400.0
  spec slip = middle - between(from, to, share)
  prove (slip / middle_depth).abs() <= 0.026
  prove (from / from_depth * depth_slip / middle_depth).abs() <= 0.027
  prove ((slip - from / from_depth * depth_slip) / middle_depth).abs() <= 0.053
}
