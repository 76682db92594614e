// A place on the sheet, or the step from one place to another. Everything on the sheet is measured
// in tenths of a millimetre, and y runs down.
pub data Point { x: F64, y: F64 }

// A place in the unit square, in which a chart is laid out before it's put on the sheet. Here y
// runs up.
pub data Spot { x: F64, y: F64 } where 0.0 <= x <= 1.0 and 0.0 <= y <= 1.0

pub fn Point.plus(self, step: Point) -> Point { Point { x: @x + step.x, y: @y + step.y } }

pub fn Point.minus(self, other: Point) -> Point { Point { x: @x - other.x, y: @y - other.y } }

pub fn Point.times(self, factor: F64) -> Point { Point { x: @x * factor, y: @y * factor } }

pub fn Point.dot(self, other: Point) -> F64 { @x * other.x + @y * other.y }

pub fn Point.cross(self, other: Point) -> F64 { @x * other.y - @y * other.x }

pub fn Point.length(self) -> F64 { @dot(self).sqrt() }

pub fn Point.distance_to(self, other: Point) -> F64 { @minus(other).length() }

pub fn Point.toward(self, other: Point, share: F64) -> Point {
  @plus(other.minus(self).times(share))
}

// A step of length 1 toward `other`, or straight up if that's the same place.
pub fn Point.direction_to(self, other: Point) -> Point {
  distance = @distance_to(other)
  if distance == 0.0 { return Point { x: 0.0, y: -1.0 } }
  other.minus(self).times(1.0 / distance)
}

// A straight line on the sheet.
pub data Stroke { from: Point, to: Point }

pub fn Stroke.at(self, share: F64) -> Point { @from.toward(@to, share) }

pub fn Stroke.crosses(self, other: Stroke) -> Bool { @separates(other) and other.separates(self) }

// Whether the ends of `other` are on opposite sides of this line, if it went on for ever.
fn Stroke.separates(self, other: Stroke) -> Bool {
  step = @to.minus(@from)
  step.cross(other.from.minus(@from)) * step.cross(other.to.minus(@from)) < 0.0
}

// The number that's `share` of the way from `from` to `to`.
pub fn between(from: F64, to: F64, share: F64) -> F64 { from + share * (to - from) }

// The tolerance is a ten-millionth of the square, which no drag can stretch to a hundredth of a
// millimetre.
pub spec fn is_spot_between(spot: Spot, from: Spot, to: Spot, share: F64) -> Bool {
  0.0 <= share <= 1.0
    and (spot.x - between(from.x, to.x, share)).abs() <= 1e-7
    and (spot.y - between(from.y, to.y, share)).abs() <= 1e-7
}

pub spec fn spots_are_in_line(a: Spot, b: Spot, c: Spot) -> Bool {
  any share: F64 {
    is_spot_between(a, b, c, share)
      or is_spot_between(b, a, c, share)
      or is_spot_between(c, a, b, share)
  }
}

pub fn line_up(a: Spot, b: Spot, c: Spot) -> Bool {
  claim if result { spots_are_in_line(a, b, c) }

  a.share_between(b, c) is not none
    or b.share_between(a, c) is not none
    or c.share_between(a, b) is not none
}

// How far this is along the line from one spot to another, or none if it's off that line.
fn Spot.share_between(self, from: Spot, to: Spot) -> F64? {
  claim if result is some(share) { is_spot_between(self, from, to, share) }

  step = Point { x: to.x - from.x, y: to.y - from.y }
  along = Point { x: @x - from.x, y: @y - from.y }.dot(step) / step.dot(step)
  share = if along >= 1.0 { 1.0 } else if along > 0.0 { along } else { 0.0 }
  (x, y) = (between(from.x, to.x, share), between(from.y, to.y, share))
  if (@x - x).abs() <= 1e-7 and (@y - y).abs() <= 1e-7 { share } else { none }
}

test "three spots line up in any order, unless one is off the line" {
  [a, b, c, stray] = [(0.1, 0.2), (0.3, 0.3), (0.9, 0.6), (0.3, 0.300001)].map(((x, y)) => Spot {
    x,
    y,
  }) else panic("there are four")

  expect line_up(a, b, c) and line_up(b, c, a) and line_up(c, a, b) and line_up(a, a, a)
  expect not (line_up(a, stray, c) or line_up(stray, c, a) or line_up(c, a, stray))
}

test "distances and directions" {
  (origin, corner) = (Point { x: 1.0, y: 1.0 }, Point { x: 1.0, y: 5.0 })
  expect origin.distance_to(Point { x: 4.0, y: 5.0 }) == 5.0
  expect origin.direction_to(corner) == Point { x: 0.0, y: 1.0 }
  expect origin.direction_to(origin).length() == 1.0
}

test "two strokes cross only if each reaches the other" {
  level = Stroke { from: Point { x: 0.0, y: 1.0 }, to: Point { x: 4.0, y: 1.0 } }
  upright = Stroke { from: Point { x: 2.0, y: 4.0 }, to: Point { x: 2.0, y: 0.0 } }
  short = Stroke { ..upright, to: upright.at(0.5) }
  expect level.crosses(upright) and not level.crosses(short) and not short.crosses(level)
}
