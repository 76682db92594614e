// A place on the sheet, or the step from one place to another. Everything on the sheet is measured
// in tenths of a millimetre, and y runs down.
pub data Point { x: F64, y: F64 }

// A place in the unit square, in which a chart is laid out before it's put on the sheet. Here y
// runs up.
pub data Spot { x: F64, y: F64 } where 0.0 <= x <= 1.0 and 0.0 <= y <= 1.0

pub fn Point.plus(self, step: Point) -> Point { Point { x: @x + step.x, y: @y + step.y } }

pub fn Point.minus(self, other: Point) -> Point { Point { x: @x - other.x, y: @y - other.y } }

pub fn Point.times(self, factor: F64) -> Point { Point { x: @x * factor, y: @y * factor } }

pub fn Point.dot(self, other: Point) -> F64 { @x * other.x + @y * other.y }

pub fn Point.cross(self, other: Point) -> F64 { @x * other.y - @y * other.x }

pub fn Point.length(self) -> F64 { @dot(self).sqrt() }

pub fn Point.distance_to(self, other: Point) -> F64 { @minus(other).length() }

pub fn Point.toward(self, other: Point, share: F64) -> Point {
  @plus(other.minus(self).times(share))
}

// A step of length 1 toward `other`, or straight up if that's the same place.
pub fn Point.direction_to(self, other: Point) -> Point {
  distance = @distance_to(other)
  if distance == 0.0 { return Point { x: 0.0, y: -1.0 } }
  other.minus(self).times(1.0 / distance)
}

// The number that's `share` of the way from `from` to `to`.
pub fn between(from: F64, to: F64, share: F64) -> F64 { from + share * (to - from) }

test "distances and directions" {
  (origin, corner) = (Point { x: 1.0, y: 1.0 }, Point { x: 1.0, y: 5.0 })
  expect origin.distance_to(Point { x: 4.0, y: 5.0 }) == 5.0
  expect origin.direction_to(corner) == Point { x: 0.0, y: 1.0 }
  expect origin.direction_to(origin).length() == 1.0
}
