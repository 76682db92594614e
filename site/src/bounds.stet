// Upright boxes on the sheet, by which text finds its room.
import ./geometry { Point, Stroke }

pub data Bounds { left: Int, top: Int, right: Int, bottom: Int }

pub fn Bounds.overlaps(self, other: Bounds) -> Bool {
  claim if not result {
    every x: Int {
      every y: Int { not (@covers(x, y) and other.covers(x, y)) }
    }
  }

  claim if result and @has_area() and other.has_area() {
    (x, y) = (max(@left, other.left), max(@top, other.top))
    @covers(x, y) and other.covers(x, y)
  }

  @left < other.right and other.left < @right and @top < other.bottom and other.top < @bottom
}

spec fn Bounds.has_area(self) -> Bool { @left < @right and @top < @bottom }

spec fn Bounds.covers(self, x: Int, y: Int) -> Bool { @left <= x < @right and @top <= y < @bottom }

pub fn Bounds.contains(self, inner: Bounds) -> Bool {
  @left <= inner.left and inner.right <= @right and @top <= inner.top and inner.bottom <= @bottom
}

pub fn Bounds.moved(self, x: Int, y: Int) -> Bounds {
  Bounds { left: @left + x, top: @top + y, right: @right + x, bottom: @bottom + y }
}

// A box takes in all that it's put round, with no more than a tenth of a millimetre to spare.
spec fn covers(from: Int, to: Int, center: F64, size: F64) -> Bool {
  if center.abs() <= 1e6 and 0.0 <= size <= 1e6 {
    (low, high) = (center - size / 2.0, center + size / 2.0)
    low - 1.001 <= F64(from) <= low + 0.001 and high - 0.001 <= F64(to) <= high + 1.001
  }
}

pub fn bounds_round(center: Point, size: Point) -> Bounds {
  claim covers(result.left, result.right, center.x, size.x)
  claim covers(result.top, result.bottom, center.y, size.y)

  Bounds {
    left: (center.x - size.x / 2.0).floor().to_int_clamped(),
    top: (center.y - size.y / 2.0).floor().to_int_clamped(),
    right: (center.x + size.x / 2.0).ceil().to_int_clamped(),
    bottom: (center.y + size.y / 2.0).ceil().to_int_clamped(),
  }
}

pub fn bounds_round_line(line: Stroke, margin: F64) -> Bounds {
  step = line.to.minus(line.from)
  size = Point { x: step.x.abs() + 2.0 * margin, y: step.y.abs() + 2.0 * margin }
  bounds_round(line.at(0.5), size)
}

// One box round a slanting line would take in far more than its margin, so it gets one for each
// this much that it slants.
const most_slant = 8.0

// Boxes that take in a line and its margin, and little else.
pub fn bounds_along(line: Stroke, margin: F64) -> List<Bounds> {
  step = line.to.minus(line.from)
  count = 1 + (min(step.x.abs(), step.y.abs()) / most_slant).to_int_clamped()
  List.filled_by(count, i => {
    piece = Stroke { from: line.at(F64(i) / F64(count)), to: line.at(F64(i + 1) / F64(count)) }
    bounds_round_line(piece, margin)
  })
}

// A line misses a box if it's wholly to one side of it, or the box is wholly to one side of the
// line.
pub fn passes_through(line: Stroke, box: Bounds) -> Bool {
  half = Point { x: F64(box.right - box.left), y: F64(box.bottom - box.top) }.times(0.5)
  step = line.to.minus(line.from).times(0.5)
  apart = line.from.plus(step).minus(Point { x: F64(box.left), y: F64(box.top) }.plus(half))
  apart.x.abs() <= half.x + step.x.abs()
    and apart.y.abs() <= half.y + step.y.abs()
    and step.cross(apart).abs() <= half.x * step.y.abs() + half.y * step.x.abs()
}

test "a line passes through a box only if it reaches it, and doesn't go by a corner" {
  box = Bounds { left: 10, top: 10, right: 20, bottom: 20 }
  from = Point { x: 0.0, y: 15.0 }
  ends = [(30.0, 15.0), (12.0, 12.0), (9.0, 15.0), (15.0, 0.0)]
  expect ends.map(((x, y)) => passes_through(Stroke { from, to: Point { x, y } }, box))
    == [true, true, false, false]
}
