// A nomogram as it lies on the sheet.
import ./expression { Role }
import ./frame { Frame }
import ./geometry { Point }
import ./nomogram { Nomogram }
import ./range { Span }
import ./ticks { Tick }

pub data Chart { nomogram: Nomogram, frame: Frame }

// A tick on the sheet. `outward` is the way that it points, with a length of 1, and `along` is the
// length of its scale's line up to it.
pub data Mark { tick: Tick, value: F64, point: Point, outward: Point, along: F64 }

// The marks run from the lowest value to the highest, and the scale's line joins them.
pub data Scale { key role: Role, marks: List<Mark> } where marks.size >= 2

// Everything that stands for a value is drawn by this: ticks, labels and the ruler.
pub fn Chart.point(self, role: Role, value: F64) -> Point {
  @frame.place(@nomogram.spot(role, value))
}

pub fn Chart.span(self, role: Role) -> Span { @nomogram.equation.span(role) }

pub fn Chart.scale(self, role: Role) -> Scale {
  range = @nomogram.equation.range(role)
  chosen = ticks.choose(range, (from, to) => {
    @point(role, range.value(from)).distance_to(@point(role, range.value(to)))
  })

  points = chosen.map(tick => @point(role, range.value(tick.value)))
  side = if faces_left(@nomogram, role) == runs_up(@nomogram, role) { 1.0 } else { -1.0 }
  var along = 0.0
  marks = List.filled_by(chosen.size, i => {
    before = points[max(i - 1, 0)]
    heading = before.direction_to(points[min(i + 1, points.size - 1)])
    outward = Point { x: heading.y, y: -heading.x }.times(side)
    along += before.distance_to(points[i])
    Mark { tick: chosen[i], value: range.value(chosen[i].value), point: points[i], outward, along }
  })

  Scale { role, marks }
}

fn runs_up(nomogram: Nomogram, role: Role) -> Bool {
  Span { low, high } = nomogram.equation.span(role)
  nomogram.spot(role, high).y > nomogram.spot(role, low).y
}

// The outer scales face away from the chart, and the middle one faces its wider side.
fn faces_left(nomogram: Nomogram, role: Role) -> Bool {
  across = Role.all.map(each => {
    nomogram.equation.span(each).samples(5).sum(value => nomogram.spot(each, value).x)
  })

  (x, outer) = (across[Int(role)], Span.over(across))
  x == outer.low or (x != outer.high and outer.share(x) > 0.55)
}

// A line along the ticks of one part of a scale.
pub fn Chart.band(self, scale: Scale, part: Span) -> List<Point> {
  inside = scale.marks.filter(mark => part.low < mark.value < part.high)
  (low, high) = (@point(scale.role, part.low), @point(scale.role, part.high))
  [low] + inside.map(mark => mark.point) + [high]
}
