// The marks as they lie on the sheet. They're laid out last, and so move nothing else.
import ./chart { Scale }
import ./design { Design }
import ./expression { Role }
import ./geometry { Point, Stroke }
import ./stock { Mark }

// It's longer than any tick, and widens into a wedge that points at the scale.
const stroke_length = 40.0
pub const wedge_width = 16.0

// `away` is the way that its stroke points from `point`, and `heading` the way that the values
// rise there. Each has a length of 1.
pub data Notch { role: Role, mark: Mark, point: Point, away: Point, heading: Point }

pub fn Notch.tip(self) -> Point { @point.plus(@away.times(stroke_length)) }

// The same, on the other side of its scale.
pub fn Notch.turned(self) -> Notch { Notch { ..self, away: @away.times(-1.0) } }

pub fn Notch.stroke(self) -> Stroke { Stroke { from: @point, to: @tip() } }

pub fn Notch.wedge(self) -> List<Point> {
  half = @heading.times(wedge_width / 2.0)
  [@point, @tip().plus(half), @tip().minus(half)]
}

// One for each mark that's used, from the lowest value to the highest. Each is on its usual side,
// which is across the scale from any ticks. `Names` has them as they're drawn.
pub fn notches(design: Design, scale: Scale) -> List<Notch> {
  claim result.size == design.marks(scale.role).size
  claim every i, mark in design.marks(scale.role) {
    result[i].role == scale.role
      and identical(result[i].mark, mark)
      and identical(some(result[i].point), design.chart.point(scale.role, mark.value))
  }

  (role, marks) = (scale.role, design.marks(scale.role))
  if marks.is_empty() { return [] }

  (pieces, of_ticks) = (pieces_of(design, scale), design.chart.side_of_ticks(role))
  side = if design.shows_only_marks(role) { of_ticks } else { -of_ticks }
  marks.map(mark => {
    point = design.chart.point(role, mark.value) else panic("a mark that's used has a place")
    piece = pieces.min_by(piece => gap_between(piece, point)) else panic("a scale has two ends")
    heading = piece.from.direction_to(piece.to)
    Notch { role, mark, point, away: Point { x: heading.y, y: -heading.x }.times(side), heading }
  })
}

// The straight pieces of a scale's line.
pub fn pieces_of(design: Design, scale: Scale) -> List<Stroke> {
  line = design.chart.line(scale, design.chart.span(scale.role))
  List.filled_by(line.size - 1, i => Stroke { from: line[i], to: line[i + 1] })
}

// A piece that has no length has no heading, so it's never the nearest.
fn gap_between(piece: Stroke, point: Point) -> F64 {
  step = piece.to.minus(piece.from)
  if step.length() == 0.0 { return F64.infinity() }
  share = (point.minus(piece.from).dot(step) / step.dot(step)).clamp(0.0, 1.0)
  point.distance_to(piece.at(share))
}
