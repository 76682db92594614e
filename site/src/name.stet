// A mark's name, at one of the places where it could be printed.
import ./bounds { Bounds, bounds_round }
import ./geometry { Point, Stroke }
import ./lettering
import ./marking { Notch }

pub const name_size = 32.0

const line_height = name_size * lettering.leading

// This much is left between a name and its stroke or its leader.
const gap = 4.0

// A name's place, from the tip of its stroke: `out` the way that points, and `along` the scale.
pub data Offset { out: F64, along: F64 }

// A name that's any farther out than this is joined to its stroke by a leader.
pub const beside = 10.0

// The text is set against the side of its box that faces the stroke, since the box errs wide.
pub table Anchor | lean: F64 {
  start          | 1.0
  middle         | 0.0
  end            | -1.0
}

// `bounds` is the room that it takes.
pub data Name { notch: Notch, center: Point, bounds: Bounds, leader: Stroke? }

pub fn size_of(notch: Notch) -> Point {
  Point { x: lettering.width(notch.mark.label(), name_size) + 2.0 * gap, y: line_height }
}

fn anchor_of(notch: Notch) -> Anchor {
  if notch.away.x > 0.2 { :start } else if notch.away.x < -0.2 { :end } else { :middle }
}

pub fn Name.new(notch: Notch, size: Point, offset: Offset) -> Name {
  place = notch.tip().plus(notch.away.times(offset.out)).plus(notch.heading.times(offset.along))
  center = place.plus(Point {
    x: anchor_of(notch).lean * (size.x / 2.0 + gap),
    y: notch.away.y * (size.y / 2.0 + gap),
  })

  leader: Stroke? = if offset.out > beside { Stroke { from: notch.tip(), to: place } } else { none }
  Name { notch, center, bounds: bounds_round(center, size), leader }
}

pub fn Name.anchor(self) -> Anchor { anchor_of(@notch) }

// The point of its baseline that it's anchored by.
pub fn Name.origin(self) -> Point {
  @center.plus(Point {
    x: -@anchor().lean * (size_of(@notch).x / 2.0 - gap),
    y: lettering.baseline * name_size - line_height / 2.0,
  })
}
