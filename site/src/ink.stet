// The sheet's colors, and its shapes as SVG paths.
import ./expression { Role }
import ./geometry { Point, Stroke }

pub const black: Literal = "#23211d"
pub const gray: Literal = "#625d53"

// Each is dark enough for a black and white printer.
pub table of_scale(role: Role) -> Literal {
  :answer => "#a82c17"
  :first  => "#1c4c8c"
  :second => "#1f6240"
}

fn coordinates(point: Point) -> Text { "{point.x.to_fixed(1)} {point.y.to_fixed(1)}" }

pub fn path_through(points: [Point]) -> Text { "M{points.map(coordinates).join("L")}" }

pub fn path_of(strokes: [Stroke]) -> Text {
  strokes.map(stroke => path_through([stroke.from, stroke.to])).join("")
}
