// The four corners that a person drags, and the projective transformation that they define.
import json { Json }
import ./geometry { Point, Spot, between }

// The corners stay in this part of the sheet, which leaves room round them for labels.
pub const left = 200
pub const right = 1700
pub const top = 530
pub const bottom = 2090

// Three corners always span a triangle of at least 5 cm², so the chart can't fold over or vanish.
const least_turn = 100_000

pub data Corner is Json { x: Int, y: Int } where left <= x <= right and top <= y <= bottom

// A handle stands outside its corner, since there's often the end of a scale there.
pub table Handle | label: Str            | offset: Point {
  top_left       | "Top left corner"     | Point { x: -48.0, y: -48.0 }
  top_right      | "Top right corner"    | Point { x: 48.0, y: -48.0 }
  bottom_left    | "Bottom left corner"  | Point { x: -48.0, y: 48.0 }
  bottom_right   | "Bottom right corner" | Point { x: 48.0, y: 48.0 }
}

pub data Frame is Json {
  top_left: Corner,
  top_right: Corner,
  bottom_left: Corner,
  bottom_right: Corner,
} where is_convex(top_left, top_right, bottom_left, bottom_right)

pub const upright = Frame {
  top_left: Corner { x: 260, y: top },
  top_right: Corner { x: 1640, y: top },
  bottom_left: Corner { x: 260, y: bottom },
  bottom_right: Corner { x: 1640, y: bottom },
}

// Twice the area of the triangle, which is positive if a walk through the three turns right.
pub fn turn(before: Corner, at: Corner, after: Corner) -> Int {
  (at.x - before.x) * (after.y - at.y) - (at.y - before.y) * (after.x - at.x)
}

fn is_convex(
  top_left: Corner,
  top_right: Corner,
  bottom_left: Corner,
  bottom_right: Corner,
) -> Bool {
  turn(bottom_left, top_left, top_right) >= least_turn
    and turn(top_left, top_right, bottom_right) >= least_turn
    and turn(top_right, bottom_right, bottom_left) >= least_turn
    and turn(bottom_right, bottom_left, top_left) >= least_turn
}

pub fn Corner.point(self) -> Point { Point { x: F64(@x), y: F64(@y) } }

// The nearest place that a corner may be.
pub fn Corner.near(point: Point) -> Corner {
  Corner {
    x: point.x.round().to_int_clamped(left, right),
    y: point.y.round().to_int_clamped(top, bottom),
  }
}

pub fn Frame.width(self) -> F64 { @bottom_left.point().distance_to(@bottom_right.point()) }

pub fn Frame.height(self) -> F64 { @bottom_left.point().distance_to(@top_left.point()) }

pub fn Frame.corner(self, handle: Handle) -> Corner {
  match handle {
    :top_left => @top_left
    :top_right => @top_right
    :bottom_left => @bottom_left
    :bottom_right => @bottom_right
  }
}

pub fn Frame.handle_at(self, handle: Handle) -> Point {
  @corner(handle).point().plus(handle.offset)
}

// This frame with one corner somewhere else, or none if it would then fold over.
pub fn Frame.with_corner(self, handle: Handle, corner: Corner) -> Frame? {
  claim if result is some(moved) {
    every other: Handle {
      moved.corner(other) == if other == handle { corner } else { @corner(other) }
    }
  }

  top_left = if handle == :top_left { corner } else { @top_left }
  top_right = if handle == :top_right { corner } else { @top_right }
  bottom_left = if handle == :bottom_left { corner } else { @bottom_left }
  bottom_right = if handle == :bottom_right { corner } else { @bottom_right }
  if not is_convex(top_left, top_right, bottom_left, bottom_right) { return none }
  Frame { top_left, top_right, bottom_left, bottom_right }
}

// Moves one corner as far toward `target` as it can go.
pub fn Frame.dragged(self, handle: Handle, target: Point) -> Frame {
  claim every other: Handle { other == handle or result.corner(other) == @corner(other) }
  claim if @with_corner(handle, Corner.near(target)) is some(moved) { result == moved }

  goal = Corner.near(target)
  if @with_corner(handle, goal) is some(moved) { return moved }

  start = @corner(handle).point()
  for step in reverse 1..64 {
    partway = start.toward(goal.point(), F64(step) / 64.0)
    if @with_corner(handle, Corner.near(partway)) is some(moved) { return moved }
  }

  self
}

// The frame that's `share` of the way to another, or none if it would be folded over there.
pub fn Frame.toward(self, other: Frame, share: F64) -> Frame? {
  [top_left, top_right, bottom_left, bottom_right] = Handle.all.map(handle => {
    Corner.near(@corner(handle).point().toward(other.corner(handle).point(), share))
  }) else panic("there are four handles")

  if not is_convex(top_left, top_right, bottom_left, bottom_right) { return none }
  Frame { top_left, top_right, bottom_left, bottom_right }
}

// A quantity that changes evenly over the unit square, given by its value at three corners.
pub data Plane { bottom_left: F64, bottom_right: F64, top_left: F64 }

pub fn Plane.at(self, spot: Spot) -> F64 {
  @bottom_left + (@bottom_right - @bottom_left) * spot.x + (@top_left - @bottom_left) * spot.y
}

// A projective transformation divides two planes by a third. Its fourth corner lands in the right
// place if each corner is weighted by the triangle that the other three make.
pub fn Frame.depth(self) -> Plane {
  Plane {
    bottom_left: F64(turn(@top_left, @top_right, @bottom_right)),
    bottom_right: F64(turn(@bottom_left, @top_left, @top_right)),
    top_left: F64(turn(@top_right, @bottom_right, @bottom_left)),
  }
}

pub fn Frame.across(self) -> Plane {
  @depth().weighing(@bottom_left.x, @bottom_right.x, @top_left.x)
}

pub fn Frame.down(self) -> Plane {
  @depth().weighing(@bottom_left.y, @bottom_right.y, @top_left.y)
}

pub fn Plane.weighing(self, bottom_left: Int, bottom_right: Int, top_left: Int) -> Plane {
  Plane {
    bottom_left: @bottom_left * F64(bottom_left),
    bottom_right: @bottom_right * F64(bottom_right),
    top_left: @top_left * F64(top_left),
  }
}

// Where a spot of the chart is drawn. straightness.stet has what's proved about this.
pub fn Frame.place(self, spot: Spot) -> Point {
  depth = @depth().at(spot)
  Point { x: @across().at(spot) / depth, y: @down().at(spot) / depth }
}

// The step on the sheet from the bottom of the square to its top, by way of a spot.
pub fn Frame.rise_through(self, spot: Spot) -> Point {
  @place(Spot { x: spot.x, y: 1.0 }).minus(@place(Spot { x: spot.x, y: 0.0 }))
}

// The height in the square of the point that's `share` of that step above the spot on the sheet. It
// can be outside the square, and it's infinite from the horizon on.
pub fn Frame.height_above(self, spot: Spot, share: F64) -> F64 {
  (foot, head) = (@depth().at(Spot { x: spot.x, y: 0.0 }), @depth().at(Spot { x: spot.x, y: 1.0 }))
  drawn = spot.y * head / @depth().at(spot) + share
  drawn * foot / max(between(head, foot, drawn), 0.0)
}
