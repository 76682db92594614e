import ./geometry { between }
import ./helpers { Drag, after_drags }

test "the square's corners are drawn at the handles" (drags: List<Drag>) {
  frame = after_drags(drags)
  corners = [
    (Handle.bottom_left, Spot { x: 0.0, y: 0.0 }),
    (Handle.bottom_right, Spot { x: 1.0, y: 0.0 }),
    (Handle.top_left, Spot { x: 0.0, y: 1.0 }),
    (Handle.top_right, Spot { x: 1.0, y: 1.0 }),
  ]

  for (handle, spot) in corners {
    expect frame.place(spot).distance_to(frame.corner(handle).point()) < 1e-6
  }
}

test "every spot is drawn inside the part of the sheet that's for the chart" (
  drags: List<Drag>,
  spot: Spot,
) {
  point = after_drags(drags).place(spot)
  expect 199.99 <= point.x <= 1700.01 and 529.99 <= point.y <= 2090.01
}

test "the middle of the square is drawn where the diagonals cross" {
  frame = upright
    .dragged(:top_left, Point { x: 605.0, y: 530.0 })
    .dragged(:top_right, Point { x: 1295.0, y: 530.0 })

  // The top is half as wide as the bottom, so they cross a third of the way down.
  expected = Point { x: 950.0, y: between(530.0, 2090.0, 1.0 / 3.0) }
  expect frame.place(Spot { x: 0.5, y: 0.5 }).distance_to(expected) < 1e-6
}

test "a corner that's dragged across the chart stops just short of folding it" {
  corner = upright.dragged(:top_left, upright.bottom_right.point()).top_left
  expect 880 < corner.x < 950 and 1230 < corner.y < 1310
}

test "a saved frame that's folded over is refused" {
  saved = json.encode(upright)
  expect json.try_decode<Frame>(saved) == upright
  expect json.try_decode<Frame>(saved.replace("260", "1700")) is none
}
