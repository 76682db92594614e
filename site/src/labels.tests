const open_space = Space { area: Bounds { left: 0, top: 0, right: 1000, bottom: 1000 }, ink: [] }

fn label(id: Int, left: Int, top: Int) -> Label {
  Label { id, bounds: Bounds { left, top, right: left + 60, bottom: top + 30 } }
}

test "of two labels that collide, the earlier is kept" {
  wanted = [label(1, 100, 100), label(2, 100, 120), label(3, 100, 130)]
  expect arrange([], wanted, open_space) == [wanted[0], wanted[2]]
}

test "an essential label stays where it is, and the others give way" {
  expect arrange([label(1, 100, 120)], [label(2, 100, 100)], open_space) == [label(1, 100, 120)]
}

test "essential labels that collide move a little way apart" {
  expect arrange([label(1, 100, 100), label(2, 100, 110)], [], open_space)
    == [label(1, 100, 100), label(2, 100, 130)]
}

test "labels keep off the scales and inside the area" {
  space = Space { ..open_space, ink: [Bounds { left: 110, top: 110, right: 120, bottom: 120 }] }
  expect arrange([], [label(1, 100, 100), label(2, 950, 500)], space).is_empty()
  expect arrange([label(1, 950, 500)], [], space) == [label(1, 940, 500)]
}

test "essential labels are printed even if there's no space at all" {
  space = Space { ..open_space, ink: [open_space.area] }
  expect arrange([label(1, 100, 100), label(2, 100, 100)], [], space)
    == [label(1, 100, 100), label(2, 100, 130)]
}

test "essential labels are printed even if the area is too small to hold them" {
  space = Space { ..open_space, area: label(0, 100, 100).bounds }
  expect arrange([label(1, 100, 100), label(2, 100, 100)], [], space)
    == [label(1, 100, 100), label(2, 100, 130)]
}
