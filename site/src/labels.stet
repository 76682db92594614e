// Decides which labels are printed, and where. It sees each one as just a box on the sheet.
import ./bounds { Bounds }

// `id` is the caller's own number for the label.
pub data Label { id: Int, bounds: Bounds }

// Where labels may go: inside `area`, and off the `ink` of the scales.
pub data Space { area: Bounds, ink: List<Bounds> }

// A label that has to be printed looks for room in these directions, a step farther each time.
const steps = [
  (0, 10), (0, -10), (10, 0), (-10, 0), (7, 7), (-7, 7), (7, -7), (-7, -7),
  (4, 9), (-4, 9), (4, -9), (-4, -9), (9, 4), (-9, 4), (9, -4), (-9, -4),
]

pub fn Space.allows(self, bounds: Bounds) -> Bool {
  @area.contains(bounds) and not @ink.any(inked => inked.overlaps(bounds))
}

pub fn is_clear_of(placed: [Label], bounds: Bounds) -> Bool {
  placed.all(label => not label.bounds.overlaps(bounds))
}

pub spec fn are_apart(labels: [Label]) -> Bool {
  every later in 0..labels.size {
    every earlier in 0..later { not labels[earlier].bounds.overlaps(labels[later].bounds) }
  }
}

pub spec fn is_moved_copy(moved: Label, label: Label) -> Bool {
  moved.id == label.id
    and moved.bounds.right - moved.bounds.left == label.bounds.right - label.bounds.left
    and moved.bounds.bottom - moved.bounds.top == label.bounds.bottom - label.bounds.top
}

spec fn starts_with_all(placed: [Label], essential: [Label]) -> Bool {
  placed.size >= essential.size and every i, label in essential { is_moved_copy(placed[i], label) }
}

// An essential label is moved until it's clear. An optional one is printed where it asked to be or
// not at all, and the earlier of two wins.
pub fn arrange(essential: [Label], optional: [Label], space: Space) -> List<Label> {
  claim are_apart(result)
  claim starts_with_all(result, essential)
  claim every i in essential.size..result.size {
    optional.has(result[i]) and space.allows(result[i].bounds)
  }

  // No label is thinned without a reason.
  claim every label in optional {
    result.has(label) or not space.allows(label.bounds) or not is_clear_of(result, label.bounds)
  }

  var placed = List<Label>()
  for done, label in essential {
    invariant placed.size == done
      and are_apart(placed)
      and starts_with_all(placed, essential[..done])

    placed.push(moved_clear(label, placed, space))
  }

  for done, label in optional {
    invariant every seen in optional[..done] {
      placed.has(seen) or not space.allows(seen.bounds) or not is_clear_of(placed, seen.bounds)
    }

    if is_clear_of(placed, label.bounds) and space.allows(label.bounds) { placed.push(label) }
  }

  placed
}

fn moved_clear(label: Label, placed: [Label], space: Space) -> Label {
  claim is_moved_copy(result, label) and is_clear_of(placed, result.bounds)

  if nearest_room(label, placed, space) is some(moved) { return moved }

  // It's better across a scale than off the sheet.
  if nearest_room(label, placed, Space { area: space.area, ink: [] }) is some(moved) {
    return moved
  }

  // There's always room below all of the others.
  var top = label.bounds.top
  for done, other in placed {
    invariant every seen in placed[..done] { seen.bounds.bottom <= top }

    top = max(top, other.bounds.bottom)
  }

  Label { ..label, bounds: label.bounds.moved(0, top - label.bounds.top) }
}

fn nearest_room(label: Label, placed: [Label], space: Space) -> Label? {
  claim if result is some(moved) {
    is_moved_copy(moved, label) and is_clear_of(placed, moved.bounds) and space.allows(moved.bounds)
  }

  for count in 0..150 {
    for (x, y) in steps {
      bounds = label.bounds.moved(x * count, y * count)
      if is_clear_of(placed, bounds) and space.allows(bounds) { return Label { ..label, bounds } }
    }
  }

  none
}
