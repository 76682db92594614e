// Adds labels where a scale would otherwise go a long way without a number.
import ./expression { Role }
import ./labels { Label, Space, are_apart, is_clear_of }

// A stretch between two neighboring labeled ticks is bare if it's longer than this, which is 25 mm.
const longest_micrometres = 25_000

// A tick, with the label that it has or could have. `along` is its distance from the start of its
// scale in micrometres, and `digits` are its significant ones, such as 25 for 2500 or −0.25.
pub data Stop { role: Role, along: Size, digits: Size, label: Label }

// It goes by the id, since an end's label may have been moved.
pub fn Stop.is_in(self, printed: [Label]) -> Bool { printed.any(label => label.id == @label.id) }

fn Stop.is_power_of_ten(self) -> Bool { @digits == 1 }

// Fewer figures are rounder. Of those with as many, a five comes first, and then an even one.
fn Stop.roughness(self) -> (Int, Bool, Bool) {
  ("{@digits}".size, @digits % 5 != 0, @digits % 2 != 0)
}

// How far it is to the nearest labeled tick on each side.
fn Stop.gaps(self, labeled: [Stop]) -> (Int, Int) {
  var below = Int(Size.largest()), above = below
  for done, other in labeled {
    invariant below == Size.largest()
      or any seen in labeled[..done] { seen.role == @role and seen.along == @along - below }
    invariant above == Size.largest()
      or any seen in labeled[..done] { seen.role == @role and seen.along == @along + above }
    invariant every seen in labeled[..done] {
      seen.role != @role
        or ((seen.along > @along or seen.along <= @along - below)
          and (seen.along < @along or seen.along >= @along + above))
    }

    if other.role != @role { continue }
    if other.along <= @along { below = min(below, @along - other.along) }
    if other.along >= @along { above = min(above, other.along - @along) }
  }

  (below, above)
}

fn Stop.is_bare(self, labeled: [Stop]) -> Bool {
  claim result == not is_enclosed(self, labeled)

  (below, above) = @gaps(labeled)
  below + above > longest_micrometres
}

// Whether a tick is at or between two labeled ones of its scale that are at most 25 mm apart.
spec fn is_enclosed(stop: Stop, labeled: [Stop]) -> Bool {
  any below in labeled {
    any above in labeled { closely_enclose(below, above, stop) }
  }
}

pub spec fn closely_enclose(below: Stop, above: Stop, stop: Stop) -> Bool {
  below.role == stop.role
    and above.role == stop.role
    and below.along <= stop.along <= above.along
    and above.along - below.along <= 25_000
}

// The same, where the labeled ticks are those whose labels are `printed`.
pub spec fn is_numbered(stop: Stop, stops: [Stop], printed: [Label]) -> Bool {
  any below in stops {
    any above in stops {
      below.is_in(printed) and above.is_in(printed) and closely_enclose(below, above, stop)
    }
  }
}

pub spec fn has_room(stop: Stop, printed: [Label], space: Space) -> Bool {
  space.allows(stop.label.bounds) and is_clear_of(printed, stop.label.bounds)
}

spec fn has_powers_of_ten(
  printed: [Label],
  arranged: [Label],
  stops: [Stop],
  space: Space,
) -> Bool {
  every stop in stops {
    if stop.digits == 1 and not is_numbered(stop, stops, arranged) {
      stop.is_in(printed) or not has_room(stop, printed, space)
    }
  }
}

spec fn adds_only_where_bare(
  printed: [Label],
  arranged: [Label],
  stops: [Stop],
  space: Space,
) -> Bool {
  printed.starts_with(arranged) and every label in printed[arranged.size..] {
    space.allows(label.bounds) and any stop in stops {
      stop.label == label and not is_numbered(stop, stops, arranged)
    }
  }
}

// Adds to the labels that have been `arranged`, until each bare stretch is gone or has no room.
pub fn fill(arranged: [Label], stops: [Stop], space: Space) -> List<Label> {
  proved require are_apart(arranged)
  claim every stop in stops {
    is_numbered(stop, stops, result) or not has_room(stop, result, space)
  }

  claim has_powers_of_ten(result, arranged, stops, space)
  claim are_apart(result) and adds_only_where_bare(result, arranged, stops, space)

  var placed = arranged.list(), labeled = stops.filter(stop => stop.is_in(arranged))
  var waiting = stops.filter(stop => stop.is_bare(labeled) and space.allows(stop.label.bounds))

  prove every stop in waiting {
    stops.has(stop) and space.allows(stop.label.bounds) and not is_numbered(stop, stops, arranged)
  }

  prove every stop in stops {
    waiting.has(stop) or is_numbered(stop, stops, arranged) or not space.allows(stop.label.bounds)
  }

  // All of the powers of ten are wanted, even if fewer would do.
  for done, stop in waiting {
    invariant are_apart(placed) and adds_only_where_bare(placed, arranged, stops, space)
    invariant every other in labeled { stops.has(other) and other.is_in(placed) }
    invariant every seen in waiting[..done] {
      seen.digits != 1 or seen.is_in(placed) or not is_clear_of(placed, seen.label.bounds)
    }

    if stop.is_power_of_ten() and is_clear_of(placed, stop.label.bounds) {
      placed.push(stop.label)
      labeled.push(stop)
    }
  }

  loop {
    invariant are_apart(placed) and adds_only_where_bare(placed, arranged, stops, space)
    invariant every other in labeled { stops.has(other) and other.is_in(placed) }
    invariant every stop in waiting {
      stops.has(stop) and space.allows(stop.label.bounds) and not is_numbered(stop, stops, arranged)
    }

    invariant every stop in stops {
      waiting.has(stop) or is_numbered(stop, stops, placed) or not has_room(stop, placed, space)
    }

    invariant has_powers_of_ten(placed, arranged, stops, space)

    waiting.retain(stop => stop.is_bare(labeled) and is_clear_of(placed, stop.label.bounds))

    // Of two that are as round, the one that's farther from a label divides its stretch better.
    next = waiting.min_by(stop => {
      (below, above) = stop.gaps(labeled)
      (stop.roughness(), -min(below, above))
    }) else return placed

    placed.push(next.label)
    labeled.push(next)
  }
}
