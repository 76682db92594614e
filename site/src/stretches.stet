// Adds labels where a scale would otherwise go a long way without a number.
import ./expression { Role }
import ./labels { Label, Space, is_clear_of }

// A stretch between two neighboring labeled ticks is bare if it's longer than this, which is 25 mm.
const longest_micrometres = 25_000

// A tick, with the label that it has or could have. `along` is its distance from the start of its
// scale in micrometres, and `digits` are its significant ones, such as 25 for 2500 or −0.25.
pub data Stop { role: Role, along: Size, digits: Size, label: Label }

// It goes by the id, since an end's label may have been moved.
fn Stop.is_in(self, printed: [Label]) -> Bool { printed.any(label => label.id == @label.id) }

fn Stop.is_power_of_ten(self) -> Bool { @digits == 1 }

// Fewer figures are rounder. Of those with as many, a five comes first, and then an even one.
fn Stop.roughness(self) -> (Int, Bool, Bool) {
  ("{@digits}".size, @digits % 5 != 0, @digits % 2 != 0)
}

// How far it is to the nearest labeled tick on each side.
fn Stop.gaps(self, labeled: [Stop]) -> (Int, Int) {
  var below = Int(Size.largest()), above = below
  for other in labeled {
    if other.role != @role { continue }
    if other.along <= @along { below = min(below, @along - other.along) }
    if other.along >= @along { above = min(above, other.along - @along) }
  }

  (below, above)
}

fn Stop.is_bare(self, labeled: [Stop]) -> Bool {
  (below, above) = @gaps(labeled)
  below + above > longest_micrometres
}

// Adds to the labels that have been `arranged`, until each bare stretch is gone or has no room.
pub fn fill(arranged: [Label], stops: [Stop], space: Space) -> List<Label> {
  var placed = arranged.list(), labeled = stops.filter(stop => stop.is_in(arranged))
  var waiting = stops.filter(stop => stop.is_bare(labeled) and space.allows(stop.label.bounds))

  // All of the powers of ten are wanted, even if fewer would do.
  for stop in waiting {
    if stop.is_power_of_ten() and is_clear_of(placed, stop.label.bounds) {
      placed.push(stop.label)
      labeled.push(stop)
    }
  }

  loop {
    waiting.retain(stop => stop.is_bare(labeled) and is_clear_of(placed, stop.label.bounds))

    // Of two that are as round, the one that's farther from a label divides its stretch better.
    next = waiting.min_by(stop => {
      (below, above) = stop.gaps(labeled)
      (stop.roughness(), -min(below, above))
    }) else return placed

    placed.push(next.label)
    labeled.push(next)
  }
}
