// Decides where each mark's name is tried, and in what order.
import ./design { Design }
import ./drawing { Drawing }
import ./expression { Role }
import ./geometry { Point }
import ./marking { Notch }
import ./name { Name, Offset, beside, size_of }
import ./room { Room, are_apart, are_same }

// A name that's beside its stroke can be this far out of line with it.
const most_askew = 8.0

// Where a name looks for room, when there's none where it would like to be.
const near = fan([45.0, 80.0, 130.0])
const far = fan([200.0, 300.0, 420.0])

// A crowded name would like to stand back, but these may be all that the sheet's edge leaves it.
const close = [0.0, -most_askew, most_askew].map(along => Offset { out: beside, along })

fn fan(outs: [F64]) -> List<Offset> {
  outs.flat_map(out => {
    row = List.filled_by(51, i => Offset { out, along: 20.0 * F64(i - 25) })
    row.filter(offset => offset.along.abs() <= 3.0 * out)
  })
}

// The marks as they're drawn. `notches` has every stroke, on the same side of its scale as its
// name, and `left_off` has those whose names found no room.
pub data Names { notches: List<Notch> = [], printed: List<Name> = [], left_off: List<Notch> = [] }

// Where a name would go if it had only its own scale's names to keep clear of.
data Wish { notch: Notch, offset: Offset }

pub fn Names.new(design: Design, drawn: Drawing) -> Names {
  // No name overlaps another, a number, a title, a tick or a pin, or leaves the chart's area.
  claim are_apart(result.printed)
  claim every name in result.printed {
    drawing.free_space(design.chart.frame, drawn.scales).allows(name.bounds)
      and every words in drawn.words { not words.bounds.overlaps(name.bounds) }
  }

  // Each mark has its stroke, and its name is printed or is said to be left off.
  claim are_same(result.notches, drawn.scales.flat_map(scale => marking.notches(design, scale)))
  claim every notch in result.notches {
    any name in result.printed { name.notch == notch }
      or any other in result.left_off { identical(other, notch) }
  }

  notches = drawn.scales.flat_map(scale => marking.notches(design, scale))
  if notches.is_empty() { return Names {} }

  var room = Room(design, drawn, notches)
  wishes = wishes_of(notches)
  put_in_rounds(edit room, wishes, near)
  ungraduated = Role.all.filter(role => design.shows_only_marks(role))
  put_on_either_side(edit room, wishes.filter(wish => ungraduated.has(wish.notch.role)))
  Names { left_off: room.nameless(), notches: room.notches, printed: room.names }
}

// With Marks only, a stroke can't be read without its name. So a name that has found no room tries
// close to its stroke, and then across its scale. This comes last, and takes no other name's room.
fn put_on_either_side(edit room: Room, wishes: [Wish]) {
  claim room.follows(old room)

  put_all(edit room, wishes, close)
  turned = wishes.filter(wish => not room.has_name(wish.notch)).map(wish => wish.notch.turned())
  put_in_rounds(edit room, wishes_of(turned), close + near)
}

// All try their first choice before any looks elsewhere, or each could push out the next. Long
// leaders come last, since they cut others off.
fn put_in_rounds(edit room: Room, wishes: [Wish], nearby: [Offset]) {
  claim room.follows(old room)

  put_all(edit room, wishes, [])
  put_all(edit room, wishes, nearby)
  put_all(edit room, wishes, far)
}

// Tries each name that's still missing where it wishes to be, and then at the nearest of `others`.
fn put_all(edit room: Room, wishes: [Wish], others: [Offset]) {
  claim room.follows(old room)

  for wish in wishes {
    if room.has_name(wish.notch) { continue }
    Offset { out, along } = wish.offset
    nearest_first = others.sorted_by(it => (it.out - out).hypot(it.along - along))
    room.put(wish.notch, [wish.offset] + nearest_first)
  }
}

fn wishes_of(notches: [Notch]) -> List<Wish> {
  Role.all.flat_map(role => spread(notches.filter(notch => notch.role == role)))
}

// Names that would crowd each other are spread along their scale, in order. They stand back from it
// too, so that their leaders fan out.
fn spread(notches: [Notch]) -> List<Wish> {
  // How far each name has to move if they're all pushed up the scale, or all down it.
  var up = List.filled(notches.size, 0.0), down = List.filled(notches.size, 0.0)
  for i in 1..notches.size {
    up[i] = max(up[i - 1] + lack(notches[i - 1], notches[i]), 0.0)
  }

  for i in reverse 1..notches.size {
    down[i - 1] = max(down[i] + lack(notches[i - 1], notches[i]), 0.0)
  }

  List.filled_by(notches.size, i => {
    crowding = up[i] + down[i]
    out = if crowding <= 2.0 * most_askew { beside } else { 40.0 + crowding / 8.0 }
    Wish { notch: notches[i], offset: Offset { out, along: (up[i] - down[i]) / 2.0 } }
  })
}

// How much farther apart two neighbors' strokes would have to be for their names to fit.
fn lack(lower: Notch, higher: Notch) -> F64 {
  (pitch(lower) + pitch(higher)) / 2.0 - lower.tip().distance_to(higher.tip())
}

// The length of scale that a name takes, with a little for the rounding of its box.
fn pitch(notch: Notch) -> F64 {
  size = size_of(notch).plus(Point { x: 3.0, y: 3.0 })
  min(size.y / notch.heading.y.abs(), size.x / notch.heading.x.abs())
}
